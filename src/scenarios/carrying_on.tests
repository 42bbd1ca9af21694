// Where the save is, and that the next run carries on from it.
import file_details
import server/scenarios { main_host, read_file, write_file }
import /src/main
import /src/screen { Keyboard, Screen }
import ./machine { first_screen, is_same_position, make_link, start, swap, won_over_par }

test "a run opens where the last one stopped, with its moves and hints" with scenarios {
  scenarios.run(main.main, autostart: false, () => {
    var first = start("--level 5 --save game")
    dealt = first.read_after("")
    left = first.read_after("{swap}{swap}h")
    first.quit()

    var second = start("--save game")
    expect left.moves == 2 and is_same_position(second.read_after(""), left)
    expect second.press(swap.repeat(3)).contains("Solved in 5 moves, with 5 hints")
    expect is_same_position(second.read_after("uuuuu"), dealt)
  })
}

test "a puzzle that has only been dealt is kept too, even by a game that's killed" with scenarios {
  scenarios.run(main.main, autostart: false, () => {
    var first = start("--save game")
    dealt = first.read_after("")
    first.process.signal(:kill)
    expect dealt.level == 1 and first_screen("--save game") == dealt
  })
}

test "however it's stopped, each level's puzzle is there for --level to go to" with scenarios {
  scenarios.run(main.main, autostart: false, () => {
    var first = start("--level 3 --save game")
    _ = first.press("{swap}+{swap}{swap}")
    first.process.signal(each(:kill, :term, :hup))
    _ = first.process.wait_for_exit(10s)

    var second = start("--level 3 --save game")
    expect second.read_after("") is Screen { level: 3, moves: 1, .. }
    expect second.read_after("+") is Screen { level: 4, moves: 2, .. }
  })
}

test "a win is still on the screen in the next run, and counts once" with scenarios {
  scenarios.run(main.main, autostart: false, () => {
    var first = start("--level 2 --save game")
    _ = first.press(swap.repeat(3))
    first.quit()

    var second = start(each("--save game", "--level 2 --save game"))
    expect second.press("").contains("Solved in 3 moves") and second.counts("2") == "1 1 0 0"
    _ = second.press("u")
    second.quit()

    var third = start("--save game")
    expect third.counts("2") == "1 1 0 0" and third.press(swap).contains("Solved in 3 moves")
    expect third.counts("2") == "1 1 0 0"
    third.quit()

    // Going to another level finishes the puzzle.
    var fourth = start("--level 1 --save game")
    expect fourth.read_after("+").moves == 0 and fourth.counts("2") == "1 1 0 0"
  })
}

test "b works on a win that a save opens on, and the next run knows of its hint" with scenarios {
  scenarios.run(main.main, autostart: false, () => {
    write_file("game", won_over_par)
    var first = start("--save game")
    expect first.read_after("").offers("b")
    back = first.read_after("b")
    first.process.signal(:kill)

    var second = start("--save game")
    expect back.moves == 0 and second.read_after("h") == back and second.counts("1") == "1 0 0 0"
    won = second.read_after("\r1\t\r")
    expect won.panel[0] == "Solved in 2 moves. That's par: there's no shorter way!"
    expect second.counts("1") == "1 1 0 0"
  })
}

test "a kill, a power cut or a failing disk leaves a save from before or after a key"
    with scenarios {
  set_time_limit(120s)
  scenarios.run(main.main, autostart: false, () => {
    var game = start("--level 3 --save game")
    before = game.read_after("{swap}h")
    simulate(() => game.type_and_wait("\r"))

    game.process.signal(:kill)
    _ = game.process.wait_for_exit(10s)
    var again = start("--save game")
    moves = again.read_after("").moves
    expect moves is 1 | 2
    expect is_same_position(again.read_after("u".repeat(moves - 1)), before)
  })
}

test "the save is in the usual place, unless it's practice" with scenarios {
  (variable, file) = each(
    ("TZ=UTC", "/home/ann/.local/share/necklace/save.json"),
    ("XDG_DATA_HOME=/data", "/data/necklace/save.json"),
  )

  scenarios.run(main.main, autostart: false, settings: ["HOME=/home/ann", variable], () => {
    var practice = start("--seed 7")
    _ = practice.press(swap)
    expect read_file(file) is none

    game = start("--level 4")
    saved = read_file(file)
    expect saved is not none and first_screen("--seed 7") is Screen { level: 1, moves: 0, .. }
    expect not practice.press(swap).contains("Not saved") and read_file(file) == saved
    game.quit()
    expect first_screen("").level == 4
  })
}

test "a save that's reached by a link is written and locked where the link leads" with scenarios {
  scenarios.run(main.main, autostart: false, () => {
    start("--save real").quit()
    make_link("link", target: "real")
    game = start("--save link")
    game.type_and_wait(swap)
    game.quit()

    kind = main_host().run_function(() => file_details.metadata("link", follow: false)?.kind)
    expect kind == :link and read_file("link.lock") is none
    expect first_screen("--save real").moves == 1
  })
}
