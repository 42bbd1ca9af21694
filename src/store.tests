// Runs the real main, once or several times over, on a simulated machine.
import file_details
import random
import sim
import server/scenarios { becomes_true, main_host, read_file, run_command, wait, write_file }
import ./machine {
  Running, changed, expect_a_refusal, expect_both_wins, fill_disk, first_screen, is_same_position,
  launch, make_link, make_room_on_disk, move, remove, set_mode, start, swap, win_twice,
  won_over_par,
}
import ./main
import ./screen { Keyboard, Screen }

test "a run opens where the last one stopped, with its moves and hints" with scenarios {
  scenarios.run(main.main, autostart: false, () => {
    var first = start("--level 5 --save game")
    dealt = first.read_after("")
    left = first.read_after("{swap}{swap}h")
    first.quit()

    var second = start("--save game")
    expect left.moves == 2 and is_same_position(second.read_after(""), left)
    expect second.press(swap.repeat(3)).contains("Solved in 5 moves, with 5 hints")
    expect is_same_position(second.read_after("uuuuu"), dealt)
  })
}

test "a puzzle that has only been dealt is kept too, even by a game that's killed" with scenarios {
  scenarios.run(main.main, autostart: false, () => {
    var first = start("--save game")
    dealt = first.read_after("")
    first.process.signal(:kill)
    expect dealt.level == 1 and first_screen("--save game") == dealt
  })
}

test "however it's stopped, each level's puzzle is there for --level to go to" with scenarios {
  scenarios.run(main.main, autostart: false, () => {
    var first = start("--level 3 --save game")
    _ = first.press("{swap}+{swap}{swap}")
    first.process.signal(each(:kill, :term, :hup))
    _ = first.process.wait_for_exit(10s)

    var second = start("--level 3 --save game")
    expect second.read_after("") is Screen { level: 3, moves: 1, .. }
    expect second.read_after("+") is Screen { level: 4, moves: 2, .. }
  })
}

test "a win is still on the screen in the next run, and counts once" with scenarios {
  scenarios.run(main.main, autostart: false, () => {
    var first = start("--level 2 --save game")
    _ = first.press(swap.repeat(3))
    first.quit()

    var second = start(each("--save game", "--level 2 --save game"))
    expect second.press("").contains("Solved in 3 moves") and second.counts("2") == "1 1 0 0"
    _ = second.press("u")
    second.quit()

    var third = start("--save game")
    expect third.counts("2") == "1 1 0 0" and third.press(swap).contains("Solved in 3 moves")
    expect third.counts("2") == "1 1 0 0"
    third.quit()

    // Going to another level finishes the puzzle.
    var fourth = start("--level 1 --save game")
    expect fourth.read_after("+").moves == 0 and fourth.counts("2") == "1 1 0 0"
  })
}

test "b works on a win that a save opens on, and the next run knows of its hint" with scenarios {
  scenarios.run(main.main, autostart: false, () => {
    write_file("game", won_over_par)
    var first = start("--save game")
    expect first.read_after("").offers("b")
    back = first.read_after("b")
    first.process.signal(:kill)

    var second = start("--save game")
    expect back.moves == 0 and second.read_after("h") == back and second.counts("1") == "1 0 0 0"
    won = second.read_after("\r1\t\r")
    expect won.panel[0] == "Solved in 2 moves. That's par: there's no shorter way!"
    expect second.counts("1") == "1 1 0 0"
  })
}

test "the save is in the usual place, unless it's practice" with scenarios {
  (variable, file) = each(
    ("TZ=UTC", "/home/ann/.local/share/necklace/save.json"),
    ("XDG_DATA_HOME=/data", "/data/necklace/save.json"),
  )

  scenarios.run(main.main, autostart: false, settings: ["HOME=/home/ann", variable], () => {
    var practice = start("--seed 7")
    _ = practice.press(swap)
    expect read_file(file) is none

    game = start("--level 4")
    saved = read_file(file)
    expect saved is not none and first_screen("--seed 7") is Screen { level: 1, moves: 0, .. }
    expect not practice.press(swap).contains("Not saved") and read_file(file) == saved
    game.quit()
    expect first_screen("").level == 4
  })
}

test "--seed with --save is a usage error" with scenarios {
  scenarios.run(main.main, autostart: false, () => {
    expect run_command("--seed 7 --save game").exit_code == 2 and read_file("game") is none
  })
}

test "a damaged save is named and left alone" with scenarios {
  scenarios.run(main.main, autostart: false, () => {
    start("--save good").quit()
    good = read_file("good") else panic("nothing was saved")
    write_file("halved", good[..good.size / 2])
    expect_a_refusal("halved", "ends too soon")
    write_file("raised", good.replace(`"par":2`, `"par":3`))
    expect_a_refusal("raised", "a false par")
    write_file("empty", "")
    expect_a_refusal("empty", "JSON")
    write_file("saves/other", good)
    expect run_command("--save saves").stderr.contains("it's a folder")
  })
}

test "a second game is refused, and the first plays on and saves" with scenarios {
  scenarios.run(main.main, autostart: false, () => {
    var first = start("--save mine")
    expect_a_refusal("mine", "another game has it open")
    expect not first.press(swap).contains("Not saved")
    expect_a_refusal("mine", "another game has it open")
    start("--save hers").quit()
    first.quit()
    expect first_screen("--save mine").moves == 1
  })
}

test "a second game is refused even if it reaches the save by a link" with scenarios {
  scenarios.run(main.main, autostart: false, () => {
    _ = start("--save mine")
    make_link("link", target: "mine")
    expect_a_refusal("link", "another game has it open")
  })
}

test "of games that start together, exactly one gets the save" with scenarios {
  scenarios.run(main.main, autostart: false, () => {
    games = simulate(only: [], () => {
      started = List.filled_by(3, _ => launch("--save game"))
      wait(2s)  // They race for the lock while this waits.
      started
    })

    // The simulation may have paused a game for seconds, so let each one finish starting.
    for game in games {
      expect becomes_true(1m, () => game.process.exit_code() is not none or game.is_on_screen())
    }

    expect games.count(game => game.process.exit_code() == 1) == 2
    expect games.count(game => game.is_on_screen()) == 1
  })
}

test "if saving fails, she plays on, and is told until a later change is saved" with scenarios {
  scenarios.run(main.main, autostart: false, () => {
    var game = start("--level 5 --save game")
    before = game.read_after(swap)
    _ = game.press("h")
    good = read_file("game")

    fill_disk()
    expect game.press("\r").contains("Not saved") and game.read_after("").moves == 2
    expect read_file("game") == good

    make_room_on_disk()
    expect game.press("d").contains("Not saved") and not game.press("u").contains("Not saved")
    game.process.signal(:kill)
    expect is_same_position(first_screen("--save game"), before)
  })
}

test "a change that wasn't saved is tried again when she quits" with scenarios {
  scenarios.run(main.main, autostart: false, () => {
    var game = start("--save game")
    fill_disk()
    expect game.press(swap).contains("Not saved")
    make_room_on_disk()
    game.quit()
    expect first_screen("--save game").moves == 1
  })
}

test "quitting with a mistyped folder says that her wins weren't saved" with scenarios {
  scenarios.run(main.main, autostart: false, () => {
    var game = start("--save typo/s")
    _ = game.press(win_twice)
    game.quit_unsaved("typo/s", "no such file or folder")
  })
}

test "nothing is lost or printed if the folder is made just before she quits" with scenarios {
  scenarios.run(main.main, autostart: false, () => {
    var game = start("--save typo/s")
    _ = game.press(win_twice)
    write_file("typo/other", "")
    game.quit()
    expect_both_wins("--save typo/s")
  })
}

test "a read-only lock keeps a second game out, and a lone one too" with scenarios {
  scenarios.run(main.main, autostart: false, () => {
    var first = start("--save s")
    set_mode("s.lock", 0o400)
    expect_a_refusal("s", "s.lock: access is denied")
    expect not first.press(swap).contains("Not saved")
    first.quit()
    expect_a_refusal("s", "s.lock: access is denied")

    set_mode("s.lock", 0o600)
    var next = start("--save s")
    expect next.read_after("").moves == 1 and not next.press("u").contains("Not saved")
  })
}

// Ways for a lock file to be there, and of no use.
table LockFault | why: Str {
  read_only     | "access is denied"
  out_of_reach  | "access is denied"
  pipe          | "it's a pipe"
  broken_link   | "no such file or folder"
  looping_link  | "the path or the operation is invalid"
  no_disk_locks | "the disk or system doesn't support that"
}

fn LockFault.make(self) {
  if self is :pipe | :broken_link | :looping_link { remove("s.lock") }
  match self {
    :read_only => set_mode("s.lock", 0o400)
    :out_of_reach => main_host().edit_disk(disk => disk.denied = ["s.lock"])
    :pipe => main_host().run_function(() => file_details.make_pipe("s.lock", 0o600))
    :broken_link => make_link("s.lock", target: "no/such")
    :looping_link => make_link("s.lock", target: "s.lock")
    :no_disk_locks => main_host().edit_disk(disk => disk.has_flock = false)
  }
}

test "a lock file that can't be used, for any reason, is named and stops the game" with scenarios {
  lock = each(LockFault.all)
  scenarios.run(main.main, autostart: false, () => {
    start("--save s").quit()
    lock.make()
    expect_a_refusal("s", "can't use its lock file s.lock: {lock.why}")
  })
}

test "whichever call to the disk fails, a second game doesn't start" with scenarios {
  scenarios.run(main.main, autostart: false, () => {
    _ = start("--save s")
    for passing in 0..30 {
      main_host().edit_disk(disk => disk.failing_calls = [passing])
      result = run_command("--save s")
      expect result.exit_code == 1 and result.stderr.contains("can't use the save s")
    }

    expect main_host().edit_disk(disk => disk.failing_calls.size) == 1  // So no call was left out.
  })
}

test "with no lock file, and none to be made, she can still play" with scenarios {
  file = each("shut/s", "s".repeat(255))  // That leaves no room for ".lock" in the name.
  scenarios.run(main.main, autostart: false, () => {
    write_file("shut/s", won_over_par)
    set_mode("shut", 0o500)
    expect start("--save {file}").shown().contains("Not saved")
  })
}

// What may keep a change from being saved, and the end of the line that she should get.
table Obstacle   | arguments: Str   | words: Str? {
  no_obstacle    | "--save s"       | none
  practice       | "--seed 7"       | none
  no_home        | ""               | ": there's no home folder"
  no_folder      | "--save typo/s"  | " in typo/s: no such file or folder"
  other_game     | "--save later/s" | " in later/s: another game has it open"
  late_bad_lock  | "--save later/s" | " in later/s: can't use its lock file later/s.lock: access is denied"
  full_disk      | "--save s"       | " in s: the disk is full"
  read_only_save | "--save s"       | " in s: access is denied"
}

fn Obstacle.arise(self) {
  match self {
    :no_obstacle | :practice | :no_home | :no_folder => {}
    :other_game => {
      write_file("later/other", "")
      _ = start("--save later/s")
    }
    :late_bad_lock => {
      write_file("later/s.lock", "")
      set_mode("later/s.lock", 0o400)
    }
    :full_disk => fill_disk()
    :read_only_save => set_mode("s", 0o400)
  }
}

// Each way to end a game, with its exit code if all is saved.
table Stop | code: Int {
  q        | 0
  ctrl_c   | 130
  sighup   | 129
  sigint   | 130
  sigquit  | 131
  sigterm  | 143
}

fn Stop.send(self, game: Running) {
  match self {
    :q => game.process.type_text("q")
    :ctrl_c => game.process.type_text("\x03")
    :sighup => game.process.signal(:hup)
    :sigint => game.process.signal(:int)
    :sigquit => game.process.signal(:quit)
    :sigterm => game.process.signal(:term)
  }
}

test "however a game ends, she's told why if progress is unsaved, and only then" with scenarios {
  set_time_limit(120s)
  (obstacle, stop) = (each(Obstacle.all), each(Stop.all))
  scenarios.run(main.main, autostart: false, () => {
    var game = start(obstacle.arguments)
    obstacle.arise()
    _ = game.press(swap)
    stop.send(game)

    code = game.process.wait_for_exit(10s)
    if obstacle.words is some(words) {
      expect game.last_words() == ["necklace: your progress wasn't saved{words}"]
      expect code == if stop is :q { 1 } else { stop.code }
    } else {
      expect game.last_words().is_empty() and code == stop.code
    }
  })
}

test "a save that can't be written loses nothing if she only looks at it" with scenarios {
  scenarios.run(main.main, autostart: false, () => {
    write_file("s", won_over_par)
    set_mode("s", 0o400)
    var game = start("--save s")
    expect game.press("pp").contains("Not saved")
    game.quit()
  })
}

test "a game that began with nowhere to save takes the lock once it can" with scenarios {
  scenarios.run(main.main, autostart: false, () => {
    var game = start("--save later/game")
    expect game.press("").contains("Not saved")
    write_file("later/other", "")
    expect not game.press(swap).contains("Not saved")
    expect_a_refusal("later/game", "another game has it open")
  })
}

test "a game that began with nowhere to save never overwrites another's" with scenarios {
  scenarios.run(main.main, autostart: false, () => {
    var early = start("--save later/game")
    write_file("later/other", "")
    late = start("--level 3 --save later/game")
    saved = read_file("later/game")
    expect early.press(swap).contains("Not saved")
    late.quit()
    expect early.press("u").contains("Not saved")
    early.quit_unsaved("later/game", changed)
    expect saved is not none and read_file("later/game") == saved
  })
}

test "a game that was left open keeps the wins of one that got past its lock" with scenarios {
  scenarios.run(main.main, autostart: false, () => {
    var left_open = start("--save s")
    remove("s.lock")
    var other = start("--save s")
    _ = other.press(win_twice)
    other.quit()

    saved = read_file("s")
    expect left_open.press("h").contains("Hint: ") and left_open.shown().contains("Not saved")
    left_open.quit_unsaved("s", changed)
    expect read_file("s") == saved
    expect_both_wins("--save s")
  })
}

test "a game whose folder was moved away keeps the wins in the new one" with scenarios {
  scenarios.run(main.main, autostart: false, settings: ["XDG_DATA_HOME=/data"], () => {
    var left_open = start("")
    move("/data/necklace", "/data/away")
    expect left_open.press("h").contains("Not saved")
    var other = start("")
    _ = other.press(win_twice)
    other.quit()

    left_open.quit_unsaved("/data/necklace/save.json", changed)
    expect_both_wins("")
  })
}

test "of two games on one save, the first to change it keeps it" with scenarios {
  scenarios.run(main.main, autostart: false, () => {
    var first = start("--save s")
    remove("s.lock")
    var second = start("--save s")
    expect not first.press(swap.repeat(2)).contains("Not saved")
    expect second.press("h").contains("Not saved")
    first.quit()
    second.quit_unsaved("s", changed)

    var next = start("--save s")
    expect next.read_after("").is_won() and next.counts("1") == "1 1 0 0"
  })
}

test "a backup that's restored while a game is open is left alone" with scenarios {
  (is_moved, is_played) = (each(false, true), each(true, false))
  scenarios.run(main.main, autostart: false, () => {
    var earlier = start("--save backup")
    _ = earlier.press(win_twice)
    earlier.quit()
    backup = read_file("backup") else panic("nothing was saved")

    var game = start("--save s")
    if is_moved { move("backup", "s") } else { write_file("s", backup) }
    if is_played {
      expect game.press("h").contains("Not saved")
      game.quit_unsaved("s", changed)
    } else {
      game.quit()
    }

    expect read_file("s") == backup
  })
}

test "a save that's merely gone is written afresh" with scenarios {
  scenarios.run(main.main, autostart: false, () => {
    var game = start("--save s")
    remove("s")
    hinted = game.read_after("h")
    expect not game.shown().contains("Not saved")
    game.quit()
    var next = start("--save s")
    expect next.read_after("h") == hinted
  })
}

// `seen` is what the save held when this game last read or wrote it.
type Watched { game: Running, seen: Text?, is_unsaved: Bool = false }

fn Watched.new() -> Watched {
  remove("s.lock")
  game = start("--save s")
  Watched { game, seen: read_file("s") }
}

fn Watched.may_write(self) -> Bool { read_file("s") is none or read_file("s") == @seen }

// A step to another level follows the keys, so that there's always a change to save.
fn Watched.play(edit self, keys: Str) {
  (before, may_write) = (read_file("s"), @may_write())
  (step, level) = if @game.read_after("").level == 1 { ("+", 2) } else { ("-", 1) }
  @is_unsaved = @game.press("{keys}{step}").contains("Not saved")
  expect @is_unsaved == not may_write
  if may_write {
    @seen = read_file("s")
    expect @seen is some(saved) and saved.contains("\"level\":{level},")
  } else {
    expect read_file("s") == before
  }
}

fn Watched.end(self) {
  (before, may_write) = (read_file("s"), @may_write())
  if @is_unsaved and not may_write { @game.quit_unsaved("s", changed) } else { @game.quit() }
  expect may_write or read_file("s") == before
}

test "a game writes its save just when that's gone, or is as the game last saw it" (seed: u64)
    with scenarios {
  set_time_limit(120s)
  scenarios.run(main.main, autostart: false, () => {
    var rng = random.new(seed), backups: List<Text> = [won_over_par]
    var games = [Watched.new(), Watched.new()]
    for _ in 0..15 {
      edit watched = games[rng.below(2)]
      if read_file("s") is some(saved) { backups.push(saved) }
      backup = backups[rng.below(backups.size)]
      match rng.below(8) {
        0 => remove("s")
        1 => write_file("s", backup)
        2 => {
          write_file("backup", backup)
          move("backup", "s")
        }
        3 => {
          watched.end()
          watched = Watched.new()
        }
        else => watched.play(["", "h", swap][rng.below(3)])
      }
    }

    for watched in games { watched.end() }
  })
}

fn disk_changes() -> Int { main_host().edit_disk(disk => disk.changes_tried) }

test "a backup that's restored during a save is only lost at one instant" with scenarios {
  set_time_limit(120s)
  scenarios.run(main.main, autostart: false, () => {
    // How many writes and syncs the save had made, each time that the backup was lost.
    var lost_after = Set<Int>()
    for operation in 1..=40 {
      file = "s{operation}"
      game = start("--save {file}")
      earlier = disk_changes()
      (_, restore) = sim.pause_at_file_operation(
        operation,
        1m,
        () => game.type_and_wait("h"),
        _ => {
          made = disk_changes() - earlier
          write_file(file, won_over_par)
          made
        },
      )

      wait(2s)  // The save that was paused has to finish.

      if operation == 40 { expect restore is none }  // So no operation was left out.
      if restore is some(made) and read_file(file) != won_over_par { lost_after.add(made) }
      game.process.signal(:kill)
    }

    // Nothing slow comes between its last look at the save and its rename.
    expect lost_after.size <= 1
  })
}

test "a game doesn't take its own failed save for another's" with scenarios {
  set_time_limit(120s)
  scenarios.run(main.main, autostart: false, () => {
    var game = start("--save s")

    // The last of these come after the new file has taken the old one's place.
    passing = each(0..12)
    main_host().edit_disk(disk => disk.failing_changes = [passing])
    _ = game.press("h")
    main_host().edit_disk(disk => disk.failing_changes = [])
    expect not game.press("\r").contains("Not saved")
    game.quit()
    expect first_screen("--save s").moves == 1
  })
}

test "with no home folder, she can still play" with scenarios {
  scenarios.run(main.main, autostart: false, () => {
    var game = start("")
    expect game.press(swap).contains("Not saved")
  })
}

test "a kill, a power cut or a failing disk leaves a save from before or after a key"
    with scenarios {
  set_time_limit(120s)
  scenarios.run(main.main, autostart: false, () => {
    var game = start("--level 3 --save game")
    before = game.read_after("{swap}h")
    simulate(() => game.type_and_wait("\r"))

    game.process.signal(:kill)
    _ = game.process.wait_for_exit(10s)
    var again = start("--save game")
    moves = again.read_after("").moves
    expect moves is 1 | 2
    expect is_same_position(again.read_after("u".repeat(moves - 1)), before)
  })
}
