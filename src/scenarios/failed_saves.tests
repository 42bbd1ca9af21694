// Playing on with "Not saved". What she's told as the game ends is in endings.tests.
import server/scenarios { main_host, read_file }
import /src/main
import /src/screen { Keyboard }
import ./machine { fill_disk, first_screen, is_same_position, make_room_on_disk, start, swap }

test "if saving fails, she plays on, and is told until a later change is saved" with scenarios {
  scenarios.run(main.main, autostart: false, () => {
    var game = start("--level 5 --save game")
    before = game.read_after(swap)
    _ = game.press("h")
    good = read_file("game")

    fill_disk()
    expect game.press("\r").contains("Not saved") and game.read_after("").moves == 2
    expect read_file("game") == good

    make_room_on_disk()
    expect game.press("d").contains("Not saved") and not game.press("u").contains("Not saved")
    game.process.signal(:kill)
    expect is_same_position(first_screen("--save game"), before)
  })
}

test "a game doesn't take its own failed save for another's" with scenarios {
  set_time_limit(120s)
  scenarios.run(main.main, autostart: false, () => {
    var game = start("--save s")

    // The last of these come after the new file has taken the old one's place.
    passing = each(0..12)
    main_host().edit_disk(disk => disk.failing_changes = [passing])
    _ = game.press("h")
    main_host().edit_disk(disk => disk.failing_changes = [])
    expect not game.press("\r").contains("Not saved")
    game.quit()
    expect first_screen("--save s").moves == 1
  })
}

test "with no home folder, she can still play" with scenarios {
  scenarios.run(main.main, autostart: false, () => {
    var game = start("")
    expect game.press(swap).contains("Not saved")
  })
}
