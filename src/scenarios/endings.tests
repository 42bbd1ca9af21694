// The last try at saving, the line about unsaved progress, and the exit status.
import server/scenarios { write_file }
import /src/main
import /src/screen { Keyboard }
import ./machine {
  Running, expect_both_wins, fill_disk, first_screen, make_room_on_disk, set_mode, start, swap,
  win_twice, won_over_par,
}

// What may keep a change from being saved, and the end of the line that she should get.
table Obstacle   | arguments: Str   | words: Str? {
  no_obstacle    | "--save s"       | none
  practice       | "--seed 7"       | none
  no_home        | ""               | ": there's no home folder"
  no_folder      | "--save typo/s"  | " in typo/s: no such file or folder"
  other_game     | "--save later/s" | " in later/s: another game has it open"
  late_bad_lock  | "--save later/s" | " in later/s: can't use its lock file later/s.lock: access is denied"
  full_disk      | "--save s"       | " in s: the disk is full"
  read_only_save | "--save s"       | " in s: access is denied"
}

fn Obstacle.arise(self) {
  match self {
    :no_obstacle | :practice | :no_home | :no_folder => {}
    :other_game => {
      write_file("later/other", "")
      _ = start("--save later/s")
    }
    :late_bad_lock => {
      write_file("later/s.lock", "")
      set_mode("later/s.lock", 0o400)
    }
    :full_disk => fill_disk()
    :read_only_save => set_mode("s", 0o400)
  }
}

// Each way to end a game, with its exit code if all is saved.
table Stop | code: Int {
  q        | 0
  ctrl_c   | 130
  sighup   | 129
  sigint   | 130
  sigquit  | 131
  sigterm  | 143
}

fn Stop.send(self, game: Running) {
  match self {
    :q => game.process.type_text("q")
    :ctrl_c => game.process.type_text("\x03")
    :sighup => game.process.signal(:hup)
    :sigint => game.process.signal(:int)
    :sigquit => game.process.signal(:quit)
    :sigterm => game.process.signal(:term)
  }
}

test "however a game ends, she's told why if progress is unsaved, and only then" with scenarios {
  set_time_limit(120s)
  (obstacle, stop) = (each(Obstacle.all), each(Stop.all))
  scenarios.run(main.main, autostart: false, () => {
    var game = start(obstacle.arguments)
    obstacle.arise()
    _ = game.press(swap)
    stop.send(game)

    code = game.process.wait_for_exit(10s)
    if obstacle.words is some(words) {
      expect game.last_words() == ["necklace: your progress wasn't saved{words}"]
      expect code == if stop is :q { 1 } else { stop.code }
    } else {
      expect game.last_words().is_empty() and code == stop.code
    }
  })
}

test "a change that wasn't saved is tried again when she quits" with scenarios {
  scenarios.run(main.main, autostart: false, () => {
    var game = start("--save game")
    fill_disk()
    expect game.press(swap).contains("Not saved")
    make_room_on_disk()
    game.quit()
    expect first_screen("--save game").moves == 1
  })
}

test "quitting with a mistyped folder says that her wins weren't saved" with scenarios {
  scenarios.run(main.main, autostart: false, () => {
    var game = start("--save typo/s")
    _ = game.press(win_twice)
    game.quit_unsaved("typo/s", "no such file or folder")
  })
}

test "nothing is lost or printed if the folder is made just before she quits" with scenarios {
  scenarios.run(main.main, autostart: false, () => {
    var game = start("--save typo/s")
    _ = game.press(win_twice)
    write_file("typo/other", "")
    game.quit()
    expect_both_wins("--save typo/s")
  })
}

test "a save that can't be written loses nothing if she only looks at it" with scenarios {
  scenarios.run(main.main, autostart: false, () => {
    write_file("s", won_over_par)
    set_mode("s", 0o400)
    var game = start("--save s")
    expect game.press("pp").contains("Not saved")
    game.quit()
  })
}

test "with no home folder, practice loses nothing, and any other game is unsaved from the start"
    with scenarios {
  scenarios.run(main.main, autostart: false, () => {
    var practice = start("--seed 7")
    expect not practice.press(swap).contains("Not saved")
    practice.quit()

    game = start("")
    expect game.shown().contains("Not saved")
    game.process.type_text("q")
    expect game.process.wait_for_exit(5s) == 1
    expect game.last_words() == ["necklace: your progress wasn't saved: there's no home folder"]
  })
}
