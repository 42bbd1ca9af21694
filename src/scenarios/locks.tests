// The lock that keeps a second game out, and what happens if it can't be had.
import file_details
import server/scenarios { becomes_true, main_host, run_command, wait, write_file }
import /src/main
import /src/screen { Keyboard }
import ./machine {
  expect_a_refusal, first_screen, launch, make_link, remove, set_mode, start, swap, won_over_par,
}

// Ways for a lock file to be there, and of no use.
table LockFault | why: Str {
  read_only     | "access is denied"
  out_of_reach  | "access is denied"
  pipe          | "it's a pipe"
  broken_link   | "no such file or folder"
  looping_link  | "the path or the operation is invalid"
  no_disk_locks | "the disk or system doesn't support that"
}

fn LockFault.make(self) {
  if self is :pipe | :broken_link | :looping_link { remove("s.lock") }
  match self {
    :read_only => set_mode("s.lock", 0o400)
    :out_of_reach => main_host().edit_disk(disk => disk.denied = ["s.lock"])
    :pipe => main_host().run_function(() => file_details.make_pipe("s.lock", 0o600))
    :broken_link => make_link("s.lock", target: "no/such")
    :looping_link => make_link("s.lock", target: "s.lock")
    :no_disk_locks => main_host().edit_disk(disk => disk.has_flock = false)
  }
}

test "a second game is refused, and the first plays on and saves" with scenarios {
  scenarios.run(main.main, autostart: false, () => {
    var first = start("--save mine")
    expect_a_refusal("mine", "another game has it open")
    expect not first.press(swap).contains("Not saved")
    expect_a_refusal("mine", "another game has it open")
    start("--save hers").quit()
    first.quit()
    expect first_screen("--save mine").moves == 1
  })
}

test "a second game is refused even if it reaches the save by a link" with scenarios {
  scenarios.run(main.main, autostart: false, () => {
    _ = start("--save mine")
    make_link("link", target: "mine")
    expect_a_refusal("link", "another game has it open")
  })
}

test "of games that start together, exactly one gets the save" with scenarios {
  scenarios.run(main.main, autostart: false, () => {
    games = simulate(only: [], () => {
      started = List.filled_by(3, _ => launch("--save game"))
      wait(2s)  // They race for the lock while this waits.
      started
    })

    // The simulation may have paused a game for seconds, so let each one finish starting.
    for game in games {
      expect becomes_true(1m, () => game.process.exit_code() is not none or game.is_on_screen())
    }

    expect games.count(game => game.process.exit_code() == 1) == 2
    expect games.count(game => game.is_on_screen()) == 1
  })
}

test "whichever call to the disk fails, a second game doesn't start" with scenarios {
  scenarios.run(main.main, autostart: false, () => {
    _ = start("--save s")
    for passing in 0..30 {
      main_host().edit_disk(disk => disk.failing_calls = [passing])
      result = run_command("--save s")
      expect result.exit_code == 1 and result.stderr.contains("can't use the save s")
    }

    expect main_host().edit_disk(disk => disk.failing_calls.size) == 1  // So no call was left out.
  })
}

test "a read-only lock keeps a second game out, and a lone one too" with scenarios {
  scenarios.run(main.main, autostart: false, () => {
    var first = start("--save s")
    set_mode("s.lock", 0o400)
    expect_a_refusal("s", "s.lock: access is denied")
    expect not first.press(swap).contains("Not saved")
    first.quit()
    expect_a_refusal("s", "s.lock: access is denied")

    set_mode("s.lock", 0o600)
    var next = start("--save s")
    expect next.read_after("").moves == 1 and not next.press("u").contains("Not saved")
  })
}

test "a lock file that can't be used, for any reason, is named and stops the game" with scenarios {
  lock = each(LockFault.all)
  scenarios.run(main.main, autostart: false, () => {
    start("--save s").quit()
    lock.make()
    expect_a_refusal("s", "can't use its lock file s.lock: {lock.why}")
  })
}

test "with no lock file, and none to be made, she can still play" with scenarios {
  file = each("shut/s", "s".repeat(255))  // That leaves no room for ".lock" in the name.
  scenarios.run(main.main, autostart: false, () => {
    write_file("shut/s", won_over_par)
    set_mode("shut", 0o500)
    expect start("--save {file}").shown().contains("Not saved")
  })
}

test "a game that began with nowhere to save takes the lock once it can" with scenarios {
  scenarios.run(main.main, autostart: false, () => {
    var game = start("--save later/game")
    expect game.press("").contains("Not saved")
    write_file("later/other", "")
    expect not game.press(swap).contains("Not saved")
    expect_a_refusal("later/game", "another game has it open")
  })
}
