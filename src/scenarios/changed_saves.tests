// A save that another game, or the player herself, changes while a game is open.
import random
import sim
import server/scenarios { main_host, read_file, wait, write_file }
import /src/main
import /src/screen { Keyboard }
import ./machine {
  Running, changed, expect_both_wins, first_screen, make_link, move, remove, start, swap, win_twice,
  won_over_par,
}

// `seen` is what the save held when this game last read or wrote it.
type Watched { game: Running, seen: Text?, is_unsaved: Bool = false }

fn Watched.new() -> Watched {
  remove("s.lock")
  game = start("--save s")
  Watched { game, seen: read_file("s") }
}

fn Watched.may_write(self) -> Bool { read_file("s") is none or read_file("s") == @seen }

// A step to another level follows the keys, so that there's always a change to save.
fn Watched.play(edit self, keys: Str) {
  (before, may_write) = (read_file("s"), @may_write())
  (step, level) = if @game.read_after("").level == 1 { ("+", 2) } else { ("-", 1) }
  @is_unsaved = @game.press("{keys}{step}").contains("Not saved")
  expect @is_unsaved == not may_write
  if may_write {
    @seen = read_file("s")
    expect @seen is some(saved) and saved.contains("\"level\":{level},")
  } else {
    expect read_file("s") == before
  }
}

fn Watched.end(self) {
  (before, may_write) = (read_file("s"), @may_write())
  if @is_unsaved and not may_write { @game.quit_unsaved("s", changed) } else { @game.quit() }
  expect may_write or read_file("s") == before
}

fn disk_changes() -> Int { main_host().edit_disk(disk => disk.changes_tried) }

test "a game that was left open keeps the wins of one that got past its lock" with scenarios {
  scenarios.run(main.main, autostart: false, () => {
    var left_open = start("--save s")
    remove("s.lock")
    var other = start("--save s")
    _ = other.press(win_twice)
    other.quit()

    saved = read_file("s")
    expect left_open.press("h").contains("Hint: ") and left_open.shown().contains("Not saved")
    left_open.quit_unsaved("s", changed)
    expect read_file("s") == saved
    expect_both_wins("--save s")
  })
}

test "a game whose folder was moved away keeps the wins in the new one" with scenarios {
  scenarios.run(main.main, autostart: false, settings: ["XDG_DATA_HOME=/data"], () => {
    var left_open = start("")
    move("/data/necklace", "/data/away")
    expect left_open.press("h").contains("Not saved")
    var other = start("")
    _ = other.press(win_twice)
    other.quit()

    left_open.quit_unsaved("/data/necklace/save.json", changed)
    expect_both_wins("")
  })
}

test "a game that began with nowhere to save never overwrites another's" with scenarios {
  scenarios.run(main.main, autostart: false, () => {
    var early = start("--save later/game")
    write_file("later/other", "")
    late = start("--level 3 --save later/game")
    saved = read_file("later/game")
    expect early.press(swap).contains("Not saved")
    late.quit()
    expect early.press("u").contains("Not saved")
    early.quit_unsaved("later/game", changed)
    expect saved is not none and read_file("later/game") == saved
  })
}

test "of two games on one save, the first to change it keeps it" with scenarios {
  scenarios.run(main.main, autostart: false, () => {
    var first = start("--save s")
    remove("s.lock")
    var second = start("--save s")
    expect not first.press(swap.repeat(2)).contains("Not saved")
    expect second.press("h").contains("Not saved")
    first.quit()
    second.quit_unsaved("s", changed)

    var next = start("--save s")
    expect next.read_after("").is_won() and next.counts("1") == "1 1 0 0"
  })
}

test "a backup that's restored while a game is open is left alone" with scenarios {
  (is_moved, is_played) = (each(false, true), each(true, false))
  scenarios.run(main.main, autostart: false, () => {
    var earlier = start("--save backup")
    _ = earlier.press(win_twice)
    earlier.quit()
    backup = read_file("backup") else panic("nothing was saved")

    var game = start("--save s")
    if is_moved { move("backup", "s") } else { write_file("s", backup) }
    if is_played {
      expect game.press("h").contains("Not saved")
      game.quit_unsaved("s", changed)
    } else {
      game.quit()
    }

    expect read_file("s") == backup
  })
}

test "a backup that's restored during a save is only lost at one instant" with scenarios {
  set_time_limit(120s)
  scenarios.run(main.main, autostart: false, () => {
    // How many writes and syncs the save had made, each time that the backup was lost.
    var lost_after = Set<Int>()
    for operation in 1..=40 {
      file = "s{operation}"
      game = start("--save {file}")
      earlier = disk_changes()
      (_, restore) = sim.pause_at_file_operation(
        operation,
        1m,
        () => game.type_and_wait("h"),
        _ => {
          made = disk_changes() - earlier
          write_file(file, won_over_par)
          made
        },
      )

      wait(2s)  // The save that was paused has to finish.

      if operation == 40 { expect restore is none }  // So no operation was left out.
      if restore is some(made) and read_file(file) != won_over_par { lost_after.add(made) }
      game.process.signal(:kill)
    }

    // Nothing slow comes between its last look at the save and its rename.
    expect lost_after.size <= 1
  })
}

test "a save that's changed behind a link is left alone, and called by the link's name"
    with scenarios {
  scenarios.run(main.main, autostart: false, () => {
    earlier = start("--save real")
    earlier.type_and_wait(swap)
    earlier.quit()
    make_link("link", target: "real")

    var game = start("--save link")
    write_file("real", "x")
    expect game.press("u").contains("Not saved")
    game.quit_unsaved("link", changed)
    expect read_file("real") == "x"
  })
}

test "a changed save that's put back just before she quits is written" with scenarios {
  scenarios.run(main.main, autostart: false, () => {
    var game = start("--save s")
    _ = game.press("h")
    own = read_file("s") else panic("nothing was saved")
    write_file("s", "x")
    expect game.press("\r").contains("Not saved")
    write_file("s", own)
    game.quit()
    expect first_screen("--save s").moves == 1
  })
}

test "a save that's merely gone is written afresh" with scenarios {
  scenarios.run(main.main, autostart: false, () => {
    var game = start("--save s")
    remove("s")
    hinted = game.read_after("h")
    expect not game.shown().contains("Not saved")
    game.quit()
    var next = start("--save s")
    expect next.read_after("h") == hinted
  })
}

test "a game writes its save just when that's gone, or is as the game last saw it" (seed: u64)
    with scenarios {
  set_time_limit(120s)
  scenarios.run(main.main, autostart: false, () => {
    var rng = random.new(seed), backups: List<Text> = [won_over_par]
    var games = [Watched.new(), Watched.new()]
    for _ in 0..15 {
      edit watched = games[rng.below(2)]
      if read_file("s") is some(saved) { backups.push(saved) }
      backup = backups[rng.below(backups.size)]
      match rng.below(8) {
        0 => remove("s")
        1 => write_file("s", backup)
        2 => {
          write_file("backup", backup)
          move("backup", "s")
        }
        3 => {
          watched.end()
          watched = Watched.new()
        }
        else => watched.play(["", "h", swap][rng.below(3)])
      }
    }

    for watched in games { watched.end() }
  })
}
