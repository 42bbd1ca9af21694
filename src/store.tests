// Runs the real main, once or several times over, on a simulated machine.
import file_details
import random
import sim
import extra/tui
import server/scenarios {
  HostProcess, becomes_true, main_host, read_file, run_command, start_command, wait, write_file,
}
import ./main
import ./screen { Screen }

fn shown(game: HostProcess) -> Text {
  var pane = tui.Pane.new(80, 24, 0)
  _ = pane.push(game.terminal_output().bytes)
  pane.frame(0).text()
}

fn start(arguments: Str) -> HostProcess {
  game = start_command(arguments, has_terminal: true)
  expect becomes_true(5s, () => shown(game).contains("Moves"))
  game
}

// Types the keys, and returns what's on the screen once they've all been answered.
fn press(game: HostProcess, keys: Str) -> Text {
  game.type_text(keys)
  wait(2s)
  shown(game)
}

fn read_after(game: HostProcess, keys: Str) -> Screen { screen.read(press(game, keys)) }

// Returns what a game printed once it had put the terminal back.
fn last_words(game: HostProcess) -> List<Text> {
  (_, some(after)) =
    game.terminal_output().cut_text("\x1b[?1049l") else panic("it didn't leave the full screen")

  var pane = tui.Pane.new(200, 24, 0)
  _ = pane.push(after.bytes)
  pane.frame(0).text().trim().lines().map(line => "{line}")
}

fn quit(game: HostProcess) {
  game.type_text("q")
  expect game.wait_for_exit(5s) == 0 and last_words(game).is_empty()
}

fn quit_unsaved(game: HostProcess, file: Str, why: Str) {
  game.type_text("q")
  expect game.wait_for_exit(5s) == 1
  expect last_words(game) == ["necklace: your progress wasn't saved in {file}: {why}"]
}

fn counts(game: HostProcess, level: Str) -> Text {
  row = screen.record_row(press(game, "p"), level)
  _ = press(game, "p")
  row
}

fn is_same_position(a: Screen, b: Screen) -> Bool {
  (a.level, a.moves, a.par, a.yours.beads) == (b.level, b.moves, b.par, b.yours.beads)
    and a.world() == b.world()
    and a.target == b.target
}

// It's the hint's swap, since the puzzle is dealt at random.
const swap = "h\r"
const win_twice = "h\rh\rnh\rh\rh\rn"

fn expect_both_wins(arguments: Str) {
  game = start(arguments)
  expect read_after(game, "").level == 3
  expect counts(game, "1") == "1 1 0 0" and counts(game, "2") == "1 1 0 0"
}

test "a run opens where the last one stopped, with its moves and hints" with scenarios {
  scenarios.run(main.main, autostart: false, () => {
    first = start("--level 5 --save game")
    dealt = read_after(first, "")
    left = read_after(first, "{swap}{swap}h")
    quit(first)

    second = start("--save game")
    expect left.moves == 2 and is_same_position(read_after(second, ""), left)
    expect press(second, swap.repeat(3)).contains("Solved in 5 moves, with 5 hints")
    expect is_same_position(read_after(second, "uuuuu"), dealt)
  })
}

test "a puzzle that has only been dealt is kept too, even by a game that's killed" with scenarios {
  scenarios.run(main.main, autostart: false, () => {
    first = start("--save game")
    dealt = read_after(first, "")
    first.signal(:kill)
    expect dealt.level == 1 and read_after(start("--save game"), "") == dealt
  })
}

test "however it's stopped, each level's puzzle is there for --level to go to" with scenarios {
  scenarios.run(main.main, autostart: false, () => {
    first = start("--level 3 --save game")
    _ = press(first, "{swap}+{swap}{swap}")
    first.signal(each(:kill, :term, :hup))
    _ = first.wait_for_exit(10s)

    second = start("--level 3 --save game")
    expect read_after(second, "") is Screen { level: 3, moves: 1, .. }
    expect read_after(second, "+") is Screen { level: 4, moves: 2, .. }
  })
}

test "a win is still on the screen in the next run, and counts once" with scenarios {
  scenarios.run(main.main, autostart: false, () => {
    first = start("--level 2 --save game")
    _ = press(first, swap.repeat(3))
    quit(first)

    second = start(each("--save game", "--level 2 --save game"))
    expect press(second, "").contains("Solved in 3 moves") and counts(second, "2") == "1 1 0 0"
    _ = press(second, "u")
    quit(second)

    third = start("--save game")
    expect counts(third, "2") == "1 1 0 0" and press(third, swap).contains("Solved in 3 moves")
    expect counts(third, "2") == "1 1 0 0"
    quit(third)

    // Going to another level finishes the puzzle.
    fourth = start("--level 1 --save game")
    expect read_after(fourth, "+").moves == 0 and counts(fourth, "2") == "1 1 0 0"
  })
}

// This was saved before there was a b. Level 1 is won, two moves over par and with no hints.
const won_over_par = `{"level":1,"levels":[{"solved":0,"at_par":0,"perfect":0,"given_up":0,`
  + `"puzzle":{"rules":[["GG","B"],["GRR","R"]],"max_beads":6,"start":"GRRR","target":"BRRRR",`
  + `"par":2,"moves":[{"rule":1,"at":0},{"rule":1,"at":0},{"rule":1,"at":1},{"rule":0,"at":0}],`
  + `"hints_used":0,"has_hint":false,"best":"over_par"}}`
  + `,{"solved":0,"at_par":0,"perfect":0,"given_up":0}`.repeat(9)
  + "]}"

test "b works on a win that a save opens on, and the next run knows of its hint" with scenarios {
  scenarios.run(main.main, autostart: false, () => {
    write_file("game", won_over_par)
    first = start("--save game")
    expect read_after(first, "").offers("b")
    back = read_after(first, "b")
    first.signal(:kill)

    second = start("--save game")
    expect back.moves == 0 and read_after(second, "h") == back and counts(second, "1") == "1 0 0 0"
    won = read_after(second, "\r1\t\r")
    expect won.panel[0] == "Solved in 2 moves. That's par: there's no shorter way!"
    expect counts(second, "1") == "1 1 0 0"
  })
}

test "the save is in the usual place, unless it's practice" with scenarios {
  (variable, file) = each(
    ("TZ=UTC", "/home/ann/.local/share/necklace/save.json"),
    ("XDG_DATA_HOME=/data", "/data/necklace/save.json"),
  )

  scenarios.run(main.main, autostart: false, settings: ["HOME=/home/ann", variable], () => {
    practice = start("--seed 7")
    _ = press(practice, swap)
    expect read_file(file) is none

    game = start("--level 4")
    saved = read_file(file)
    expect saved is not none
      and read_after(start("--seed 7"), "") is Screen { level: 1, moves: 0, .. }
    expect not press(practice, swap).contains("Not saved") and read_file(file) == saved
    quit(game)
    expect read_after(start(""), "").level == 4
  })
}

test "--seed with --save is a usage error" with scenarios {
  scenarios.run(main.main, autostart: false, () => {
    expect run_command("--seed 7 --save game").exit_code == 2 and read_file("game") is none
  })
}

fn expect_a_refusal(file: Str, why: Str) {
  before = read_file(file)
  result = run_command("--level 7 --save {file}")
  expect result.exit_code == 1 and result.stdout.is_empty() and result.stderr.lines().size == 1
  expect result.stderr.contains(file) and result.stderr.contains(why)
  expect read_file(file) == before
}

test "a damaged save is named and left alone" with scenarios {
  scenarios.run(main.main, autostart: false, () => {
    quit(start("--save good"))
    good = read_file("good") else panic("nothing was saved")
    write_file("halved", good[..good.size / 2])
    expect_a_refusal("halved", "ends too soon")
    write_file("raised", good.replace(`"par":2`, `"par":3`))
    expect_a_refusal("raised", "a false par")
    write_file("empty", "")
    expect_a_refusal("empty", "JSON")
    write_file("saves/other", good)
    expect run_command("--save saves").stderr.contains("it's a folder")
  })
}

test "a second game is refused, and the first plays on and saves" with scenarios {
  scenarios.run(main.main, autostart: false, () => {
    first = start("--save mine")
    expect_a_refusal("mine", "another game has it open")
    expect not press(first, swap).contains("Not saved")
    expect_a_refusal("mine", "another game has it open")
    quit(start("--save hers"))
    quit(first)
    expect read_after(start("--save mine"), "").moves == 1
  })
}

test "a second game is refused even if it reaches the save by a link" with scenarios {
  scenarios.run(main.main, autostart: false, () => {
    _ = start("--save mine")
    main_host().run_function(() => file_details.make_symlink("mine", "link"))
    expect_a_refusal("link", "another game has it open")
  })
}

test "of games that start together, exactly one gets the save" with scenarios {
  scenarios.run(main.main, autostart: false, () => {
    games = simulate(only: [], () => {
      started = List.filled_by(3, _ => start_command("--save game", has_terminal: true))
      wait(2s)
      started
    })

    // The simulation may have paused a game for seconds, so let each one finish starting.
    for game in games {
      expect becomes_true(1m, () => game.exit_code() is not none or shown(game).contains("Moves"))
    }

    expect games.count(game => game.exit_code() == 1) == 2
    expect games.count(game => shown(game).contains("Moves")) == 1
  })
}

fn set_writable(is_writable: Bool) {
  main_host().edit_disk(disk => disk.free_bytes = if is_writable { 1_000_000 } else { 0 })
}

test "if saving fails, she plays on, and is told until a later change is saved" with scenarios {
  scenarios.run(main.main, autostart: false, () => {
    game = start("--level 5 --save game")
    before = read_after(game, swap)
    _ = press(game, "h")
    good = read_file("game")

    set_writable(false)
    expect press(game, "\r").contains("Not saved") and read_after(game, "").moves == 2
    expect read_file("game") == good

    set_writable(true)
    expect press(game, "d").contains("Not saved") and not press(game, "u").contains("Not saved")
    game.signal(:kill)
    expect is_same_position(read_after(start("--save game"), ""), before)
  })
}

test "a change that wasn't saved is tried again when she quits" with scenarios {
  scenarios.run(main.main, autostart: false, () => {
    game = start("--save game")
    set_writable(false)
    expect press(game, swap).contains("Not saved")
    set_writable(true)
    quit(game)
    expect read_after(start("--save game"), "").moves == 1
  })
}

test "quitting with a mistyped folder says that her wins weren't saved" with scenarios {
  scenarios.run(main.main, autostart: false, () => {
    game = start("--save typo/s")
    _ = press(game, win_twice)
    quit_unsaved(game, "typo/s", "no such file or folder")
  })
}

test "nothing is lost or printed if the folder is made just before she quits" with scenarios {
  scenarios.run(main.main, autostart: false, () => {
    game = start("--save typo/s")
    _ = press(game, win_twice)
    write_file("typo/other", "")
    quit(game)
    expect_both_wins("--save typo/s")
  })
}

fn set_mode(file: Path, mode: Int) {
  main_host().run_function(() => file_details.chmod(file, mode))
}

test "a read-only lock keeps a second game out, and a lone one too" with scenarios {
  scenarios.run(main.main, autostart: false, () => {
    first = start("--save s")
    wait(2s)
    set_mode("s.lock", 0o400)
    expect_a_refusal("s", "s.lock: access is denied")
    expect not press(first, swap).contains("Not saved")
    quit(first)
    expect_a_refusal("s", "s.lock: access is denied")

    set_mode("s.lock", 0o600)
    next = start("--save s")
    expect read_after(next, "").moves == 1 and not press(next, "u").contains("Not saved")
  })
}

// Ways for a lock file to be there, and of no use.
table LockFault | why: Str {
  read_only     | "access is denied"
  out_of_reach  | "access is denied"
  pipe          | "it's a pipe"
  broken_link   | "no such file or folder"
  looping_link  | "the path or the operation is invalid"
  no_disk_locks | "the disk or system doesn't support that"
}

fn LockFault.make(self) {
  if self is :pipe | :broken_link | :looping_link { remove("s.lock") }
  match self {
    :read_only => set_mode("s.lock", 0o400)
    :out_of_reach => main_host().edit_disk(disk => disk.denied = ["s.lock"])
    :pipe => main_host().run_function(() => file_details.make_pipe("s.lock", 0o600))
    :broken_link => main_host().run_function(() => file_details.make_symlink("no/such", "s.lock"))
    :looping_link => main_host().run_function(() => file_details.make_symlink("s.lock", "s.lock"))
    :no_disk_locks => main_host().edit_disk(disk => disk.has_flock = false)
  }
}

test "a lock file that can't be used, for any reason, is named and stops the game" with scenarios {
  lock = each(LockFault.all)
  scenarios.run(main.main, autostart: false, () => {
    quit(start("--save s"))
    lock.make()
    expect_a_refusal("s", "can't use its lock file s.lock: {lock.why}")
  })
}

test "whichever call to the disk fails, a second game doesn't start" with scenarios {
  scenarios.run(main.main, autostart: false, () => {
    _ = start("--save s")
    wait(2s)
    for passing in 0..30 {
      main_host().edit_disk(disk => disk.failing_calls = [passing])
      result = run_command("--save s")
      expect result.exit_code == 1 and result.stderr.contains("can't use the save s")
    }

    expect main_host().edit_disk(disk => disk.failing_calls.size) == 1  // So no call was left out.
  })
}

test "with no lock file, and none to be made, she can still play" with scenarios {
  file = each("shut/s", "s".repeat(255))  // That leaves no room for ".lock" in the name.
  scenarios.run(main.main, autostart: false, () => {
    write_file("shut/s", won_over_par)
    set_mode("shut", 0o500)
    expect press(start("--save {file}"), "").contains("Not saved")
  })
}

// What may keep a change from being saved, and the end of the line that she should get.
table Obstacle   | arguments: Str   | words: Str? {
  no_obstacle    | "--save s"       | none
  practice       | "--seed 7"       | none
  no_home        | ""               | ": there's no home folder"
  no_folder      | "--save typo/s"  | " in typo/s: no such file or folder"
  other_game     | "--save later/s" | " in later/s: another game has it open"
  late_bad_lock  | "--save later/s" | " in later/s: can't use its lock file later/s.lock: access is denied"
  full_disk      | "--save s"       | " in s: the disk is full"
  read_only_save | "--save s"       | " in s: access is denied"
}

fn Obstacle.arise(self) {
  match self {
    :no_obstacle | :practice | :no_home | :no_folder => {}
    :other_game => {
      write_file("later/other", "")
      _ = start("--save later/s")
    }
    :late_bad_lock => {
      write_file("later/s.lock", "")
      set_mode("later/s.lock", 0o400)
    }
    :full_disk => set_writable(false)
    :read_only_save => set_mode("s", 0o400)
  }
}

// Each way to end a game, with its exit code if all is saved.
table Stop | code: Int {
  q        | 0
  ctrl_c   | 130
  sighup   | 129
  sigint   | 130
  sigquit  | 131
  sigterm  | 143
}

fn Stop.send(self, game: HostProcess) {
  match self {
    :q => game.type_text("q")
    :ctrl_c => game.type_text("\x03")
    :sighup => game.signal(:hup)
    :sigint => game.signal(:int)
    :sigquit => game.signal(:quit)
    :sigterm => game.signal(:term)
  }
}

test "however a game ends, she's told why if progress is unsaved, and only then" with scenarios {
  set_time_limit(120s)
  (obstacle, stop) = (each(Obstacle.all), each(Stop.all))
  scenarios.run(main.main, autostart: false, () => {
    game = start(obstacle.arguments)
    obstacle.arise()
    _ = press(game, swap)
    stop.send(game)

    code = game.wait_for_exit(10s)
    if obstacle.words is some(words) {
      expect last_words(game) == ["necklace: your progress wasn't saved{words}"]
      expect code == if stop is :q { 1 } else { stop.code }
    } else {
      expect last_words(game).is_empty() and code == stop.code
    }
  })
}

test "a save that can't be written loses nothing if she only looks at it" with scenarios {
  scenarios.run(main.main, autostart: false, () => {
    write_file("s", won_over_par)
    set_mode("s", 0o400)
    game = start("--save s")
    expect press(game, "pp").contains("Not saved")
    quit(game)
  })
}

test "a game that began with nowhere to save takes the lock once it can" with scenarios {
  scenarios.run(main.main, autostart: false, () => {
    game = start("--save later/game")
    expect press(game, "").contains("Not saved")
    write_file("later/other", "")
    expect not press(game, swap).contains("Not saved")
    expect_a_refusal("later/game", "another game has it open")
  })
}

test "a game that began with nowhere to save never overwrites another's" with scenarios {
  scenarios.run(main.main, autostart: false, () => {
    early = start("--save later/game")
    write_file("later/other", "")
    late = start("--level 3 --save later/game")
    saved = read_file("later/game")
    expect press(early, swap).contains("Not saved")
    quit(late)
    expect press(early, "u").contains("Not saved")
    quit_unsaved(early, "later/game", changed)
    expect saved is not none and read_file("later/game") == saved
  })
}

fn remove(file: Path) { main_host().run_function(() => io.remove(file)) }
fn move(from: Path, to: Path) { main_host().run_function(() => io.rename(from, to)) }

const changed = "something else changed it"

test "a game that was left open keeps the wins of one that got past its lock" with scenarios {
  scenarios.run(main.main, autostart: false, () => {
    left_open = start("--save s")
    remove("s.lock")
    other = start("--save s")
    _ = press(other, win_twice)
    quit(other)

    saved = read_file("s")
    expect press(left_open, "h").contains("Hint: ") and shown(left_open).contains("Not saved")
    quit_unsaved(left_open, "s", changed)
    expect read_file("s") == saved
    expect_both_wins("--save s")
  })
}

test "a game whose folder was moved away keeps the wins in the new one" with scenarios {
  scenarios.run(main.main, autostart: false, settings: ["XDG_DATA_HOME=/data"], () => {
    left_open = start("")
    move("/data/necklace", "/data/away")
    expect press(left_open, "h").contains("Not saved")
    other = start("")
    _ = press(other, win_twice)
    quit(other)

    quit_unsaved(left_open, "/data/necklace/save.json", changed)
    expect_both_wins("")
  })
}

test "of two games on one save, the first to change it keeps it" with scenarios {
  scenarios.run(main.main, autostart: false, () => {
    first = start("--save s")
    remove("s.lock")
    second = start("--save s")
    expect not press(first, swap.repeat(2)).contains("Not saved")
    expect press(second, "h").contains("Not saved")
    quit(first)
    quit_unsaved(second, "s", changed)

    next = start("--save s")
    expect read_after(next, "").is_won() and counts(next, "1") == "1 1 0 0"
  })
}

test "a backup that's restored while a game is open is left alone" with scenarios {
  (is_moved, is_played) = (each(false, true), each(true, false))
  scenarios.run(main.main, autostart: false, () => {
    earlier = start("--save backup")
    _ = press(earlier, win_twice)
    quit(earlier)
    backup = read_file("backup") else panic("nothing was saved")

    game = start("--save s")
    if is_moved { move("backup", "s") } else { write_file("s", backup) }
    if is_played {
      expect press(game, "h").contains("Not saved")
      quit_unsaved(game, "s", changed)
    } else {
      quit(game)
    }

    expect read_file("s") == backup
  })
}

test "a save that's merely gone is written afresh" with scenarios {
  scenarios.run(main.main, autostart: false, () => {
    game = start("--save s")
    remove("s")
    hinted = read_after(game, "h")
    expect not shown(game).contains("Not saved")
    quit(game)
    expect read_after(start("--save s"), "h") == hinted
  })
}

// `seen` is what the save held when this game last read or wrote it.
type Watched { game: HostProcess, seen: Text?, is_unsaved: Bool = false }

fn Watched.new() -> Watched {
  remove("s.lock")
  game = start("--save s")
  wait(2s)
  Watched { game, seen: read_file("s") }
}

fn Watched.may_write(self) -> Bool { read_file("s") is none or read_file("s") == @seen }

// A step to another level follows the keys, so that there's always a change to save.
fn Watched.play(edit self, keys: Str) {
  (before, may_write) = (read_file("s"), @may_write())
  (step, level) = if read_after(@game, "").level == 1 { ("+", 2) } else { ("-", 1) }
  @is_unsaved = press(@game, "{keys}{step}").contains("Not saved")
  expect @is_unsaved == not may_write
  if may_write {
    @seen = read_file("s")
    expect @seen is some(saved) and saved.contains("\"level\":{level},")
  } else {
    expect read_file("s") == before
  }
}

fn Watched.end(self) {
  (before, may_write) = (read_file("s"), @may_write())
  if @is_unsaved and not may_write { quit_unsaved(@game, "s", changed) } else { quit(@game) }
  expect may_write or read_file("s") == before
}

test "a game writes its save just when that's gone, or is as the game last saw it" (seed: u64)
    with scenarios {
  set_time_limit(120s)
  scenarios.run(main.main, autostart: false, () => {
    var rng = random.new(seed), backups: List<Text> = [won_over_par]
    var games = [Watched.new(), Watched.new()]
    for _ in 0..15 {
      edit watched = games[rng.below(2)]
      if read_file("s") is some(saved) { backups.push(saved) }
      backup = backups[rng.below(backups.size)]
      match rng.below(8) {
        0 => remove("s")
        1 => write_file("s", backup)
        2 => {
          write_file("backup", backup)
          move("backup", "s")
        }
        3 => {
          watched.end()
          watched = Watched.new()
        }
        else => watched.play(["", "h", swap][rng.below(3)])
      }
    }

    for watched in games { watched.end() }
  })
}

fn disk_changes() -> Int { main_host().edit_disk(disk => disk.changes_tried) }

test "a backup that's restored during a save is only lost at one instant" with scenarios {
  set_time_limit(120s)
  scenarios.run(main.main, autostart: false, () => {
    // How many writes and syncs the save had made, each time that the backup was lost.
    var lost_after = Set<Int>()
    for operation in 1..=40 {
      file = "s{operation}"
      game = start("--save {file}")
      wait(2s)
      earlier = disk_changes()
      (_, restore) = sim.pause_at_file_operation(
        operation,
        1m,
        () => press(game, "h"),
        _ => {
          made = disk_changes() - earlier
          write_file(file, won_over_par)
          made
        },
      )

      wait(2s)
      if operation == 40 { expect restore is none }  // So no operation was left out.
      if restore is some(made) and read_file(file) != won_over_par { lost_after.add(made) }
      game.signal(:kill)
    }

    // Nothing slow comes between its last look at the save and its rename.
    expect lost_after.size <= 1
  })
}

test "a game doesn't take its own failed save for another's" with scenarios {
  set_time_limit(120s)
  scenarios.run(main.main, autostart: false, () => {
    game = start("--save s")
    wait(2s)

    // The last of these come after the new file has taken the old one's place.
    passing = each(0..12)
    main_host().edit_disk(disk => disk.failing_changes = [passing])
    _ = press(game, "h")
    main_host().edit_disk(disk => disk.failing_changes = [])
    expect not press(game, "\r").contains("Not saved")
    quit(game)
    expect read_after(start("--save s"), "").moves == 1
  })
}

test "with no home folder, she can still play" with scenarios {
  scenarios.run(main.main, autostart: false, () => {
    expect press(start(""), swap).contains("Not saved")
  })
}

test "a kill, a power cut or a failing disk leaves a save from before or after a key"
    with scenarios {
  set_time_limit(120s)
  scenarios.run(main.main, autostart: false, () => {
    game = start("--level 3 --save game")
    before = read_after(game, "{swap}h")
    simulate(() => {
      game.type_text("\r")
      wait(2s)
    })

    game.signal(:kill)
    _ = game.wait_for_exit(10s)
    again = start("--save game")
    moves = read_after(again, "").moves
    expect moves is 1 | 2
    expect is_same_position(read_after(again, "u".repeat(moves - 1)), before)
  })
}
