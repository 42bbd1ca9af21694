// These tests run the real main on a fake terminal. Time is simulated, so waiting takes no time.
import sockets { FakeSignals }
import system { FakeDisk, FakeEnv, FakeLog, FakeStdin, FakeStdout }
import unix { FakeTerminal }
import extra/tui
import ./player { screen_after }
import ./screen

with Env = FakeEnv.new(),
  Fs, Disk, FileInfo, FileControl = FakeDisk.new(),
  Log = FakeLog.new(),
  Signals = FakeSignals.new(),
  Stdin = FakeStdin { input: [], stays_open: true },
  Stdout, Console = FakeStdout.new(),
  Terminal = FakeTerminal.new()

// Returns what was on the screen when the program left it.
fn last_screen() -> Text {
  var pane = tui.Pane.new(80, 24, 0)
  _ = pane.push(Stdout.out.cut_bytes("\x1b[?1049l").0)
  pane.frame(0).text()
}

test "q quits, and the terminal is put back" {
  // If the q were lost, the program would rightly keep running.
  run_as_written()
  Env.arguments = ["--save", "game"]
  Stdin.after(2s, "q")
  expect main() == 0 and Terminal.mode is :normal
  expect Stdout.out.contains("Yours")
}

test "the options choose the level and the puzzle" {
  run_as_written()
  Env.arguments = ["--level", "4", "--seed", "7"]
  Stdin.after(1s, "q")
  expect main() == 0
  expect last_screen() == screen_after("", App.new(4, random.new(7)))
}

test "README.md's first puzzle goes as it says" {
  run_as_written()
  Env.arguments = ["--seed", "7"]
  Stdin.after(1s, "2d\r1a\r")
  Stdin.after(2s, "q")
  expect main() == 0
  expect last_screen()
    .contains("Solved in 2 moves. That's par: there's no shorter way! A perfect win.")
}

test "a seed deals the puzzle that it always has" {
  run_as_written()
  Env.arguments = ["--level", "10", "--seed", "7"]
  Stdin.after(1s, "q")
  expect main() == 0

  seen = screen.read(last_screen())
  expect seen.yours.beads == "GPBBYBYG" and seen.target.beads == "GGYY"
  expect seen.par == 10 and seen.max_beads == 10
  expect seen.world().rules == "PB=Y YG=R PG=RP BR=GP PYP=GB"
}

test "without a seed, two runs deal different puzzles" {
  run_as_written()
  var outputs = Set<List<u8>>()
  for file in ["first", "second"] {
    Env.arguments = ["--level", "4", "--save", file]
    Stdin.after(1s, "q")
    expect main() == 0
    outputs.add(replace(edit Stdout.out, []))
  }

  expect outputs.size == 2
}

test "keys that are typed before the first frame aren't lost" {
  run_as_written()
  Env.arguments = ["--save", "game"]
  Stdin.after(0s, "++")
  Stdin.after(1s, "q")
  expect main() == 0
  expect last_screen().contains("Level 3")
}

test "a level that doesn't exist is refused" {
  run_as_written()
  Env.arguments = ["--level", each("0", "11", "hard")]
  expect main() == 2
}

test "Ctrl-C ends it, even from a dialog, and isn't a success" {
  run_as_written()
  Stdin.after(1s, each("\x03", "?\x03", "p\x03", "hn\x03"))
  expect main() == 130
}

test "the terminal is put back after SIGTERM" {
  run_as_written()  // If the signal were lost, the program would rightly keep running.
  Signals.after(1s, :term)
  _ = main()
  expect Terminal.mode is :normal and Signals.exit_signal == :term
}

test "it says so if there's no terminal" {
  Terminal.attached = false
  expect main() == 1 and Log.lines.any(line => line.contains("can't use the terminal"))
}
