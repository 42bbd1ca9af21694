// These tests run the real main on a fake terminal. Time is simulated, so waiting takes no time.
import sockets { FakeSignals }
import system { FakeDisk, FakeEnv, FakeLog, FakeStdin, FakeStdout }
import unix { FakeTerminal }
import extra/tui

with Env = FakeEnv.new(),
  Fs, Disk, FileInfo, FileControl = FakeDisk.new(),
  Log = FakeLog.new(),
  Signals = FakeSignals.new(),
  Stdin = FakeStdin { input: [], stays_open: true },
  Stdout, Console = FakeStdout.new(),
  Terminal = FakeTerminal.new()

test "q quits, and the terminal is put back" {
  // If the q were lost, the program would rightly keep running.
  run_as_written()
  Env.arguments = ["--save", "game"]
  Stdin.after(2s, "q")
  expect main() == 0 and Terminal.mode is :normal
  expect Stdout.out.contains("Yours")
}

test "the options choose the level and the puzzle" {
  run_as_written()
  Env.arguments = ["--level", "4", "--seed", "7"]
  Stdin.after(1s, "q")
  expect main() == 0

  var screen = tui.Pane.new(80, 24, 0), session = ui.Session.new((80, 24))
  var app = App.new(4, random.new(7))
  _ = screen.push(Stdout.out.cut_bytes("\x1b[?1049l").0)  // up to where it leaves the full screen
  expected = session.render((edit provider) => with ui.View = edit provider { view.show(edit app) })
  expect screen.frame(0).text() == expected.text()
}

test "without a seed, two runs deal different puzzles" {
  run_as_written()
  var outputs = Set<List<u8>>()
  for file in ["first", "second"] {
    Env.arguments = ["--level", "4", "--save", file]
    Stdin.after(1s, "q")
    expect main() == 0
    outputs.add(replace(edit Stdout.out, []))
  }

  expect outputs.size == 2
}

test "keys that are typed before the first frame aren't lost" {
  run_as_written()
  Env.arguments = ["--save", "game"]
  Stdin.after(0s, "++")
  Stdin.after(1s, "q")
  expect main() == 0

  var screen = tui.Pane.new(80, 24, 0)
  _ = screen.push(Stdout.out.cut_bytes("\x1b[?1049l").0)
  expect screen.frame(0).text().contains("Level 3")
}

test "a level that doesn't exist is refused" {
  run_as_written()
  Env.arguments = ["--level", each("0", "11", "hard")]
  expect main() == 2
}

test "Ctrl-C ends it, even from a dialog, and isn't a success" {
  run_as_written()
  Stdin.after(1s, each("\x03", "?\x03", "p\x03", "hn\x03"))
  expect main() == 130
}

test "the terminal is put back after SIGTERM" {
  run_as_written()  // If the signal were lost, the program would rightly keep running.
  Signals.after(1s, :term)
  _ = main()
  expect Terminal.mode is :normal and Signals.exit_signal == :term
}

test "it says so if there's no terminal" {
  Terminal.attached = false
  expect main() == 1 and Log.lines.any(line => line.contains("can't use the terminal"))
}
