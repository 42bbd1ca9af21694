// Types into the built program, PROGRAM, on a terminal of its own, and checks what it draws.
//
// It leaves a puzzle in progress at every level, kills the game, and then solves the hardest one by
// following the hints. It wins that again after a long detour, which b takes back. Last, it
// restores a backup under an open game.
import exec
import file_details
import io
import settings
import tasks
import extra/tui

// `screen` is a terminal emulator.
type Running { child: exec.Child, screen: tui.Pane }

fn start() -> Running {
  program = settings.program("PROGRAM") else panic("PROGRAM isn't set")
  options = exec.Start {
    input: :terminal,
    output: :terminal,
    error: :terminal,
    rows: 24,
    columns: 80,
    settings: [exec.EnvVar { name: "XDG_DATA_HOME", value: "data" }],  // not the player's own save
    input_permit: exec.any_input(),
  }

  :started(child) = exec.start(program, options) else panic("it didn't start")
  Running { child, screen: tui.Pane.new(80, 24, 0) }
}

// Types the keys, and plays the program's output on the screen until that shows `text`.
fn Running.press(edit self, keys: Str, text: Str) {
  terminal = Exec.stream(@child, :input) else panic("it has no terminal")
  terminal.add(keys.bytes)
  while not @screen.frame(0).text().contains(text) {
    output = tasks.limit_waits(10s, () => terminal.next()) catch _ { none }
    _ = @screen.push(output else panic("it didn't show {text}, but {@screen.frame(0).text()}"))
  }
}

fn Running.expect_exit(edit self, code: Int) {
  terminal = Exec.stream(@child, :input) else panic("it has no terminal")

  // Read to the end, since it can't end while the terminal's buffer is full.
  while tasks.limit_waits(10s, () => terminal.next()) is not none {}
  if exec.wait_for_end(@child) is :exited(actual) and actual == code { return }
  panic("it didn't exit with {code}")
}

const save: Path = "data/necklace/save.json"

fn mode_of(file: Path) -> Int? { file_details.metadata(file, follow: true)?.mode }

fn main() {
  var first = start()
  first.press("", "Par 2")
  for level in 2..=10 { first.press("h\rh+", "Level {level}") }
  first.press("", "Moves 0")
  first.press("h\r", "Moves 1")

  io.save("backup", io.read(save))
  if mode_of(save) != mode_of("backup") { panic("a new save should have an ordinary file's mode") }

  var second = start()
  second.press("", "has it open")
  second.expect_exit(1)

  _ = exec.stop(first.child, :kill, 5s)
  var third = start()
  third.press("", "Par 10")
  for moves in 2..=10 { third.press("h\r", "Moves {moves}") }
  third.press("", "Solved in 10 moves, with 10 hints")

  // The first Enter makes the sixth move again, and the second loses par by swapping it back.
  third.press("uuuuu{"\r".repeat(1000)}{"h\r".repeat(5)}", "Solved in 1010 moves, with 15 hints")
  third.press("b", "with 4 moves to go. You can still make par.")
  third.press("h\r".repeat(4), "Solved in 10 moves, with 18 hints")

  third.press("{"-".repeat(9)}h\r", "Solved in 2 moves, with 2 hints")
  third.press("q", "")
  third.expect_exit(0)

  var fourth = start()
  fourth.press("u", "Moves 1")
  io.copy_file("backup", save)
  fourth.press("u", "Not saved")
  fourth.press("q", "your progress wasn't saved")
  fourth.expect_exit(1)
  if io.read(save) != io.read("backup") { panic("the backup was overwritten") }
}
