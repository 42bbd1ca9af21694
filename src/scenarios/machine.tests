// Helpers for running the real main on a simulated machine, inside `scenarios.run`.
import file_details
import io
import extra/tui
import server/scenarios {
  HostProcess, becomes_true, main_host, read_file, run_command, start_command, wait,
}
import /src/screen { Keyboard, Screen }

// It's the hint's swap, since the puzzle is dealt at random.
pub const swap = "h\r"
pub const win_twice = "h\rh\rnh\rh\rh\rn"

// Why a game doesn't write over a save that isn't as it last saw it.
pub const changed = "something else changed it"

// This was saved before there was a b. Level 1 is won, two moves over par and with no hints.
pub const won_over_par = `{"level":1,"levels":[{"solved":0,"at_par":0,"perfect":0,"given_up":0,`
  + `"puzzle":{"rules":[["GG","B"],["GRR","R"]],"max_beads":6,"start":"GRRR","target":"BRRRR",`
  + `"par":2,"moves":[{"rule":1,"at":0},{"rule":1,"at":0},{"rule":1,"at":1},{"rule":0,"at":0}],`
  + `"hints_used":0,"has_hint":false,"best":"over_par"}}`
  + `,{"solved":0,"at_par":0,"perfect":0,"given_up":0}`.repeat(9)
  + "]}"

// A game on a terminal of its own. It can still be read after it has ended.
pub data Running { process: HostProcess }

// Returns at once, without waiting to see whether the game starts.
pub fn launch(arguments: Str) -> Running {
  Running { process: start_command(arguments, has_terminal: true) }
}

// Returns once the game is on the screen. Its first save comes before that, so it has finished with
// the disk until a key is pressed.
pub fn start(arguments: Str) -> Running {
  game = launch(arguments)
  expect becomes_true(5s, () => game.is_on_screen())
  game
}

// Starts a game to read what it opens on, and leaves it running.
pub fn first_screen(arguments: Str) -> Screen {
  var game = start(arguments)
  game.read_after("")
}

pub fn Running.shown(self) -> Text {
  var pane = tui.Pane.new(80, 24, 0)
  _ = pane.push(@process.terminal_output().bytes)
  pane.frame(0).text()
}

pub fn Running.is_on_screen(self) -> Bool { @shown().contains("Moves") }

// Time is simulated, and the wait is long enough for any keys, their saves and a win's spin.
pub fn Running.type_and_wait(self, keys: Str) {
  @process.type_text(keys)
  wait(2s)
}

pub Running is Keyboard {
  fn press(edit self, keys: Str) -> Text {
    @type_and_wait(keys)
    @shown()
  }
}

// Returns what the game printed once it had put the terminal back.
pub fn Running.last_words(self) -> List<Text> {
  (_, some(after)) =
    @process.terminal_output().cut_text("\x1b[?1049l") else panic("it didn't leave the full screen")

  var pane = tui.Pane.new(200, 24, 0)
  _ = pane.push(after.bytes)
  pane.frame(0).text().trim().lines().map(line => "{line}")
}

pub fn Running.quit(self) {
  @process.type_text("q")
  expect @process.wait_for_exit(5s) == 0 and @last_words().is_empty()
}

pub fn Running.quit_unsaved(self, file: Str, why: Str) {
  @process.type_text("q")
  expect @process.wait_for_exit(5s) == 1
  expect @last_words() == ["necklace: your progress wasn't saved in {file}: {why}"]
}

// The cursor and the hint may differ.
pub fn is_same_position(a: Screen, b: Screen) -> Bool {
  (a.level, a.moves, a.par, a.yours.beads) == (b.level, b.moves, b.par, b.yours.beads)
    and a.world() == b.world()
    and a.target == b.target
}

// The save holds what `win_twice` leaves.
pub fn expect_both_wins(arguments: Str) {
  var game = start(arguments)
  expect game.read_after("").level == 3
  expect game.counts("1") == "1 1 0 0" and game.counts("2") == "1 1 0 0"
}

pub fn expect_a_refusal(file: Str, why: Str) {
  before = read_file(file)
  result = run_command("--level 7 --save {file}")
  expect result.exit_code == 1 and result.stdout.is_empty() and result.stderr.lines().size == 1
  expect result.stderr.contains(file) and result.stderr.contains(why)
  expect read_file(file) == before
}

// The rest are what someone else can do to the disk.
pub fn fill_disk() { main_host().edit_disk(disk => disk.free_bytes = 0) }
pub fn make_room_on_disk() { main_host().edit_disk(disk => disk.free_bytes = 1_000_000) }
pub fn remove(file: Path) { main_host().run_function(() => io.remove(file)) }
pub fn move(from: Path, to: Path) { main_host().run_function(() => io.rename(from, to)) }

pub fn set_mode(file: Path, mode: Int) {
  main_host().run_function(() => file_details.chmod(file, mode))
}

pub fn make_link(link: Path, target: Path) {
  main_host().run_function(() => file_details.make_symlink(target, link))
}
