// Plays dealt puzzles by the keys, and checks what can be read on the screen after each one.
import random { Rng }
import extra/term_ui as ui
import ./app { App }
import ./fixtures { world_of }
import ./levels { Level }
import ./model { turns }
import ./necklace { letters }
import ./screen { Screen }
import ./view

type Player { app: App, session: ui.Session }

fn Player.new(level: Level, edit rng: Rng) -> Player {
  app = App.new(level, random.new(rng.next()))
  Player { app, session: ui.Session.new(random_window(edit rng)) }
}

// Types the keys, and reads the screen.
fn Player.press(edit self, keys: Str) -> Screen {
  @session.send_keys(keys)
  edit app = @app
  frame = @session.render((edit provider) => with ui.View = edit provider { view.show(edit app) })
  screen.read(frame.text())
}

// Small windows are the likeliest to crowd a ring, so they're the commonest.
fn random_window(edit rng: Rng) -> (Int, Int) {
  if rng.chance(0.7) { return (rng.between(74, 84), rng.between(20, 26)) }
  (rng.between(74, 160), rng.between(20, 52))
}

// A key is listed more than once to make it likelier, so that detours get long.
const detour_keys = "adws12345\t\t\t\t\r\r\r\r\r  hhhuur"

fn random_key(edit rng: Rng) -> Text { "{Char(detour_keys[rng.below(detour_keys.size)])}" }

fn expect_the_game(seen: Screen, app: App) {
  puzzle = app.game.puzzle
  expect seen.level == app.level and seen.moves == app.game.moves.size and seen.par == puzzle.par()
  expect seen.world() == world_of(puzzle.rules) and seen.chosen() == app.selected.rule
  expect seen.yours.beads == letters(app.game.beads) and seen.bead_count == app.game.beads.size
  expect seen.yours.arrow == if app.game.is_won() { none } else { app.selected.at }
  expect seen.target
    == screen.Ring { beads: letters(puzzle.target), arrow: none, bracketed: [], dots: [] }
}

// From here on, what's expected comes from the model and the rest of the screen, and not from the
// program's state.
fn expect_the_marks(seen: Screen) {
  ticks = seen.rules.map(rule => rule.is_ticked)
  some(arrow) = seen.yours.arrow else {
    expect seen.is_won() and not ticks.has(true)
    expect seen.yours.dots.is_empty() and seen.yours.bracketed.is_empty()
    return
  }

  (world, words) = (seen.world(), turns(seen.yours.beads))
  for rule, tick in ticks {
    expect tick == (world.swapped(rule, seen.ahead()) is not none)
  }

  bracketed = world.matching_sides(seen.chosen(), seen.ahead()).map(sides => sides.0.size) else 1
  for at, word in words {
    fits = world.swapped(seen.chosen(), word) is not none
    expect seen.yours.dots.has(at) == (fits and at != arrow)
    expect seen.yours.bracketed.has(at) == ((at - arrow).floor_mod(words.size) < bracketed)
  }
}

fn expected_preview(seen: Screen) -> List<Text> {
  (from, to) = seen.world().matching_sides(seen.chosen(), seen.ahead())
    else return ["Rule {seen.chosen() + 1} doesn't match at this bead.", ""]

  made = seen.world().swapped(seen.chosen(), seen.ahead())
    else return ["No room: a necklace can't have more than {seen.max_beads} beads.", ""]

  rest = made[to.size..]
  cheer = if turns(seen.target.beads).has(made) { " That's the target!" } else { "" }
  ["Now [{from}]{rest}", "After [{to}]{rest}{cheer}"]
}

// This is for when there's no hint.
fn expected_advice(seen: Screen) -> Text {
  rule = seen.chosen() + 1
  if seen.after_row() is not none { return "Press Enter to make this swap." }
  if seen.yours.dots.is_empty() { return "Rule {rule} doesn't fit anywhere now. Try another." }
  "Press Tab to go to a place where rule {rule} fits."
}

test "the rules, rings, ticks, dots and preview are right, whatever is typed" (seed: u64) {
  set_time_limit(120s)
  var rng = random.new(seed)
  var player = Player.new(rng.between(1, levels.last_level), edit rng)
  for _ in 0..60 {
    seen = player.press(random_key(edit rng))
    expect_the_game(seen, player.app)
    expect_the_marks(seen)
    if seen.is_won() { continue }
    expect seen.panel == expected_preview(seen)
    expect seen.advice == expected_advice(seen) or seen.advice.starts_with("Hint: ")
  }
}

fn expect_the_swap(before: Screen, after: Screen) {
  promised = before.after_row() else {
    expect after == before
    return
  }

  expect after.moves == before.moves + 1
  expect after.is_won() == before.panel[1].ends_with("That's the target!")

  // The arrow stays on the new beads, unless she has won.
  expect if after.is_won() {
    turns(after.yours.beads).has(promised)
  } else {
    after.ahead() == promised
  }
}

// `past` has the screen before each move that hasn't been taken back.
fn expect_the_key(key: Str, before: Screen, after: Screen, edit past: List<Screen>) {
  expect after.world() == before.world() and after.target == before.target
  match key {
    "\r" | " " => {
      expect_the_swap(before, after)
      if after.moves > before.moves { past.push(before) }
    }
    "u" | "r" => {
      if key == "r" { past.truncate(1) }
      earlier = past.pop() else before
      expect after.yours == earlier.yours and after.moves == earlier.moves
      expect after.panel == earlier.panel
    }
    else => expect after.yours.beads == before.yours.beads and after.moves == before.moves
  }
}

test "Enter gives the After row, u and r go back, and no other key changes the necklace" (
  seed: u64,
) {
  set_time_limit(120s)
  var rng = random.new(seed), past = List<Screen>()
  var player = Player.new(rng.between(1, levels.last_level), edit rng)
  var before = player.press("")
  for _ in 0..60 {
    key = random_key(edit rng)
    after = player.press(key)
    expect_the_key(key, before, after, edit past)
    before = after
  }
}
