// Plays dealt puzzles by the keys, and checks what can be read on the screen after each one.
import random { Rng }
import extra/term_ui as ui
import ./app { App }
import ./fixtures { world_of }
import ./levels { Level }
import ./necklace { letters }
import ./screen { Screen }
import ./view

type Player { app: App, session: ui.Session }

fn Player.new(level: Level, seed: u64, window: (Int, Int)) -> Player {
  Player { app: App.new(level, random.new(seed)), session: ui.Session.new(window) }
}

// Types the keys, and reads the screen.
fn Player.press(edit self, keys: Str) -> Screen {
  @session.send_keys(keys)
  edit app = @app
  frame = @session.render((edit provider) => with ui.View = edit provider { view.show(edit app) })
  screen.read(frame.text())
}

// Small windows are the likeliest to crowd a ring, so they're the commonest.
fn random_window(edit rng: Rng) -> (Int, Int) {
  if rng.chance(0.7) { return (rng.between(74, 84), rng.between(20, 26)) }
  (rng.between(74, 160), rng.between(20, 52))
}

// A key is listed more than once to make it likelier, so that detours get long.
const detour_keys = "adws12345\t\t\t\t\r\r\r\r\r  hhhuur"

fn random_key(edit rng: Rng) -> Text { "{Char(detour_keys[rng.below(detour_keys.size)])}" }

fn expect_the_game(seen: Screen, app: App) {
  puzzle = app.game.puzzle
  expect seen.level == app.level and seen.moves == app.game.moves.size and seen.par == puzzle.par()
  expect seen.world() == world_of(puzzle.rules) and seen.chosen() == app.selected.rule
  expect seen.yours.beads == letters(app.game.beads) and seen.bead_count == app.game.beads.size
  expect seen.yours.arrow == if app.game.is_won() { none } else { app.selected.at }
  expect seen.target
    == screen.Ring { beads: letters(puzzle.target), arrow: none, bracketed: [], dots: [] }
}

test "the screen shows the game, whatever is typed" (seed: u64) {
  set_time_limit(120s)
  var rng = random.new(seed)
  var player = Player.new(rng.between(1, levels.last_level), rng.next(), random_window(edit rng))
  for _ in 0..60 {
    seen = player.press(random_key(edit rng))
    expect_the_game(seen, player.app)
  }
}
