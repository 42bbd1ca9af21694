// Plays the game by its keys, with no terminal and no save. All tests of the view go through this.
import random
import extra/term_ui as ui
import extra/tui { Frame }
import ./app { Action, App }
import ./fixtures { app_with, sample_puzzle }
import ./levels { Level }
import ./screen { Keyboard }
import ./view

const usual_window: (Int, Int) = (80, 24)
pub const smallest_window: (Int, Int) = (74, 20)

// Each way that terminals send the keys for an action. b isn't here, since it needs a win.
pub const spellings: List<(Action, List<Text>)> = [
  (:clockwise, ["d", "\x1b[C", "\x1bOC"]),
  (:counterclockwise, ["a", "\x1b[D", "\x1bOD"]),
  (:next_rule, ["s", "\x1b[B", "\x1bOB"]),
  (:previous_rule, ["w", "\x1b[A", "\x1bOA"]),
  (:pick_rule(0), ["1"]),
  (:pick_rule(1), ["2"]),
  (:pick_rule(2), ["3"]),
  (:pick_rule(3), ["4"]),
  (:pick_rule(4), ["5"]),
  (:next_fit, ["\t"]),
  (:apply, [" ", "\r", "\x1bOM"]),
  (:undo, ["u", "\x7f", "\x08"]),
  (:restart, ["r"]),
  (:hint, ["h"]),
  (:next_puzzle, ["n"]),
  (:harder, ["+", "="]),
  (:easier, ["-"]),
  (:help, ["?"]),
  (:record, ["p"]),
]

pub data Player { app: App, session: ui.Session, is_unsaved: Bool = false }

pub fn Player.new(take app: App, window: (Int, Int) = usual_window) -> Player {
  Player { app, session: ui.Session.new(window) }
}

// Starts as `--level` and `--seed` do, in the smallest window.
pub fn Player.practicing(level: Level, seed: u64) -> Player {
  Player.new(App.new(level, random.new(seed)), smallest_window)
}

// Answers the keys that have been sent, and returns what's drawn, with its styles.
pub fn Player.frame(edit self) -> Frame {
  edit app = @app
  @session.render((edit provider) => with ui.View = edit provider {
    view.show(edit app, @is_unsaved)
  })
}

pub Player is Keyboard {
  fn press(edit self, keys: Str) -> Text {
    @session.send_keys(keys)
    @frame().text()
  }
}

// Returns the text on the screen after a new player has typed these keys.
pub fn screen_after(keys: Str, take app: App = app_with(sample_puzzle())) -> Text {
  var player = Player.new(app)
  player.press(keys)
}
