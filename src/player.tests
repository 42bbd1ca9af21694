// Plays the game by its keys, with no terminal and no save. All tests of the view go through this.
import random
import extra/term_ui as ui
import extra/tui { Frame }
import ./app { App }
import ./fixtures { app_with, sample_puzzle }
import ./levels { Level }
import ./screen { Keyboard }
import ./view

const usual_window: (Int, Int) = (80, 24)
pub const smallest_window: (Int, Int) = (74, 20)

pub data Player { app: App, session: ui.Session }

pub fn Player.new(take app: App, window: (Int, Int) = usual_window) -> Player {
  Player { app, session: ui.Session.new(window) }
}

// Starts as `--level` and `--seed` do, in the smallest window.
pub fn Player.practicing(level: Level, seed: u64) -> Player {
  Player.new(App.new(level, random.new(seed)), smallest_window)
}

// Answers the keys that have been sent, and returns what's drawn, with its styles.
pub fn Player.frame(edit self) -> Frame {
  edit app = @app
  @session.render((edit provider) => with ui.View = edit provider { view.show(edit app) })
}

pub Player is Keyboard {
  fn press(edit self, keys: Str) -> Text {
    @session.send_keys(keys)
    @frame().text()
  }
}

// Returns the text on the screen after a new player has typed these keys.
pub fn screen_after(keys: Str, take app: App = app_with(sample_puzzle())) -> Text {
  var player = Player.new(app)
  player.press(keys)
}
