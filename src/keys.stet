// What each key does, in play and in a dialog.
import extra/tui { Event, Key }
import ./app { Action, App, Dialog }

pub const descriptions: List<(Text, Text)> = [
  ("← →  a d", "move around the loop"),
  ("↑ ↓  w s  1-5", "pick a rule"),
  ("Tab", "go to the next place where the rule fits"),
  ("Enter  Space", "make the swap in the preview"),
  ("u  Backspace", "undo, which is free"),
  ("r", "restart this puzzle"),
  ("b", "after a win, go back to where you lost par"),
  ("h", "hint"),
  ("n", "new puzzle, or the next level after a win"),
  ("+ -", "harder or easier level, keeping this puzzle"),
  ("p", "your record"),
  ("q", "quit"),
]

// It's for the view to listen for, since it works even in a window that's too small for the game.
// In a dialog, `handle` takes it first.
pub const quit: Key = :char('q')

// The one answer that gives up a puzzle.
const yes: Key = :char('y')

// Does what an event asks of the game, and returns true if that has used it up. The rest are passed
// on: q quits, Ctrl-C interrupts the program, and Ctrl-Z suspends it.
pub fn handle(edit app: App, event: Event) -> Bool {
  if event is not :key(_, _) { return false }
  key = plain_key(event)
  if app.dialog is some(dialog) {
    if dialog is :give_up and key == yes { app.give_up() } else { app.close_dialog() }
    return not is_passed_on(dialog, event)
  }

  pressed = key else return false
  app.act(action_for(pressed) else return false)
  true
}

// Any key closes a dialog. This says whether it then has its usual effect too.
fn is_passed_on(closed: Dialog, event: Event) -> Bool {
  match closed {
    // The game's own keys aren't, but Ctrl-C and Ctrl-Z still work.
    :help | :record => plain_key(event) is none

    // The question says that any other key keeps the puzzle, so that's all that even Ctrl-Z does.
    // Ctrl-C always has to be a way out.
    :give_up => event is :key(:char('c'), :ctrl)
  }
}

// Returns the key, if it was pressed by itself.
fn plain_key(event: Event) -> Key? {
  match event {
    :key(key, :plain) => key
    :key(:char('h'), :ctrl) => :backspace  // as some terminals send it
    else => none
  }
}

fn action_for(key: Key) -> Action? {
  match key {
    :right | :char('d') => :clockwise
    :left | :char('a') => :counterclockwise
    :down | :char('s') => :next_rule
    :up | :char('w') => :previous_rule
    :char(digit) if digit is '1'..='9' => :pick_rule(Int(digit) - Int('1'))
    :tab => :next_fit
    :enter | :char(' ') => :apply
    :char('u') | :backspace => :undo
    :char('r') => :restart
    :char('b') => :rewind
    :char('h') => :hint
    :char('n') => :next_puzzle
    :char('+') | :char('=') => :harder
    :char('-') => :easier
    :char('?') => :help
    :char('p') => :record
    else => none
  }
}
