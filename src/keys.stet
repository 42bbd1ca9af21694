// What each key does.
import extra/tui { Event, Key }
import ./app { Action }

pub const descriptions: List<(Text, Text)> = [
  ("← →  a d", "move around the loop"),
  ("↑ ↓  w s  1-5", "pick a rule"),
  ("Tab", "go to the next place where the rule fits"),
  ("Enter  Space", "make the swap in the preview"),
  ("u  Backspace", "undo, which is free"),
  ("r", "restart this puzzle"),
  ("b", "after a win, go back to where you lost par"),
  ("h", "hint"),
  ("n", "new puzzle, or the next level after a win"),
  ("+ -", "harder or easier level, keeping this puzzle"),
  ("p", "your record"),
  ("q", "quit"),
]

// Returns the key, if it was pressed by itself.
pub fn plain_key(event: Event) -> Key? {
  match event {
    :key(key, :plain) => key
    :key(:char('h'), :ctrl) => :backspace  // as some terminals send it
    else => none
  }
}

pub fn action_for(key: Key) -> Action? {
  match key {
    :right | :char('d') => :clockwise
    :left | :char('a') => :counterclockwise
    :down | :char('s') => :next_rule
    :up | :char('w') => :previous_rule
    :char(digit) if digit is '1'..='9' => :pick_rule(Int(digit) - Int('1'))
    :tab => :next_fit
    :enter | :char(' ') => :apply
    :char('u') | :backspace => :undo
    :char('r') => :restart
    :char('b') => :rewind
    :char('h') => :hint
    :char('n') => :next_puzzle
    :char('+') | :char('=') => :harder
    :char('-') => :easier
    :char('?') => :help
    :char('p') => :record
    else => none
  }
}
