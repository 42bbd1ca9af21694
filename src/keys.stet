// What each key does.
import extra/tui { Key }
import ./app { Action }

pub fn action_for(key: Key) -> Action? {
  match key {
    :right | :char('d') => :clockwise
    :left | :char('a') => :counterclockwise
    :down | :char('s') => :next_rule
    :up | :char('w') => :previous_rule
    :char(digit) if digit is '1'..='9' => :pick_rule(Int(digit) - Int('1'))
    :tab => :next_fit
    :enter | :char(' ') => :apply
    :char('u') | :backspace => :undo
    :char('r') => :restart
    :char('h') => :hint
    :char('n') => :next_puzzle
    :char('+') | :char('=') => :harder
    :char('-') => :easier
    else => none
  }
}
