// Types each key that README.md lists, in each way that terminals send it.
import random
import extra/tui { Mods }
import ./fixtures { midgame }
import ./levels
import ./player { Player, screen_after }
import ./screen { Keyboard }

const spellings: List<(Action, List<Text>)> = [
  (:clockwise, ["d", "\x1b[C", "\x1bOC"]),
  (:counterclockwise, ["a", "\x1b[D", "\x1bOD"]),
  (:next_rule, ["s", "\x1b[B", "\x1bOB"]),
  (:previous_rule, ["w", "\x1b[A", "\x1bOA"]),
  (:pick_rule(0), ["1"]),
  (:pick_rule(1), ["2"]),
  (:pick_rule(2), ["3"]),
  (:pick_rule(3), ["4"]),
  (:pick_rule(4), ["5"]),
  (:next_fit, ["\t"]),
  (:apply, [" ", "\r", "\x1bOM"]),
  (:undo, ["u", "\x7f", "\x08"]),
  (:restart, ["r"]),
  (:hint, ["h"]),
  (:next_puzzle, ["n"]),
  (:harder, ["+", "="]),
  (:easier, ["-"]),
  (:help, ["?"]),
  (:record, ["p"]),
]

test "each key does its action, however the terminal sends it" {
  (action, ways) = spellings[each(0..spellings.size)]
  var before = midgame()
  if action == :pick_rule(0) { before.act(:next_rule) }  // Rule 1 is chosen already.

  var after = copy before
  after.act(action)
  expect screen_after("", after) != screen_after("", before)
  for typed in ways {
    expect screen_after(typed, before) == screen_after("", after)
  }
}

const dialogs: List<(Text, Text)> = [("?", "How to play"), ("p", "Given up")]

test "any key closes a dialog, with any modifiers, and leaves the game as it was" (key: Key) {
  var player = Player.new(midgame())
  before = player.press("")
  for (opener, words) in dialogs {
    for mods in Mods.all {
      expect player.press(opener).contains(words)
      player.session.send_event(:key(key, mods))
      expect player.press("") == before
    }
  }
}

test "a listed key only closes a dialog, however the terminal sends it" {
  app = midgame()
  (opener, _) = dialogs[each(0..dialogs.size)]
  for (_, ways) in spellings {
    for typed in ways {
      expect screen_after("{opener}{typed}", app) == screen_after("", app)
    }
  }
}

test "any key but y keeps a puzzle that she's asked about, and does nothing else" (key: Key) {
  var player = Player.new(midgame())
  before = player.press("")
  for mods in Mods.all {
    if key == :char('y') and mods == :plain { continue }
    expect player.press("n").contains("Give up this puzzle?")
    player.session.send_event(:key(key, mods))
    expect player.press("") == before
  }
}

test "only y gives up, whatever else is typed at the question" {
  typed = "{Char(each(u8(' ')..='~'))}"
  kept = screen_after("n{typed}", midgame()) == screen_after("", midgame())
  expect kept == (typed != "y")
}

// Every key that the game uses, but for y and q. A hint with its swap is there to get puzzles won.
const other_keys: List<Text> = spellings.map(((_, ways)) => ways[0]) + ["b", "h\r"]

test "without y, no keys lose a puzzle that she has begun, however long they're held" (seed: u64) {
  set_time_limit(120s)
  var rng = random.new(seed)
  var player = Player.practicing(1, seed: rng.next())
  _ = player.press("h+h+h--")  // Three levels start with a puzzle to lose.
  for _ in 0..15 {
    key = if rng.chance(0.3) { "n" } else { other_keys[rng.below(other_keys.size)] }
    for _ in 0..rng.between(1, 4) {
      before = copy player.app
      _ = player.press(key)
      for level in 1..=levels.last_level {
        expect player.app.counts(level).given_up == 0
        if before.attempt_at(level) is some(begun) and begun.best is :begun {
          expect player.app.attempt_at(level)?.game.puzzle == begun.game.puzzle
        }
      }
    }
  }
}

test "q doesn't quit from a dialog" {
  var player = Player.new(midgame())
  expect player.press("{each("?", "p", "n")}q") == screen_after("", midgame())
    and not player.session.has_quit()
}
