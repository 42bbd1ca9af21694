// When n asks about giving up a puzzle, and what each answer does.
import random
import extra/tui { Key, Mods }
import ./fixtures { keys_at_par, midgame }
import ./levels
import ./player { Player, screen_after, spellings }
import ./screen { Keyboard }

test "n asks before a puzzle that she has begun is given up" {
  var player = Player.practicing(1, seed: 7)
  expect player.press("{each("2d\ru", "2d\rr", "h", "2d\ru+-")}n").contains("Give up this puzzle?")
  kept = player.read_after("+")
  expect kept.level == 1 and kept.target.beads == "BRRRR" and player.counts("1") == "0 0 0 0"
  second = player.read_after("ny")
  expect second.level == 1 and second.target != kept.target and player.counts("1") == "0 0 0 1"
  expect player.read_after("n").world() != second.world()
  expect player.counts("1") == "0 0 0 1" and player.counts("Total") == "0 0 0 1"
}

test "holding n after a win keeps the next level's puzzle, and y gives it up" {
  var player = Player.practicing(1, seed: 7)
  begun = player.read_after("+")
  held = player.press("h\r-h\rh\r{"n".repeat(11)}")
  expect not held.contains("Give up") and player.counts("2") == "0 0 0 0"
  kept = player.read_after("")
  expect kept.level == 2 and kept.moves == 1 and kept.target == begun.target
  expect player.press("y") == held
  expect player.press("n").contains("Press y to give it up for a new one.")
  dealt = player.read_after("y")
  expect dealt.level == 2 and dealt.moves == 0 and dealt.world() != kept.world()
  expect player.counts("2") == "0 0 0 1"
}

test "n doesn't ask after a swap that couldn't be played, or about a puzzle that she has won" {
  var player = Player.practicing(1, seed: 7)
  _ = player.press(each("1\r\tw", "{keys_at_par}u", "{keys_at_par}rh+-"))
  before = player.counts("1")
  expect player.read_after("n").target.beads != "BRRRR" and player.counts("1") == before
}

test "any key but y keeps a puzzle that she's asked about, and does nothing else" (key: Key) {
  var player = Player.new(midgame())
  before = player.press("")
  for mods in Mods.all {
    if key == :char('y') and mods == :plain { continue }
    expect player.press("n").contains("Give up this puzzle?")
    player.session.send_event(:key(key, mods))
    expect player.press("") == before
  }
}

test "only y gives up, whatever else is typed at the question" {
  typed = "{Char(each(u8(' ')..='~'))}"
  kept = screen_after("n{typed}", midgame()) == screen_after("", midgame())
  expect kept == (typed != "y")
}

test "b only closes the question about giving up" {
  var player = Player.practicing(1, seed: 7)
  astray = player.read_after("2\r")
  expect astray.yours.beads == "RR" and player.press("n").contains("Give up this puzzle?")
  expect player.read_after("b") == astray
}

// Every key that the game uses, but for y and q. A hint with its swap is there to get puzzles won.
const other_keys: List<Text> = spellings.map(((_, ways)) => ways[0]) + ["b", "h\r"]

test "without y, no keys lose a puzzle that she has begun, however long they're held" (seed: u64) {
  set_time_limit(120s)
  var rng = random.new(seed)
  var player = Player.practicing(1, seed: rng.next())
  _ = player.press("h+h+h--")  // Three levels start with a puzzle to lose.
  for _ in 0..15 {
    key = if rng.chance(0.3) { "n" } else { other_keys[rng.below(other_keys.size)] }
    for _ in 0..rng.between(1, 4) {
      before = copy player.app
      _ = player.press(key)
      for level in 1..=levels.last_level {
        expect player.app.counts(level).given_up == 0
        if before.attempt_at(level) is some(begun) and begun.best is :begun {
          expect player.app.attempt_at(level)?.game.puzzle == begun.game.puzzle
        }
      }
    }
  }
}
