// Plays by the keys, from `--level 1 --seed 7`, and reads the record from the smallest window.
import ./player { Player }
import ./screen { Keyboard }

// It deals GRRR, with the rules GG ↔ B and GRR ↔ R, and the target BRRRR.
const keys_at_par = "2d\r1a\r"
const keys_over_par = "2d\r\ra{keys_at_par}"

test "a puzzle counts once, by its best win, from the moment of that win" {
  var player = Player.practicing(1, seed: 7)
  expect player.press(keys_over_par).contains("Solved in 4") and player.counts("1") == "1 0 0 0"
  expect player.press("ra{keys_at_par}").contains("perfect") and player.counts("1") == "1 1 1 0"
  expect player.press("uh\r").contains("with 1 hint") and player.counts("1") == "1 1 1 0"
  next = player.read_after("un")
  expect next.level == 1 and next.moves == 0 and next.target.beads != "BRRRR"
  expect player.counts("1") == "1 1 1 0"
}

test "a hint is remembered through a restart and a visit to another level" {
  var player = Player.practicing(1, seed: 7)
  dealt = player.read_after("")
  expect player.read_after("hr+-") == dealt
  won = player.press(keys_at_par)
  expect won.contains("with 1 hint") and not won.contains("perfect")
  expect player.counts("1") == "1 1 0 0"
  next = player.read_after("n-")
  expect next.level == 1 and next.moves == 0 and next.target.beads != "BRRRR"
  expect player.counts("1") == "1 1 0 0"
}

test "n asks before a puzzle that she has begun is given up" {
  var player = Player.practicing(1, seed: 7)
  expect player.press("{each("2d\ru", "2d\rr", "h", "2d\ru+-")}n").contains("Give up this puzzle?")
  kept = player.read_after("+")
  expect kept.level == 1 and kept.target.beads == "BRRRR" and player.counts("1") == "0 0 0 0"
  second = player.read_after("ny")
  expect second.level == 1 and second.target != kept.target and player.counts("1") == "0 0 0 1"
  expect player.read_after("n").world() != second.world()
  expect player.counts("1") == "0 0 0 1" and player.counts("Total") == "0 0 0 1"
}

test "holding n after a win keeps the next level's puzzle, and y gives it up" {
  var player = Player.practicing(1, seed: 7)
  begun = player.read_after("+")
  held = player.press("h\r-h\rh\r{"n".repeat(11)}")
  expect not held.contains("Give up") and player.counts("2") == "0 0 0 0"
  kept = player.read_after("")
  expect kept.level == 2 and kept.moves == 1 and kept.target == begun.target
  expect player.press("y") == held
  expect player.press("n").contains("Press y to give it up for a new one.")
  dealt = player.read_after("y")
  expect dealt.level == 2 and dealt.moves == 0 and dealt.world() != kept.world()
  expect player.counts("2") == "0 0 0 1"
}

test "n doesn't ask after a swap that couldn't be played, or about a puzzle that she has won" {
  var player = Player.practicing(1, seed: 7)
  _ = player.press(each("1\r\tw", "{keys_at_par}u", "{keys_at_par}rh+-"))
  before = player.counts("1")
  expect player.read_after("n").target.beads != "BRRRR" and player.counts("1") == before
}

test "each level has its own row, and the last row adds them up" {
  var player = Player.practicing(1, seed: 7)
  _ = player.press("{keys_at_par}u+{"h\r".repeat(3)}n")
  expect player.counts("1") == "1 1 1 0" and player.counts("2") == "1 1 0 0"
  expect player.counts("{each(3..=10)}") == "0 0 0 0"
  expect player.counts("Total") == "2 2 1 0"
}

test "the help lists p, and both fit in the smallest window" {
  var player = Player.practicing(1, seed: 7)
  expect player.press("?").contains(each("p               your record", "Press any key."))
  expect player.press(" p").contains("Your record") and player.press("").contains("Press any key.")
}
