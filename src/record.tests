// Plays by the keys, and reads the record from the smallest window.
import ./fixtures { keys_at_par, keys_over_par }
import ./model { turns }
import ./player { Player }
import ./screen { Keyboard }

test "a puzzle counts once, by its best win, from the moment of that win" {
  var player = Player.practicing(1, seed: 7)
  expect player.press(keys_over_par).contains("Solved in 4") and player.counts("1") == "1 0 0 0"
  expect player.press("ra{keys_at_par}").contains("perfect") and player.counts("1") == "1 1 1 0"
  expect player.press("uh\r").contains("with 1 hint") and player.counts("1") == "1 1 1 0"
  next = player.read_after("un")
  expect next.level == 1 and next.moves == 0 and next.target.beads != "BRRRR"
  expect player.counts("1") == "1 1 1 0"
}

test "a hint is remembered through a restart and a visit to another level" {
  var player = Player.practicing(1, seed: 7)
  dealt = player.read_after("")
  expect player.read_after("hr+-") == dealt
  won = player.press(keys_at_par)
  expect won.contains("with 1 hint") and not won.contains("perfect")
  expect player.counts("1") == "1 1 0 0"
  next = player.read_after("n-")
  expect next.level == 1 and next.moves == 0 and next.target.beads != "BRRRR"
  expect player.counts("1") == "1 1 0 0"
}

test "a puzzle that's dealt again is a new one, and counts again" {
  var player = Player.practicing(1, seed: 360)
  first = player.read_after("nnn")
  expect player.read_after("h\rh\r").is_won()
  again = player.read_after("u{"n".repeat(15)}")
  expect again.world() == first.world() and again.yours.beads == first.yours.beads
  expect again.target != first.target and turns(first.target.beads).has(again.target.beads)
  expect player.press("2a\r1d\r").contains("A perfect win") and player.counts("1") == "2 2 1 0"
}

test "each level has its own row, and the last row adds them up" {
  var player = Player.practicing(1, seed: 7)
  _ = player.press("{keys_at_par}u+{"h\r".repeat(3)}n")
  expect player.counts("1") == "1 1 1 0" and player.counts("2") == "1 1 0 0"
  expect player.counts("{each(3..=10)}") == "0 0 0 0"
  expect player.counts("Total") == "2 2 1 0"
}

test "the help lists p, and both fit in the smallest window" {
  var player = Player.practicing(1, seed: 7)
  expect player.press("?").contains(each("p               your record", "Press any key."))
  expect player.press(" p").contains("Your record") and player.press("").contains("Press any key.")
}
