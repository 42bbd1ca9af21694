// Plays by the keys, from `--seed 7` and in the smallest window, to see what b does.
import ./levels { Level }
import ./model { turns }
import ./player { Player }
import ./screen { Keyboard, Screen }

// Level 1 deals GRRR, with the target BRRRR and par 2.
const necklaces_at_par = "GGRRRR BRRRR"
const necklaces_over_par = "RR GRRR GGRRRR BRRRR"

// Level 4 deals BRRRRG, with the target BRGRRR and par 4.
const late_mistake = "BBBRRRR BGRRRR BRRRR BRRGRR BRGRGRR BRGRRR"
const two_mistakes = "BBBRRRR BGRRRR BGRGRRR BGRRRR BRRRR BRRGRR BRRRR BRGRRR"

// Makes a swap that gives each of these necklaces in turn.
fn Player.play(edit self, necklaces: Str) -> Screen {
  var seen = @read_after("")
  for word in necklaces.words() {
    seen = @read_after(seen.keys_to_make(made => turns(word).has(made)))
  }

  seen
}

fn after_a_hint_and(necklaces: Str, level: Level) -> Player {
  var player = Player.practicing(level, seed: 7)
  _ = player.read_after("h")
  _ = player.play(necklaces)
  player
}

fn shows(seen: Screen, word: Str, moves: Size) -> Bool {
  turns(word).has(seen.yours.beads) and seen.moves == moves
}

test "if her first move was the mistake, b goes back to the start, with a free hint" {
  var player = after_a_hint_and(necklaces_over_par, level: 1)
  expect player.read_after("").key_line
    == "n next puzzle  b back to where you lost par  u undo  r restart  q quit"

  back = player.read_after("b")
  expect shows(back, "GRRR", moves: 0)
  expect back.advice == "Hint: use rule 2 here, with 2 moves to go. You can still make par."
  expect shows(player.read_after("\r"), "GGRRRR", moves: 1)
  expect player.play("BRRRR").panel[0].starts_with("Solved in 2 moves, with 1 hint.")
  expect player.counts("1") == "1 1 0 0"
}

test "b keeps her win and the moves before the mistake, which undo goes back through" {
  var player = after_a_hint_and(late_mistake, level: 4)
  back = player.read_after("b")
  expect shows(back, "BRRRR", moves: 3)
  expect back.advice.starts_with("Hint: use rule 1 here, with 1 move to go.")
  expect player.counts("4") == "1 0 0 0"
  expect player.read_after("b") == back
  expect shows(player.read_after("u"), "BGRRRR", moves: 2)
  expect shows(player.read_after("u"), "BBBRRRR", moves: 1)
  expect shows(player.read_after("u"), "BRRRRG", moves: 0)
}

test "b goes back to the first of two mistakes, on her own route, and h is free there" {
  var player = after_a_hint_and(two_mistakes, level: 4)
  expect shows(player.read_after("b"), "BGRGRRR", moves: 3)
  expect player.read_after("h\r").panel[0].starts_with("Solved in 4 moves, with 1 hint.")
}

test "after b, the puzzle waits at its level, and n drops it without asking" {
  var player = after_a_hint_and(late_mistake, level: 4)
  back = player.read_after("b+-")
  expect shows(back, "BRRRR", moves: 3)
  next = player.read_after("n")
  expect next.level == 4 and next.moves == 0 and next.world() != back.world()
  expect player.counts("4") == "1 0 0 0"
}

test "b goes by the win on the screen, and not by her best" {
  var player = Player.practicing(1, seed: 7)
  astray = player.play("RR")
  expect not astray.offers("b") and player.read_after("b") == astray

  _ = player.read_after("u")
  perfect = player.play(necklaces_at_par)
  expect perfect.panel[0].ends_with("A perfect win.")
  expect not perfect.offers("b") and player.read_after("b") == perfect

  _ = player.read_after("r")
  over_par = player.play(necklaces_over_par)
  expect player.read_after(each("pb", "?b")) == over_par
  expect shows(player.read_after("b"), "GRRR", moves: 0)
  expect player.counts("1") == "1 1 1 0"
}

test "a win at par after b shows no hints, but isn't perfect" {
  var player = Player.practicing(1, seed: 7)
  _ = player.play(necklaces_over_par)
  _ = player.read_after(each("b", "bh", "b\rr", "b+-h"))
  expect player.play(necklaces_at_par).panel[0]
    == "Solved in 2 moves. That's par: there's no shorter way!"
  expect player.counts("1") == "1 1 0 0"
}

test "the help lists b, and all of it fits" {
  var player = Player.practicing(1, seed: 7)
  help = player.press("?")
  expect help.contains("b               after a win, go back to where you lost par")
  expect help.lines()[0].contains("How to play") and help.lines()[18].contains("Press any key.")
}
