// Plays by the keys, from `--seed 7` and in the smallest window, to see what b does.
import random
import extra/term_ui as ui
import ./app { App }
import ./levels { Level }
import ./model { turns }
import ./screen { Screen }
import ./view

// Level 1 deals GRRR, with the target BRRRR and par 2.
const short_way = "GGRRRR BRRRR"
const long_way = "RR GRRR GGRRRR BRRRR"

// Level 4 deals BRRRRG, with the target BRGRRR and par 4.
const late_mistake = "BBBRRRR BGRRRR BRRRR BRRGRR BRGRGRR BRGRRR"
const two_mistakes = "BBBRRRR BGRRRR BGRGRRR BGRRRR BRRRR BRRGRR BRRRR BRGRRR"

type Player { app: App, session: ui.Session }

fn Player.new(level: Level) -> Player {
  Player { app: App.new(level, random.new(7)), session: ui.Session.new((74, 20)) }
}

fn Player.text_after(edit self, keys: Str) -> Text {
  @session.send_keys(keys)
  edit app = @app
  @session.render((edit provider) => with ui.View = edit provider { view.show(edit app) }).text()
}

fn Player.press(edit self, keys: Str) -> Screen { screen.read(@text_after(keys)) }

// Makes a swap that gives each of these necklaces in turn.
fn Player.play(edit self, necklaces: Str) -> Screen {
  var seen = @press("")
  for word in necklaces.words() { seen = @press(seen.keys_to_make(word)) }
  seen
}

fn Player.counts(edit self) -> Text {
  record = @text_after("p")
  _ = @press("p")
  screen.record_row(record, "{@app.level}")
}

fn after_a_hint_and(necklaces: Str, level: Level) -> Player {
  var player = Player.new(level)
  _ = player.press("h")
  _ = player.play(necklaces)
  player
}

fn shows(seen: Screen, word: Str, moves: Size) -> Bool {
  turns(word).has(seen.yours.beads) and seen.moves == moves
}

test "if her first move was the mistake, b goes back to the start, with a free hint" {
  var player = after_a_hint_and(long_way, level: 1)
  expect player.press("").key_line
    == "n next puzzle  b back to where you lost par  u undo  r restart  q quit"

  back = player.press("b")
  expect shows(back, "GRRR", moves: 0)
  expect back.advice == "Hint: use rule 2 here, with 2 moves to go. You can still make par."
  expect shows(player.press("\r"), "GGRRRR", moves: 1)
  expect player.play("BRRRR").panel[0].starts_with("Solved in 2 moves, with 1 hint.")
  expect player.counts() == "1 1 0 0"
}

test "b keeps her win and the moves before the mistake, which undo goes back through" {
  var player = after_a_hint_and(late_mistake, level: 4)
  back = player.press("b")
  expect shows(back, "BRRRR", moves: 3)
  expect back.advice.starts_with("Hint: use rule 1 here, with 1 move to go.")
  expect player.counts() == "1 0 0 0"
  expect player.press("b") == back
  expect shows(player.press("u"), "BGRRRR", moves: 2)
  expect shows(player.press("u"), "BBBRRRR", moves: 1)
  expect shows(player.press("u"), "BRRRRG", moves: 0)
}

test "b goes back to the first of two mistakes, on her own route, and h is free there" {
  var player = after_a_hint_and(two_mistakes, level: 4)
  expect shows(player.press("b"), "BGRGRRR", moves: 3)
  expect player.press("h\r").panel[0].starts_with("Solved in 4 moves, with 1 hint.")
}

test "after b, the puzzle waits at its level, and n drops it without asking" {
  var player = after_a_hint_and(late_mistake, level: 4)
  back = player.press("b+-")
  expect shows(back, "BRRRR", moves: 3)
  next = player.press("n")
  expect next.level == 4 and next.moves == 0 and next.world() != back.world()
  expect player.counts() == "1 0 0 0"
}

test "b goes by the win on the screen, and not by her best" {
  var player = Player.new(1)
  astray = player.play("RR")
  expect not astray.offers("b") and player.press("b") == astray

  _ = player.press("u")
  perfect = player.play(short_way)
  expect perfect.panel[0].ends_with("A perfect win.")
  expect not perfect.offers("b") and player.press("b") == perfect

  _ = player.press("r")
  over_par = player.play(long_way)
  expect player.press(each("pb", "?b")) == over_par
  expect shows(player.press("b"), "GRRR", moves: 0)
  expect player.counts() == "1 1 1 0"
}

test "b only closes the question about giving up" {
  var player = Player.new(1)
  astray = player.play("RR")
  expect player.text_after("n").contains("Give up this puzzle?")
  expect player.press("b") == astray
}

test "a win at par after b shows no hints, but isn't perfect" {
  var player = Player.new(1)
  _ = player.play(long_way)
  _ = player.press(each("b", "bh", "b\rr", "b+-h"))
  expect player.play(short_way).panel[0] == "Solved in 2 moves. That's par: there's no shorter way!"
  expect player.counts() == "1 1 0 0"
}

test "the help lists b, and all of it fits" {
  var player = Player.new(1)
  help = player.text_after("?")
  expect help.contains("b               after a win, go back to where you lost par")
  expect help.lines()[0].contains("How to play") and help.lines()[18].contains("Press any key.")
}
