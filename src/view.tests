// What the screen shows. Most of these play fixtures.sample_puzzle.
import random
import extra/tui { Color }
import ./fixtures { app_with, puzzle_of, sample_puzzle }
import ./player { Player, screen_after, smallest_window }
import ./screen { Keyboard }

const left = "\x1b[D"
const right = "\x1b[C"
const up = "\x1b[A"
const down = "\x1b[B"

test "the screen shows the score, the limit and the rules" {
  expect screen_after("").contains(each("Level 1", "Moves 0", "Par 2", "Yours: 4/5 beads"))
  expect screen_after("").contains("▸1 ▐R▌▐B▌    ↔ ▐G▌")
}

test "a tick marks the rule that fits at the cursor" {
  expect not screen_after("").contains("✓")
  expect screen_after("{left}{down}").contains(" 1 ▐R▌▐B▌    ↔ ▐G▌    ✓")
}

test "the preview shows a swap across the clasp, and costs no move" {
  screen = screen_after(left)
  expect screen.contains("Now   [▐R▌▐B▌]▐G▌▐P▌") and screen.contains("After [▐G▌   ]▐G▌▐P▌")
  expect screen.contains("Moves 0") and not screen.contains("That's the target")
  expect screen_after("{left}\r2").contains("After [▐Y▌   ]▐P▌  That's the target!")
}

test "the screen says why a move can't be played, and Enter does nothing" {
  expect screen_after("\r").contains(each("Rule 1 doesn't match", "Press Tab", "Moves 0"))
  expect screen_after("2").contains("Rule 2 doesn't fit anywhere")
  expect screen_after("{right}\r", app_with(sample_puzzle(max_beads: 4)))
    .contains(each("more than 4 beads", "Moves 0"))
}

test "the puzzle can be won with the arrows, the letters or Tab" {
  keys = each("{left}\r{down}\r", "{left}\r{up}\r", "a s ", "ddd w ", "\t\t\r2\r")
  expect screen_after(keys).contains("Solved in 2 moves. That's par")
}

test "a detour counts, unless it's undone" {
  expect screen_after("d\r\rdd\r2\r").contains("Solved in 4 moves. That's 2 over par.")
  expect screen_after("d\r{each("u", "\x7f", "r")}dd\r2\r").contains("Solved in 2 moves")
}

test "a win is called perfect only if it's at par, with no hint before it" {
  expect screen_after("{each("", "d\rua", "+-")}a\r2\r").contains("A perfect win.")
  spoiled = screen_after(each("h\r2\r", "hr+-a\r2\r", "d\r\rdd\r2\r", "a\r2\ruh\r"))
  expect spoiled.contains("Solved") and not spoiled.contains("perfect")
}

test "the longest perfect result fits in the smallest window" {
  var player = Player.practicing(10, seed: 0)
  edit app = player.app
  for move in copy app.game().puzzle.solution {
    app.act(:pick_rule(move.rule))
    while app.selected.at != move.at { app.act(:clockwise) }
    app.act(:apply)
  }

  expect player.press("").contains("no shorter way! A perfect win.")
}

test "a win that's just one move over par isn't called par" {
  puzzle = puzzle_of("R=G G=B R=B B=Y", 2, "RP", "YP")
  screen = screen_after("1\r2\r4\r", app_with(puzzle))
  expect screen.contains("Solved in 3 moves. That's 1 over par.")
}

test "a hint says how far there is to go, and whether par is still in reach" {
  expect screen_after("h").contains("use rule 1 here, with 2 moves to go. You can still make par.")
  expect screen_after("d\rh").contains("with 3 moves to go. To make par, undo instead.")
  expect not screen_after("hd").contains("Hint:")
  expect screen_after("h\rh\r").contains("Solved in 2 moves, with 2 hints.")
}

test "n, + and - change the level" {
  expect screen_after(each("h\rh\rn", "+", "=", "++-")).contains("Level 2")
}

test "the necklace marks the beads to be swapped, and where else the rule fits" {
  screen = screen_after(left)
  expect screen.contains("█[R]█") and screen.contains("█[B]█") and screen.count("•") == 1
}

test "a letter has the same color wherever it's drawn, and no other letter has that color" {
  var player = Player.new(app_with(puzzle_of("RB=G GY=P", 6, "RBYGP", "PGP")))
  var painted = Set<(Text, Color)>()
  frame = player.frame()
  for row in frame.runs() {
    for run in row {
      if run.style.background is :usual { continue }
      painted.add((run.text.trim_chars(ascii_set("[]")), run.style.color))
    }
  }

  expect painted.map(((letter, _)) => letter).sorted() == ["B", "G", "P", "R", "Y"]
  expect Set.of(painted.map(((_, color)) => color)).size == 5
}

test "a window that's too small says so, and the game is still there when it grows" {
  var player = Player.new(app_with(sample_puzzle()), each((73, 24), (80, 19)))
  expect player.press("").contains("at least 74 by 20")
  player.session.resize(smallest_window)
  expect player.press("").contains("Par 2")
}

test "the longest title fits in the smallest window" {
  puzzle = puzzle_of("RB=G", 10, "RBYYYYYYYY", "GYYYYYYYY")
  var player = Player.new(app_with(puzzle, level: 10), smallest_window)
  expect player.press("").contains("Yours: 10/10 beads")
}

test "nothing is cut off in the smallest window, whatever is typed" (seed: u64, choices: List<u8>) {
  keys = ["a", "d", "w", "s", "5", "\t", "\r", "h", "h\r", "u", "r", "b", "n", "+", "-", "?", "p"]
  var player = Player.practicing(1 + Int(seed % 10), seed)
  for choice in choices.first_items(30) {
    expect not player.press(keys[choice % keys.size]).contains("…")
  }
}

test "a failed save is shown in the smallest window, whichever dialog is open" {
  var player = Player.new(app_with(sample_puzzle()), smallest_window)
  expect not player.press(each("", "?", "p", "hn", "h\rh\r")).contains("Not saved")
  player.is_unsaved = true
  expect player.press("").contains("Not saved")
}

// Returns the letters in each row of the panel that begins at this column.
fn ring_letters(screen: Str, column: Size) -> List<List<Char>> {
  screen.lines()[2..17].map(row => row.char_list()[column..column + 27].filter(c => c is 'A'..='Z'))
}

test "after a win, the necklace spins until it lines up with the target" {
  puzzle = puzzle_of("RB=G", 5, "RBYPP", each("YPPG", "PPGY", "PGYP"))
  var player = Player.new(app_with(puzzle))

  // It's won again after an undo.
  for keys in ["\r", "u\r"] {
    var screen = player.press(keys)
    expect ring_letters(screen, 0) != ring_letters(screen, 27)
    for _ in 0..25 {
      player.session.advance(40ms)
      screen = player.press("")
    }

    expect ring_letters(screen, 0) == ring_letters(screen, 27)
      and player.session.next_timeout() is none
  }
}

test "a win lists the rules that were used, and says what comes next" {
  expect screen_after("h\rh\r").contains(each("Your rules: 1 2", "Press n for level 2."))
  expect screen_after("h\r".repeat(10), App.new(10, random.new(0))).contains("the last level")
}
