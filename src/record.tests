// Plays by the keys, from `--level 1 --seed 7`, and reads the record from the smallest window.
import random
import extra/term_ui as ui
import ./app { App }
import ./screen
import ./view

// It deals GRRR, with the rules GG ↔ B and GRR ↔ R, and the target BRRRR.
const detour = "2d\r\r"
const short_way = "2d\r1a\r"

fn screen_after(keys: Str) -> Text {
  var app = App.new(1, random.new(7)), session = ui.Session.new((74, 20))
  session.send_keys(keys)
  session.render((edit provider) => with ui.View = edit provider { view.show(edit app) }).text()
}

fn counts_after(keys: Str, row: Str = "1") -> Text {
  screen.record_row(screen_after("{keys}p"), row)
}

test "a puzzle counts once, by its best win, from the moment of that win" {
  var keys = "{detour}a{short_way}"
  expect screen_after(keys).contains("Solved in 4") and counts_after(keys) == "1 0 0 0"
  keys.add("ra{short_way}")
  expect screen_after(keys).contains("perfect") and counts_after(keys) == "1 1 1 0"
  keys.add("uh\r")
  expect screen_after(keys).contains("with 1 hint") and counts_after(keys) == "1 1 1 0"
  keys.add("un")
  next = screen.read(screen_after(keys))
  expect next.level == 1 and next.moves == 0 and next.target.beads != "BRRRR"
  expect counts_after(keys) == "1 1 1 0"
}

test "a hint is remembered through a restart and a visit to another level" {
  expect screen.read(screen_after("hr+-")) == screen.read(screen_after(""))
  won = "hr+-{short_way}"
  expect screen_after(won).contains("with 1 hint") and not screen_after(won).contains("perfect")
  expect counts_after(won) == "1 1 0 0" and counts_after("{won}n-") == "1 1 0 0"
  next = screen.read(screen_after("{won}n-"))
  expect next.level == 1 and next.moves == 0 and next.target.beads != "BRRRR"
}

test "n asks before a puzzle that she has begun is given up" {
  var keys = "{each("2d\ru", "2d\rr", "h", "2d\ru+-")}n"
  expect screen_after(keys).contains("Give up this puzzle?")
  keys.add("+")
  kept = screen.read(screen_after(keys))
  expect kept.level == 1 and kept.target.beads == "BRRRR" and counts_after(keys) == "0 0 0 0"
  keys.add("ny")
  second = screen.read(screen_after(keys))
  expect second.level == 1 and second.target != kept.target and counts_after(keys) == "0 0 0 1"
  keys.add("n")
  expect screen.read(screen_after(keys)).world() != second.world()
  expect counts_after(keys) == "0 0 0 1" and counts_after(keys, "Total") == "0 0 0 1"
}

test "holding n after a win keeps the next level's puzzle, and y gives it up" {
  var keys = "+h\r-h\rh\r{"n".repeat(11)}"
  held = screen_after(keys)
  expect counts_after(keys, "2") == "0 0 0 0" and not held.contains("Give up")
  kept = screen.read(held)
  expect kept.level == 2
    and kept.moves == 1
    and kept.target == screen.read(screen_after("+")).target
  keys.add("y")
  expect screen_after(keys) == held
  keys.add("n")
  expect screen_after(keys).contains("Press y to give it up for a new one.")
  keys.add("y")
  dealt = screen.read(screen_after(keys))
  expect dealt.level == 2 and dealt.moves == 0 and dealt.world() != kept.world()
  expect counts_after(keys, "2") == "0 0 0 1"
}

test "n doesn't ask after a swap that couldn't be played, or about a puzzle that she has won" {
  keys = each("1\r\tw", "{short_way}u", "{short_way}rh+-")
  expect screen.read(screen_after("{keys}n")).target.beads != "BRRRR"
  expect counts_after("{keys}n") == counts_after(keys)
}

test "each level has its own row, and the last row adds them up" {
  keys = "{short_way}u+{"h\r".repeat(3)}n"
  expect counts_after(keys, "1") == "1 1 1 0" and counts_after(keys, "2") == "1 1 0 0"
  expect counts_after(keys, "{each(3..=10)}") == "0 0 0 0"
  expect counts_after(keys, "Total") == "2 2 1 0"
}

test "the help lists p, and both fit in the smallest window" {
  expect screen_after("?").contains(each("p               your record", "Press any key."))
  expect screen_after("p").contains("Press any key.")
}
