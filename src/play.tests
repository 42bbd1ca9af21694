// Plays dealt puzzles by the keys, and checks what can be read on the screen after each one.
import random { Rng }
import ./app { App }
import ./fixtures { beads, rules_of, world_of }
import ./levels { Level }
import ./model { turns }
import ./necklace { letters }
import ./player { Player }
import ./screen { Keyboard, Screen }
import ./search

fn random_player(level: Level, edit rng: Rng) -> Player {
  app = App.new(level, random.new(rng.next()))
  Player.new(app, random_window(edit rng))
}

// Small windows are the likeliest to crowd a ring, so they're the commonest.
fn random_window(edit rng: Rng) -> (Int, Int) {
  if rng.chance(0.7) { return (rng.between(74, 84), rng.between(20, 26)) }
  (rng.between(74, 160), rng.between(20, 52))
}

// A key is listed more than once to make it likelier, so that detours get long.
const detour_keys = "adws12345\t\t\t\t\r\r\r\r\r  hhhuur"

fn random_key(edit rng: Rng) -> Text { "{Char(detour_keys[rng.below(detour_keys.size)])}" }

fn expect_the_game(seen: Screen, app: App) {
  puzzle = app.game().puzzle
  expect seen.level == app.level
    and seen.moves == app.game().moves.size
    and seen.par == puzzle.par()
  expect seen.world() == world_of(puzzle.rules) and seen.chosen() == app.selected.rule
  expect seen.yours.beads == letters(app.game().beads) and seen.bead_count == app.game().beads.size
  expect seen.yours.arrow == if app.game().is_won() { none } else { app.selected.at }
  expect seen.target
    == screen.Ring { beads: letters(puzzle.target), arrow: none, bracketed: [], dots: [] }
}

// From here on, what's expected comes from the model and the rest of the screen, and not from the
// program's state.
fn expect_the_marks(seen: Screen) {
  expect seen.offers("b") == (seen.is_won() and seen.moves > seen.par)
  ticks = seen.rules.map(rule => rule.is_ticked)
  some(arrow) = seen.yours.arrow else {
    expect seen.is_won() and not ticks.has(true)
    expect seen.yours.dots.is_empty() and seen.yours.bracketed.is_empty()
    return
  }

  (world, words) = (seen.world(), turns(seen.yours.beads))
  for rule, tick in ticks {
    expect tick == (world.swapped(rule, seen.ahead()) is not none)
  }

  bracketed = world.matching_sides(seen.chosen(), seen.ahead()).map(sides => sides.0.size) else 1
  for at, word in words {
    fits = world.swapped(seen.chosen(), word) is not none
    expect seen.yours.dots.has(at) == (fits and at != arrow)
    expect seen.yours.bracketed.has(at) == ((at - arrow).floor_mod(words.size) < bracketed)
  }
}

fn expected_preview(seen: Screen) -> List<Text> {
  (from, to) = seen.world().matching_sides(seen.chosen(), seen.ahead())
    else return ["Rule {seen.chosen() + 1} doesn't match at this bead.", ""]

  made = seen.world().swapped(seen.chosen(), seen.ahead())
    else return ["No room: a necklace can't have more than {seen.max_beads} beads.", ""]

  rest = made[to.size..]
  cheer = if turns(seen.target.beads).has(made) { " That's the target!" } else { "" }
  ["Now [{from}]{rest}", "After [{to}]{rest}{cheer}"]
}

// This is for when there's no hint.
fn expected_advice(seen: Screen) -> Text {
  rule = seen.chosen() + 1
  if seen.after_row() is not none { return "Press Enter to make this swap." }
  if seen.yours.dots.is_empty() { return "Rule {rule} doesn't fit anywhere now. Try another." }
  "Press Tab to go to a place where rule {rule} fits."
}

test "the rules, rings, ticks, dots and preview are right, whatever is typed" (seed: u64) {
  set_time_limit(120s)
  var rng = random.new(seed)
  var player = random_player(rng.between(1, levels.last_level), edit rng)
  for _ in 0..60 {
    seen = player.read_after(random_key(edit rng))
    expect_the_game(seen, player.app)
    expect_the_marks(seen)
    if seen.is_won() { continue }
    expect seen.panel == expected_preview(seen)
    expect seen.advice == expected_advice(seen) or seen.advice.starts_with("Hint: ")
  }
}

fn expect_the_swap(before: Screen, after: Screen) {
  promised = before.after_row() else {
    expect after == before
    return
  }

  expect after.moves == before.moves + 1
  expect after.is_won() == before.panel[1].ends_with("That's the target!")

  // The arrow stays on the new beads, unless she has won.
  expect if after.is_won() {
    turns(after.yours.beads).has(promised)
  } else {
    after.ahead() == promised
  }
}

// Tab takes the arrow to the first dot that's clockwise from it, and leaves it if there's none.
fn expect_the_jump(before: Screen, after: Screen) {
  arrow = before.yours.arrow else return
  nearest = before.yours.dots.min_by(dot => (dot - arrow).floor_mod(before.bead_count))
  expect after.yours.arrow == (nearest else arrow) and after.chosen() == before.chosen()
}

// `past` has the screen before each move that hasn't been taken back.
fn expect_the_key(key: Str, before: Screen, after: Screen, edit past: List<Screen>) {
  expect after.world() == before.world() and after.target == before.target
  if key == "\t" { expect_the_jump(before, after) }
  match key {
    "\r" | " " => {
      expect_the_swap(before, after)
      if after.moves > before.moves { past.push(before) }
    }
    "u" | "r" => {
      if key == "r" { past.truncate(1) }
      earlier = past.pop() else before
      expect after.yours == earlier.yours and after.moves == earlier.moves
      expect after.panel == earlier.panel
    }
    else => expect after.yours.beads == before.yours.beads and after.moves == before.moves
  }
}

test "Enter gives the After row, u and r go back, and no other key changes the necklace" (
  seed: u64,
) {
  set_time_limit(120s)
  var rng = random.new(seed), past = List<Screen>()
  var player = random_player(rng.between(1, levels.last_level), edit rng)
  var before = player.read_after("")
  for _ in 0..60 {
    key = random_key(edit rng)
    after = player.read_after(key)
    expect_the_key(key, before, after, edit past)
    before = after
  }
}

// Returns the fewest moves from a necklace to the target that's shown, by the rules that are shown.
// It uses the proved search, since the model can take minutes on the last levels.
fn moves_left(seen: Screen, word: Str) -> Size {
  rules = rules_of(seen.world().rules, seen.max_beads)
  route = search.shortest_route(rules, beads(word), beads(seen.target.beads))
  route?.size else panic("what's shown can't be solved")
}

// What the player remembers of a puzzle.
type Notes {
  past: List<Screen> = [],
  rules_used: List<Size> = [],
  hints: Size = 0,
  has_hint: Bool = false,
}

fn Notes.add(edit self, key: Str, before: Screen, after: Screen) {
  if after.moves > before.moves { @rules_used.push(before.chosen() + 1) }
  @rules_used.truncate(after.moves)
  if after.moves != before.moves { @has_hint = false }
  if key == "h" and not before.is_won() and not @has_hint {
    @hints += 1
    @has_hint = true
  }
}

// The hint is for the rule and the bead that are selected, so its move is the one in the preview.
fn Notes.expect_the_hint(self, seen: Screen) {
  left = moves_left(seen, seen.yours.beads)
  expect @has_hint and seen.after_row().map(word => moves_left(seen, word)) == left - 1

  count = if left == 1 { "1 move" } else { "{left} moves" }
  outlook = if seen.moves + left <= seen.par {
    "You can still make par."
  } else {
    "To make par, undo instead."
  }

  expect seen.advice == "Hint: use rule {seen.chosen() + 1} here, with {count} to go. {outlook}"
}

fn Notes.expect_the_result(self, seen: Screen) {
  help = match @hints {
    0 => ""
    1 => ", with 1 hint"
    else => ", with {@hints} hints"
  }

  over = seen.moves - seen.par
  verdict = if over > 0 { "That's {over} over par." } else { "That's par: there's no shorter way!" }
  praise = if over == 0 and @hints == 0 { " A perfect win." } else { "" }
  expect over >= 0 and seen.panel[0] == "Solved in {seen.moves} moves{help}. {verdict}{praise}"

  // The smallest window has room for 70 characters of the list.
  list = "Your rules: {@rules_used.map(rule => "{rule}").join(" ")}"
  expect seen.panel[1] == list or (list.size > 70 and seen.panel[1].starts_with(list[..68]))
}

fn Player.press_and_check(edit self, key: Str, edit notes: Notes) -> Screen {
  before = @read_after("")
  seen = @read_after(key)
  expect_the_game(seen, @app)
  expect_the_marks(seen)
  expect_the_key(key, before, seen, edit notes.past)
  notes.add(key, before, seen)
  if seen.is_won() {
    notes.expect_the_result(seen)
  } else if key == "h" or seen.advice.starts_with("Hint") {
    notes.expect_the_hint(seen)
  }

  seen
}

test "after any detour, hints lead to a win, which opens the next level" (seed: u64) {
  set_time_limit(120s)
  var rng = random.new(seed), notes = Notes {}
  level = rng.between(1, levels.last_level)
  var player = random_player(level, edit rng)
  var seen = player.read_after("")
  expect seen.par == moves_left(seen, seen.yours.beads)

  for _ in 0..rng.below(40) {
    seen = player.press_and_check(random_key(edit rng), edit notes)
  }

  for _ in 0..moves_left(seen, seen.yours.beads) {
    _ = player.press_and_check("h", edit notes)
    seen = player.press_and_check("\r", edit notes)
  }

  expect seen.is_won()
  next = player.read_after("n")
  expect next.level == min(level + 1, 10) and next.moves == 0 and not next.is_won()
  expect seen.advice
    == if level < 10 {
      "Press n for level {next.level}."
    } else {
      "That was the last level. Press n for another like it."
    }
}

test "after any win, b goes back to the last screen from which she could make par" (seed: u64) {
  set_time_limit(120s)
  var rng = random.new(seed), notes = Notes {}
  var player = random_player(rng.between(1, levels.last_level), edit rng)
  var seen = player.read_after("")

  // She mostly follows the hints, so that her first mistake can come late.
  while not seen.is_won() {
    expect player.read_after("b") == seen
    keys = if rng.chance(0.7) { "h\r" } else { "s\t\r" }
    for key in keys.chars { seen = player.press_and_check("{key}", edit notes) }
  }

  back = player.read_after("b")
  screens = notes.past + [seen]
  lost = screens.find_where(was => was.moves + moves_left(was, was.yours.beads) > was.par) else {
    expect back == seen
    return
  }

  notes.has_hint = true
  notes.expect_the_hint(back)
  expect_the_marks(back)
  expect back.moves == lost - 1 and back.yours.beads == screens[lost - 1].yours.beads
  for earlier in reverse screens[..lost - 1] {
    expect player.read_after("u").yours == earlier.yours
  }
}

// It deals the levels that the model can search quickly.
test "a player who has only the screen can make par without hints" (seed: u64) {
  set_time_limit(120s)
  var rng = random.new(seed)
  var player = random_player(rng.between(1, 5), edit rng)
  var seen = player.read_after("")
  distances = seen.world().distances(seen.target.beads)
  for _ in 0..seen.par {
    keys = seen.keys_to_make(made => distances[made] < distances[seen.yours.beads])
    seen = player.read_after(keys)
  }

  expect seen.panel[0]
    == "Solved in {seen.par} moves. That's par: there's no shorter way! A perfect win."
}
