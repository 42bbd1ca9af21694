import random
import ./app { Action }

fn played(actions: [Action]) -> App {
  var app = App.new(1, random.new(7))
  for action in actions { app.act(action) }
  app
}

fn expect_it_to_come_back(app: App) {
  back = restore(Save.of(app).text(), random.new(0))
  expect back.level == app.level
  for level in 1..=levels.last_level {
    expect back.attempt_at(level) == app.attempt_at(level)
      and back.counts(level) == app.counts(level)
  }
}

// An action is listed more than once to make it likelier, so that puzzles get won and left.
const likely_actions: List<List<Action>> = [
  [:hint, :apply],
  [:hint, :apply],
  [:hint, :apply],
  [:next_fit, :apply],
  [:next_rule, :next_fit, :apply],
  [:hint],
  [:undo],
  [:restart],
  [:rewind],
  [:next_puzzle],
  [:harder],
  [:easier],
]

test "whatever is played, the save opens, with the same puzzles and the same record" (seed: u64) {
  set_time_limit(120s)
  var rng = random.new(seed)
  var app = App.new(rng.between(1, 3), random.new(rng.next()))
  for _ in 0..30 {
    for action in likely_actions[rng.below(likely_actions.size)] { app.act(action) }
    if app.dialog is some(:give_up) {
      if rng.chance(0.5) { app.give_up() } else { app.close_dialog() }
    }

    expect_it_to_come_back(app)
  }
}

test "a save with a puzzle and a hint at every level comes back" {
  set_time_limit(120s)
  var app = played([:hint, :apply, :hint])
  for _ in 2..=levels.last_level {
    for action in [Action.harder, :hint, :apply, :hint] { app.act(action) }
  }

  expect_it_to_come_back(app)
}

// Saves that players already have look like this. Level 1 is won, in 2 moves with 1 hint.
const idle = `,{"solved":0,"at_par":0,"perfect":0,"given_up":0}`

const sample = `{"level":1,"levels":[{"solved":3,"at_par":2,"perfect":1,"given_up":4,"puzzle":{`
  + `"rules":[["GG","B"],["GRR","R"]],"max_beads":6,"start":"GRRR","target":"BRRRR","par":2,`
  + `"moves":[{"rule":1,"at":1},{"rule":0,"at":0}],"hints_used":1,"has_hint":false,`
  + `"best":"at_par"}}{}]}`.replace("\{}", idle.repeat(9))

test "the sample opens, and is written back as it was, with no free hint" {
  app = restore(sample, random.new(0))
  expect app.game().is_won() and app.attempt.hints_used == 1
  expect app.counts(1) == Counts { solved: 4, at_par: 3, perfect: 1, given_up: 4 }
  expect Save.of(app).text()
    == sample.replace(`"at_par"}`, `"at_par","had_free_hint":false}`) + "\n"
}

test "the save opens after each step, when her only hints are free ones" {
  detour: List<Action> = [:pick_rule(1), :apply, :apply]
  actions_at_par: List<Action> = [:apply, :pick_rule(0), :next_fit, :apply]
  actions_over_par = detour + actions_at_par
  var app = played([:clockwise])
  for action in actions_over_par
      + [:rewind]
      + actions_at_par
      + [:restart]
      + actions_over_par
      + [:rewind] {
    app.act(action)
    expect_it_to_come_back(app)
  }

  expect app.attempt.best == :at_par and app.attempt.hints_used == 0
  expect app.attempt.hint is not none
}

fn why_refused(contents: [u8]) -> Text {
  _ = restore(contents, random.new(0)) catch e { return e.reason }
  "it opened"
}

// Says why the sample is refused, once each of these texts in it has been replaced.
fn why_refused_with(edits: [(Str, Str)]) -> Text {
  var text: Text = sample
  for (from, to) in edits {
    (before, some(after)) = text.cut_text(from) else panic("the sample has no {from}")
    text = "{before}{to}{after}"
  }

  why_refused(text)
}

test "a save that's cut short anywhere is refused" {
  for size in 0..sample.size { expect why_refused(sample[..size]) != "it opened" }
}

test "a save of another shape is refused" {
  change = each(
    (`"level":1`, `"level":0`),
    (`"level":1`, `"level":11`),
    (`"level":1`, `"level":1,"streak":2`),
    (`"solved":3,`, ""),
    (`"solved":3`, `"solved":-3`),
    (`"best":"at_par"`, `"best":"superb"`),
    (idle, ""),
    (`]}`, `]}]}`),
  )

  expect why_refused_with([change]) != "it opened"
}

test "a false par is refused" {
  expect why_refused_with([(`"par":2`, each(`"par":1`, `"par":3`))]) == "level 1 has a false par"
}

test "a puzzle that's unfit for its level is refused" {
  change = each(
    (`"max_beads":6`, `"max_beads":1000`),
    (`"GRRR"`, `""`),
    (`"GRRR"`, `"GRRX"`),
    (`"BRRRR"`, `"GGRRRR"`),
    (`"BRRRR"`, `"BRRRRRRR"`),
    (`["GG","B"]`, `["GG","G"]`),
    (`["GG","B"],`, ""),
  )

  expect why_refused_with([change]) == "level 1 has a puzzle that it could never deal"
}

test "an illegal move is refused, and so is a move after a win" {
  last = `{"rule":0,"at":0}`
  moves = each(`{"rule":0,"at":3}`, `{"rule":2,"at":0}`, `{"rule":0,"at":99}`, "{last},{last}")
  expect why_refused_with([(last, moves)]) == "level 1 has an illegal move"
}

test "hints and a best result that don't go with the moves are refused" {
  undone = (`,{"rule":0,"at":0}`, "")
  no_hints = (`"hints_used":1`, `"hints_used":0`)
  hinted = (`"has_hint":false`, `"has_hint":true`)
  cases: List<List<(Str, Str)>> = [
    [(`"best":"at_par"`, `"best":"over_par"`)],
    [no_hints],
    [hinted, (`"hints_used":1`, `"hints_used":5`)],
    [undone, no_hints],
    [undone, hinted],
    [undone, hinted, no_hints, (`"best":"at_par"`, `"best":"begun"`)],
    [undone, no_hints, (`"best":"at_par"`, `"best":"untouched"`)],
  ]

  for edits in cases {
    expect why_refused_with(edits).contains("hints or a best result")
  }

  expect why_refused_with([undone]) == "it opened"
}

test "a free hint is refused before any win, or where par is out of reach" {
  undone = (`,{"rule":0,"at":0}`, "")
  astray = (`{"rule":0,"at":0}`, `{"rule":1,"at":1}`)
  no_hints = (`"hints_used":1`, `"hints_used":0`)
  free = (`"has_hint":false`, `"has_hint":true,"had_free_hint":true`)
  never_won = (`"best":"at_par"`, `"best":"begun"`)
  expect why_refused_with([undone, free, no_hints]) == "it opened"
  expect why_refused_with([astray, free]) == "it opened"
  expect why_refused_with([undone, free, never_won]).contains("hints or a best result")
  expect why_refused_with([astray, free, no_hints]).contains("hints or a best result")
}

test "counts that play couldn't have produced are refused" {
  change = each(
    (`"perfect":1`, `"perfect":3`),
    (`"solved":3`, `"solved":1`),
    (`"solved":3`, `"solved":72057594037927936`),
    (`"given_up":4`, `"given_up":72057594037927936`),
    (`"hints_used":1`, `"hints_used":72057594037927936`),
  )

  expect why_refused_with([change]) == "level 1 has counts that play couldn't have produced"
}

test "a level can't be without a puzzle that it should have, or keep one that's finished" {
  expect why_refused_with([(`"given_up":0`, `"given_up":1`)]) == "level 2 has lost its puzzle"
  expect why_refused_with([(`"level":1`, `"level":2`)]).contains("level 1 has a won puzzle")
  expect why_refused_with([(`"level":1`, `"level":2`), (`,{"rule":0,"at":0}`, "")])
    == "level 2 has lost its puzzle"
}
