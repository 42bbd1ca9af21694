import ./fixtures { app_with, beads, puzzle_of, sample_puzzle }
import ./model

fn after(actions: [Action], level: Level = 1) -> App {
  var app = app_with(sample_puzzle(), level)
  for action in actions { app.act(action) }
  app
}

const win: List<Action> = [:hint, :apply, :hint, :apply]

test "the cursor goes round the loop in both directions" {
  expect after([:clockwise]).selected.at == 1 and after([:counterclockwise]).selected.at == 3
  expect after([:counterclockwise, :clockwise]).selected.at == 0
}

test "a rule is picked by number or by stepping, and a missing one is ignored" {
  expect after([:pick_rule(1)]).selected.rule == 1 and after([:pick_rule(2)]).selected.rule == 0
  expect after([:previous_rule]).selected.rule == 1
  expect after([:next_rule]).selected.rule == 1
    and after([:next_rule, :next_rule]).selected.rule == 0
}

test "the cursor jumps to each place that the rule fits, and stays if there's none" {
  expect after([:next_fit]).selected.at == 1 and after([:next_fit, :next_fit]).selected.at == 3
  expect after([:next_fit, :next_fit, :next_fit]).selected.at == 1
  expect after([:clockwise, :next_rule, :next_fit]).selected.at == 1
}

test "the cursor stays on the new beads, and undo puts it back" {
  app = after([:counterclockwise, :apply])
  expect app.game().beads == beads("GPG") and app.selected.at == 2
  expect after([:counterclockwise, :apply, :next_rule, :undo]).selected == Move { rule: 0, at: 3 }
}

test "a hint selects its move, counts once, and goes when the necklace changes" {
  app = after([:hint, :clockwise, :hint])
  expect app.selected == Move { rule: 0, at: 3 }
    and app.attempt.hints_used == 1
    and app.attempt.hint is not none
  expect after([:hint, :apply]).attempt.hint is none
    and after([:hint, :apply, :hint, :undo]).attempt.hint is none
}

// A search for each of these would run far past the test's time limit.
test "holding the hint key doesn't freeze the game" {
  var app = App.new(10, random.new(3))
  app.act(:hint)
  first = copy app.attempt.hint
  for _ in 0..20_000 { app.act(:hint) }
  expect app.attempt.hint == first and app.selected == first?.move and app.attempt.hints_used == 1
}

test "undo and restart don't clear the count of hints" {
  back = each(Action.undo, :restart)
  expect after([:hint, :apply, back]).attempt.hints_used == 1
  expect after([:hint, :apply, back, :hint]).attempt.hints_used == 2
  expect after([:hint, back, :hint]).attempt.hints_used == 1  // The necklace hasn't changed.
}

test "a win can be undone or restarted, but not played on" {
  expect after(win).game().is_won()
    and after(win + [:apply, :hint, :clockwise]).game().moves.size == 2
  expect after(win + [:undo]).game().moves.size == 1
  expect after(win + [:restart]).game() == after([]).game()
}

test "the next puzzle is a level up only after a win" {
  expect after(win + [:next_puzzle]).level == 2
    and after(win + [:next_puzzle]).attempt.hints_used == 0
  expect after([:next_puzzle]).level == 1 and after([:next_puzzle]).game() != after([]).game()
  expect after([:next_puzzle, :next_puzzle]).game() != after([:next_puzzle]).game()
  expect after(win + [:next_puzzle], level: 10).level == 10
}

test "a win that's over par opens the next level too" {
  won: List<Action> = [:clockwise, :apply, :apply] + win
  expect after(won).game().is_won() and after(won).game().moves.size == 4
  expect after(won + [:next_puzzle]).level == 2
  expect after(won + [each(Action.undo, :restart), :next_puzzle]).level == 1
}

const win_over_par: List<Action> = [:clockwise, :apply, :apply] + win

test "a rewind selects a hint that isn't counted, though later ones are" {
  back = win_over_par + [:rewind]
  expect after(back).game() == after([]).game() and after(back).selected == Move { rule: 0, at: 3 }
  expect after(back).attempt.hint == after([:hint]).attempt.hint
  expect after(back).attempt.hints_used == 2
  expect after(back + [:clockwise, :harder, :easier, :hint]).attempt.hints_used == 2
  expect after(back + [:apply, :hint]).attempt.hints_used == 3
  expect after(back + [:apply, :undo, :hint]).attempt.hints_used == 3
}

test "a rewind does nothing without a win over par on the screen" {
  cases: List<List<Action>> = [[], [:clockwise, :apply], win, win_over_par + [:undo]]
  for actions in cases {
    (before, now) = (after(actions), after(actions + [:rewind]))
    expect now.attempt == before.attempt and now.selected == before.selected
  }
}

test "a win after a rewind spins again" {
  var app = after(win_over_par)
  while app.is_spinning() { app.advance_spin() }
  app.act(:rewind)
  for action in win { app.act(action) }
  expect app.is_spinning()
}

test "the level can be changed by hand, as far as the first and the last" {
  expect after([:harder]).level == 2 and after([:harder, :easier]).level == 1
  expect after([:easier]).game() == after([]).game()
  expect after([:harder], level: 10).game() == after([]).game()
}

test "a puzzle that's set aside comes back with its moves and its hint" {
  played: List<Action> = [:hint, :apply, :hint]
  back = played + [:harder, :hint, :apply, :easier]
  expect after(back).attempt == after(played).attempt
  expect after(back + [:hint]).attempt.hints_used == 2
  expect after(back + [:undo]).game() == after([]).game()
  expect after(back + [:harder]).game().moves.size == 1
}

test "leaving a win finishes its puzzle, unless the win was undone" {
  expect after(win + [:undo, :harder, :easier]).attempt == after(win + [:undo]).attempt
  back = after(win + [each(Action.harder, :next_puzzle), :easier])
  expect back.level == 1 and back.game().puzzle != after([]).game().puzzle
  expect back.game().moves.is_empty() and back.attempt.hints_used == 0
}

test "a win stays on the screen if there's no level to go to" {
  expect after(win + [:easier]).game().is_won() and after(win + [:harder], 10).game().is_won()
}

test "the next puzzle after a win is the one that's waiting" {
  aside: List<Action> = [:harder, :hint, :apply]
  expect after(aside + [:easier] + win + [:next_puzzle]).attempt == after(aside).attempt
}

test "the seed decides the later puzzles too" {
  action = each(Action.next_puzzle, :harder, :easier)
  games = [7, 7, 8].map(seed => {
    var app = App.new(3, random.new(seed))
    app.act(action)
    copy app.game()
  })

  expect games[0] == games[1] and games[0] != games[2]
}

test "the selection is always a real bead and rule" (seed: u64, actions: List<Action>) {
  var app = App.new(1, random.new(seed))
  for action in actions {
    app.act(action)
    expect app.selected.at < app.game().beads.size and app.selected.rule < app.rule_count()
  }
}

// Returns how far this necklace has spun, once it has stopped on the target.
fn final_spin(word: Str, target: Str) -> F64 {
  var app = app_with(puzzle_of("RB=G", 10, word, target))
  while app.is_spinning() { app.advance_spin() }
  app.spin()
}

test "a target that repeats is reached by the nearer of its two copies" {
  expect final_spin("BRGBRG", "RGBRGB") == -1.0
}

test "a win spins onto the target, and no shorter spin would do" (seed: u64) {
  var rng = random.new(seed)
  repeats = rng.between(1, 3)
  target = model.random_word(edit rng, 10 / repeats).repeat(repeats)
  words = model.turns(target)
  for word in words {
    exact = final_spin(word, target)
    spin = exact.to_int() else panic("a spin is finite")
    expect F64(spin) == exact and words[spin.floor_mod(words.size)] == word
    for less in 1 - spin.abs()..spin.abs() { expect words[less.floor_mod(words.size)] != word }
  }
}
