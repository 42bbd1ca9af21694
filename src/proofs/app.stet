// The terms that app.stet's claims use. None of this runs.
part of app

// She asks for another puzzle or level. She may get one that was waiting, or stay where she is.
spec fn asks_for_another(action: Action) -> Bool { action is :next_puzzle | :harder | :easier }

// `b` comes just after `a`, in a loop of this size.
spec fn follows(a: Int, b: Int, size: Int) -> Bool { b == a + 1 or (b == 0 and a == size - 1) }

// What a step of the cursor, or a choice of rule, leaves selected.
spec fn is_steered(action: Action, before: App, now: Move) -> Bool {
  was = before.selected
  bead_count = before.game().beads.size
  rule_count = before.game().puzzle.rules.list.size
  match action {
    :clockwise => now.rule == was.rule and follows(was.at, now.at, bead_count)
    :counterclockwise => now.rule == was.rule and follows(now.at, was.at, bead_count)
    :next_rule => now.at == was.at and follows(was.rule, now.rule, rule_count)
    :previous_rule => now.at == was.at and follows(now.rule, was.rule, rule_count)
    :pick_rule(rule) => now == if rule < rule_count { Move { rule, at: was.at } } else { was }
    else => true
  }
}

// She has had a hint in this puzzle, whether or not it was counted.
spec fn App.was_helped(self) -> Bool { @attempt.hints_used > 0 or @attempt.had_free_hint }

spec fn App.is_won_over_par(self) -> Bool {
  @game().is_won() and @game().moves.size > @game().puzzle.solution.size
}

// The puzzle is one for this level, and nothing has been played or asked for.
spec fn App.is_fresh(self) -> Bool {
  levels.suits(@level, @game().puzzle)
    and @game().moves.is_empty()
    and @attempt.hint is none
    and not @was_helped()
    and @attempt.best == :untouched
}

spec fn one_if(is_so: Bool) -> Int {
  if is_so { 1 } else { 0 }
}

// What `counts` has to return, in numbers that can't overflow.
spec data Score { solved: Int, at_par: Int, perfect: Int, given_up: Int }

spec fn App.score(self, level: Level) -> Score {
  over = @finished_at(level)
  best = @attempt_at(level)?.best else :untouched
  Score {
    solved: over.solved + one_if(best is :over_par | :at_par | :perfect),
    at_par: over.at_par + one_if(best is :at_par | :perfect),
    perfect: over.perfect + one_if(best is :perfect),
    given_up: over.given_up,
  }
}

// Her puzzle is set aside unless it's won, and the other levels keep theirs. The level that she
// has come to deals one only if it had none.
spec fn App.has_come_from(self, before: App) -> Bool {
  (before.attempt_at(@level) is not none or @is_fresh()) and every level: Level {
    if level == before.level and before.game().is_won() {
      @attempt_at(level) is none
    } else {
      @attempt_at(level) == before.attempt_at(level)
        or (level == @level and before.attempt_at(level) is none)
    }
  }
}

// The win on the screen adds one to each count that it earns and that the puzzle hadn't earned yet.
spec fn App.has_scored(self, earlier_best: Standing, was: Score, now: Score) -> Bool {
  is_at_par = @game().moves.size == @game().puzzle.solution.size
  is_perfect = is_at_par and not @was_helped()
  now.solved == was.solved + one_if(earlier_best is :untouched | :begun)
    and now.at_par == was.at_par + one_if(is_at_par and earlier_best is not :at_par | :perfect)
    and now.perfect == was.perfect + one_if(is_perfect and earlier_best is not :perfect)
    and now.given_up == was.given_up
}
