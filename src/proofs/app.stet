// What app.stet's claims mean. None of this runs. After the terms that they share, it has a section
// for each of `App.act`'s claims, in their order.
part of app

// She asks for another puzzle or level. She may get one that was waiting, or stay where she is.
spec fn asks_for_another(action: Action) -> Bool { action is :next_puzzle | :harder | :easier }

// She asks to go back, and has a win over par to go back from.
spec fn rewinds(action: Action, before: App) -> Bool {
  game = before.game()
  action is :rewind and game.is_won() and game.moves.size > game.puzzle.solution.size
}

// She has had a hint in this puzzle, whether or not it was counted.
spec fn App.was_helped(self) -> Bool { @attempt.hints_used > 0 or @attempt.had_free_hint }

spec fn one_if(is_so: Bool) -> Int {
  if is_so { 1 } else { 0 }
}

// ---- The game

spec fn is_game_right(action: Action, before: App, after: App) -> Bool {
  (was, now) = (before.game(), after.game())
  match action {
    // She gets the necklace that was previewed, unless it can't be played or she has won.
    :apply => if not was.is_won() and was.preview(before.selected) is some(previewed) {
      now.beads == previewed and now.moves == was.moves + [before.selected]
    } else {
      identical(after, before)
    }
    :undo => now == was.undone()
    :restart => now.puzzle == was.puzzle and now.beads == now.puzzle.start and now.moves.is_empty()
    :rewind if rewinds(action, before) => now.is_rewound_from(was)
    :rewind => identical(after, before)

    // Nothing else touches the game.
    else => asks_for_another(action) or now == was
  }
}

// ---- The selection

// Until she has won, she can select any move: the cursor steps through every bead, and each rule
// can be picked. The help and the record open at any time.
spec fn is_selection_right(action: Action, before: App, after: App) -> Bool {
  (was, now) = (before.selected, after.selected)
  bead_count = before.game().beads.size
  rule_count = before.game().puzzle.rules.list.size
  match action {
    :help => after.dialog == :help and now == was
    :record => after.dialog == :record and now == was
    _ if before.game().is_won() => true
    :clockwise => now.rule == was.rule and follows(was.at, now.at, bead_count)
    :counterclockwise => now.rule == was.rule and follows(now.at, was.at, bead_count)
    :next_rule => now.at == was.at and follows(was.rule, now.rule, rule_count)
    :previous_rule => now.at == was.at and follows(now.rule, was.rule, rule_count)
    :pick_rule(rule) => now == if rule < rule_count { Move { rule, at: was.at } } else { was }
    else => true
  }
}

// `b` comes just after `a`, in a loop of this size.
spec fn follows(a: Int, b: Int, size: Int) -> Bool { b == a + 1 or (b == 0 and a == size - 1) }

// ---- Hints

spec fn are_hints_right(action: Action, before: App, after: App) -> Bool {
  asks_for_another(action)
    or (is_hint_right(action, before, after) and are_hints_counted(action, before, after))
}

spec fn is_hint_right(action: Action, before: App, after: App) -> Bool {
  (was, now) = (before.game(), after.game())
  match action {
    :hint => was.is_won() or (after.attempt.hint is some(hint) and after.selected == hint.move)

    // Going back selects a hint that still makes par.
    :rewind if rewinds(action, before) => after.attempt.hint is some(hint)
      and after.selected == hint.move
      and now.moves.size + hint.moves_left == now.puzzle.solution.size

    // A hint lasts until a move is made or taken back.
    else => after.attempt.hint == if now.moves == was.moves { before.attempt.hint } else { none }
  }
}

// A hint counts when there's none for this necklace yet, and going back gives a free one. Neither
// is forgotten while she has this puzzle.
spec fn are_hints_counted(action: Action, before: App, after: App) -> Bool {
  (was, now) = (before.attempt, after.attempt)
  is_new_hint = action is :hint and not was.game.is_won() and was.hint is none
  now.hints_used == was.hints_used + one_if(is_new_hint)
    and now.had_free_hint == (was.had_free_hint or rewinds(action, before))
}

// ---- Levels

spec fn are_levels_right(action: Action, before: App, after: App) -> Bool {
  after.level == level_after(action, before)
    and if after.level == before.level {
      after.has_stayed(action, before)
    } else {
      after.has_come_from(before)
    }
}

// Any win opens the next level, whatever it took.
spec fn level_after(action: Action, before: App) -> Int {
  match action {
    :next_puzzle if before.game().is_won() => min(before.level + 1, 10)
    :harder => min(before.level + 1, 10)
    :easier => max(before.level - 1, 1)
    else => before.level
  }
}

// She's still at her level, and the others keep their puzzles.
spec fn App.has_stayed(self, action: Action, before: App) -> Bool {
  @waiting == before.waiting and match action {
    // A puzzle that she has begun and never won isn't dropped. She's only asked.
    :next_puzzle if before.attempt.best == :begun =>
      identical(self, App { ..before, dialog: :give_up })
    :next_puzzle => @is_fresh()
    :harder | :easier => identical(self, before)
    else => true
  }
}

// Her puzzle is set aside unless it's won, and the other levels keep theirs. The level that she
// has come to deals one only if it had none.
spec fn App.has_come_from(self, before: App) -> Bool {
  (before.attempt_at(@level) is not none or @is_fresh()) and every level: Level {
    if level == before.level and before.game().is_won() {
      @attempt_at(level) is none
    } else {
      @attempt_at(level) == before.attempt_at(level)
        or (level == @level and before.attempt_at(level) is none)
    }
  }
}

// The puzzle is one for this level, and nothing has been played or asked for.
spec fn App.is_fresh(self) -> Bool {
  levels.suits(@level, @game().puzzle)
    and @game().moves.is_empty()
    and @attempt.hint is none
    and not @was_helped()
    and @attempt.best == :untouched
}

// ---- The record

spec fn is_record_right(action: Action, before: App, after: App) -> Bool {
  only_a_win_scores(action, before, after)
    and (asks_for_another(action) or remembers_its_best(before.attempt, after.attempt))
    and (not before.was_helped() or has_no_new_perfect(before, after))
}

// Only a swap that wins changes her record, and only at its own level.
spec fn only_a_win_scores(action: Action, before: App, after: App) -> Bool {
  wins = action is :apply and after.game().is_won() and not before.game().is_won()
  every level: Level {
    if wins and level == after.level {
      after.has_scored(before.attempt.best, before.score(level), after.score(level))
    } else {
      after.score(level) == before.score(level)
    }
  }
}

// The win on the screen adds one to each count that it earns and that the puzzle hadn't earned yet.
spec fn App.has_scored(self, earlier_best: Standing, was: Score, now: Score) -> Bool {
  is_at_par = @game().moves.size == @game().puzzle.solution.size
  is_perfect = is_at_par and not @was_helped()
  now.solved == was.solved + one_if(earlier_best is :untouched | :begun)
    and now.at_par == was.at_par + one_if(is_at_par and earlier_best is not :at_par | :perfect)
    and now.perfect == was.perfect + one_if(is_perfect and earlier_best is not :perfect)
    and now.given_up == was.given_up
}

// A puzzle remembers that it was begun, and its best win, so it can't be counted again.
spec fn remembers_its_best(was: Attempt, now: Attempt) -> Bool {
  now.best.is_at_least(was.best) and (now.best == was.best or now.best == now.standing())
}

// After a hint, even a free one, nothing that she does makes a puzzle perfect.
spec fn has_no_new_perfect(before: App, after: App) -> Bool {
  every level: Level { after.score(level).perfect == before.score(level).perfect }
}

// What `counts` has to return, in numbers that can't overflow.
spec data Score { solved: Int, at_par: Int, perfect: Int, given_up: Int }

spec fn App.score(self, level: Level) -> Score {
  over = @finished_at(level)
  best = @attempt_at(level)?.best else :untouched
  Score {
    solved: over.solved + one_if(best is :over_par | :at_par | :perfect),
    at_par: over.at_par + one_if(best is :at_par | :perfect),
    perfect: over.perfect + one_if(best is :perfect),
    given_up: over.given_up,
  }
}
