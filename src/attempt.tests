import ./fixtures { sample_puzzle }

// Each letter is a step: d is a detour and back, w the solution, h a hint, b a rewind and r a
// restart.
fn best_after(steps: Str) -> Standing {
  var attempt = Attempt.new(sample_puzzle())
  for step in steps.bytes {
    match step {
      'd' => for _ in 0..2 { expect attempt.play(Move { rule: 0, at: 1 }) }
      'w' => for move in copy attempt.game.puzzle.solution { expect attempt.play(move) }
      'h' => _ = attempt.take_hint()
      'b' => _ = attempt.rewind()
      else => while attempt.undo() is not none {}
    }
  }

  attempt.best
}

test "a swap or a hint begins a puzzle for good" {
  expect best_after(each("", "r")) == :untouched
  expect best_after(each("d", "dr", "h", "hr")) == :begun
}

test "a win is over par, at par or perfect" {
  expect best_after(each("dw", "hdw")) == :over_par
  expect best_after(each("hw", "hrw", "dhrw")) == :at_par
  expect best_after(each("w", "drw")) == :perfect
}

test "a later win can raise a puzzle's standing, and nothing lowers it" {
  expect best_after("dwrw") == :perfect and best_after("dwrhw") == :at_par
  expect best_after(each("wr", "wrh", "wrhw", "wrdw")) == :perfect
  expect best_after(each("hwrw", "hwrdw")) == :at_par
}

test "a rewind keeps her win, and after its hint a puzzle can't become perfect" {
  expect best_after(each("dwb", "dwbdwb")) == :over_par
  expect best_after(each("dwbw", "dwbdrw", "dwbwrw")) == :at_par
  expect best_after(each("wrdwb", "wrdwbw")) == :perfect
}
