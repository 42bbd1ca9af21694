// A puzzle in progress: the game, and what undo and restart don't take back.
import ./game { Game, Hint }
import ./puzzle { Puzzle }
import ./rules { Move }

// How far she has got with a puzzle, from least to most. It's begun by a swap or a hint.
pub type Standing = untouched | begun | over_par | at_par | perfect

pub fn Standing.is_at_least(self, other: Standing) -> Bool { Int(self) >= Int(other) }

pub type Attempt {
  pub readonly game: Game,
  // It's forgotten as soon as the necklace changes.
  pub readonly hint: Hint? = none,
  pub readonly hints_used: Size = 0,
  // The most that she has ever reached in this puzzle.
  pub readonly best: Standing = :untouched,
}
  claim if @hint is some(hint) { @game.is_right(hint) }

pub fn Attempt.new(take puzzle: Puzzle) -> Attempt { Attempt { game: Game.new(puzzle) } }

// Returns none if no way of playing could have left it like this.
pub fn Attempt.resume(
  take game: Game,
  hints_used: Size,
  has_hint: Bool,
  best: Standing,
) -> Attempt? {
  // A win is only at par, and not perfect, after a hint. That hint was for an earlier necklace.
  needed = (if best is :at_par { 1 } else { 0 }) + (if has_hint { 1 } else { 0 })
  if hints_used < needed or (has_hint and game.is_won()) { return none }

  attempt = Attempt { hint: if has_hint { game.hint() } else { none }, game, hints_used, best }
  if best.is_at_least(attempt.standing()) { attempt } else { none }
}

// Returns what the moves on the screen and the hints so far are worth, whatever she did earlier.
pub fn Attempt.standing(self) -> Standing {
  if not @game.is_won() {
    return if @game.moves.is_empty() and @hints_used == 0 { :untouched } else { :begun }
  }

  if @game.moves.size > @game.puzzle.par() { return :over_par }
  if @hints_used > 0 { :at_par } else { :perfect }
}

fn Attempt.raise_best(edit self) {
  now = @standing()
  if now.is_at_least(@best) { @best = now }
}

// Returns false if the move can't be played.
pub fn Attempt.play(edit self, move: Move) -> Bool {
  if not @game.play(move) { return false }
  @hint = none
  @raise_best()
  true
}

// Takes back the last move and returns it, or returns none if there hasn't been one.
pub fn Attempt.undo(edit self) -> Move? {
  move = try @game.undo()
  @hint = none
  move
}

// Asking again about the same necklace gives the same move, and isn't counted.
pub fn Attempt.take_hint(edit self) -> Move {
  if @hint is none {
    @hint = @game.hint()
    @hints_used += 1
    @raise_best()
  }

  @hint?.move else panic("a game that isn't won has a hint")
}
