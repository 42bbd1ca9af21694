// A puzzle in progress: the game, and what undo and restart don't take back.
import ./game { Game, Hint }
import ./puzzle { Puzzle }
import ./rules { Move }

pub type Attempt {
  pub readonly game: Game,
  // It's forgotten as soon as the necklace changes.
  pub readonly hint: Hint? = none,
  pub readonly hints_used: Size = 0,
}
  claim if @hint is some(hint) { @game.is_right(hint) }

pub fn Attempt.new(take puzzle: Puzzle) -> Attempt { Attempt { game: Game.new(puzzle) } }

// Returns false if the move can't be played.
pub fn Attempt.play(edit self, move: Move) -> Bool {
  if not @game.play(move) { return false }
  @hint = none
  true
}

// Takes back the last move and returns it, or returns none if there hasn't been one.
pub fn Attempt.undo(edit self) -> Move? {
  move = try @game.undo()
  @hint = none
  move
}

// Asking again about the same necklace gives the same move, and isn't counted.
pub fn Attempt.take_hint(edit self) -> Move {
  if @hint is none {
    @hint = @game.hint()
    @hints_used += 1
  }

  @hint?.move else panic("a game that isn't won has a hint")
}
