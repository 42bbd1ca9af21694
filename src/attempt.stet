// A puzzle in progress: the game, and what undo and restart don't take back.
import ./game { Game, Hint }
import ./puzzle { Puzzle }
import ./rules { Move }

// How far she has got with a puzzle, from least to most. It's begun by a swap or a hint.
pub type Standing = untouched | begun | over_par | at_par | perfect

pub fn Standing.is_at_least(self, other: Standing) -> Bool { Int(self) >= Int(other) }

// The claims say what play can leave, so that `resume` can refuse a save that holds anything else.
pub type Attempt {
  pub readonly game: Game,
  // It's forgotten as soon as the necklace changes.
  pub readonly hint: Hint? = none,
  pub readonly hints_used: Size = 0,
  // A rewind has given her a hint. That isn't in `hints_used`, but no win after it is perfect.
  pub readonly had_free_hint: Bool = false,
  // The most that she has ever reached in this puzzle.
  pub readonly best: Standing,
}
  // A hint comes from the search, for this necklace, and a swap or an undo drops it.
  claim if @hint is some(hint) { @game.is_right(hint) }
  // `play` can't be called after a win.
  claim @game.stops_at_a_win()
  // A swap or a hint raises `best` if it has to, and undo only goes back to a game that isn't won.
  claim @best.is_at_least(standing_of(@game, @hints_used, @had_free_hint))
  // Only a win over par can be rewound, and `best` never falls.
  claim if @had_free_hint { @best.is_at_least(:over_par) }
  // A win has no move to hint at. A hint is counted unless a rewind gave it, and a rewind stops
  // where she can still make par.
  claim if @hint is some(hint) {
    not @game.is_won() and (@hints_used >= 1 or (@had_free_hint and @game.makes_par_by(hint)))
  }
  // With no free hint, only a counted one can have kept a win at par from being perfect. That hint
  // was gone by the time she won, so one that she has now was asked for later, and is a second.
  claim if @best is :at_par and not @had_free_hint {
    @hints_used >= if @hint is none { 1 } else { 2 }
  }

fn standing_of(game: Game, hints_used: Size, had_free_hint: Bool) -> Standing {
  if not game.is_won() {
    return if game.moves.is_empty() and hints_used == 0 { :untouched } else { :begun }
  }

  if game.moves.size > game.puzzle.par() { return :over_par }
  if hints_used > 0 or had_free_hint { :at_par } else { :perfect }
}

fn Standing.or_better(self, other: Standing) -> Standing {
  if other.is_at_least(self) { other } else { self }
}

pub fn Attempt.new(take puzzle: Puzzle) -> Attempt {
  claim if puzzle.solution.size > 0 { result.best == :untouched }

  game = Game.new(puzzle)
  Attempt { best: standing_of(game, 0, had_free_hint: false), game }
}

// Returns none if no way of playing could have left it like this.
pub fn Attempt.resume(
  take game: Game,
  hints_used: Size,
  had_free_hint: Bool,
  has_hint: Bool,
  best: Standing,
) -> Attempt? {
  proved require game.stops_at_a_win()

  // Whatever play can leave is taken back.
  claim every left: Attempt {
    if (left.game, left.hints_used, left.had_free_hint, left.hint is not none, left.best)
        == (game, hints_used, had_free_hint, has_hint, best) {
      result is not none
    }
  }

  if has_hint and game.is_won() { return none }
  if not best.is_at_least(standing_of(game, hints_used, had_free_hint)) { return none }

  hint = if has_hint { game.hint() } else { none }
  if had_free_hint {
    // A hint is only free after a win, and where she can still make par.
    if not best.is_at_least(:over_par) { return none }
    if hints_used == 0 and hint is some(free) and not game.makes_par_by(free) { return none }
  } else {
    // A win is only at par, and not perfect, after a hint. That hint was for an earlier necklace.
    needed = (if best is :at_par { 1 } else { 0 }) + (if has_hint { 1 } else { 0 })
    if hints_used < needed { return none }
  }

  Attempt { game, hint, hints_used, had_free_hint, best }
}

// Returns what the moves on the screen and the hints so far are worth, whatever she did earlier.
pub fn Attempt.standing(self) -> Standing { standing_of(@game, @hints_used, @had_free_hint) }

// Returns false if the move can't be played.
pub fn Attempt.play(edit self, move: Move) -> Bool {
  proved require not @game.is_won()

  if not @game.play(move) { return false }
  @hint = none
  @best = @best.or_better(standing_of(@game, @hints_used, @had_free_hint))
  true
}

// Takes back the last move and returns it, or returns none if there hasn't been one.
pub fn Attempt.undo(edit self) -> Move? {
  move = try @game.undo()
  @hint = none
  move
}

// Asking again about the same necklace gives the same move, and isn't counted.
pub fn Attempt.take_hint(edit self) -> Move {
  if @hint is none {
    @hint = @game.hint()
    @hints_used += 1
    @best = @best.or_better(:begun)
  }

  @hint?.move else panic("a game that isn't won has a hint")
}

pub fn Attempt.can_rewind(self) -> Bool { @standing() is :over_par }

// Goes back to where she lost par, and returns the move of the free hint that she gets there.
pub fn Attempt.rewind(edit self) -> Move {
  proved require @can_rewind()
  claim @game.is_rewound_from(old @game)
  claim @hint is some(hint) and hint.move == result and @game.makes_par_by(hint)
  claim @had_free_hint and @hints_used == old @hints_used and @best == old @best

  @game.rewind()
  @hint = @game.hint()
  @had_free_hint = true
  @hint?.move else panic("a game that isn't won has a hint")
}
