// The moves so far in a puzzle, and the necklace that they've made.
part proofs/game

import ./necklace { Beads, is_turn }
import ./puzzle { Puzzle }
import ./rules { Move }
import ./search { is_fewest, is_within }

pub type Game {
  pub readonly puzzle: Puzzle,
  pub readonly moves: List<Move>,
  pub readonly beads: Beads,
  earlier: List<Beads>,  // The necklace before each move.
}
  claim is_fair(@puzzle, @beads, @moves.size)
  claim @earlier.size == @moves.size
    and every spent, beads in @earlier { is_fair(@puzzle, beads, spent) }
  // Her necklace is what her moves have made of the puzzle's start.
  claim @beads_after(0) == @puzzle.start
  claim every spent, move in @moves {
    @puzzle.rules.makes(@beads_after(spent), move, @beads_after(spent + 1))
  }

spec fn Game.beads_after(self, spent: Int) -> Beads { @earlier.get(spent) else @beads }

// No move was made after a win.
pub spec fn Game.stops_at_a_win(self) -> Bool {
  every beads in @earlier { not is_turn(beads, @puzzle.target) }
}

// After `spent` moves, the necklace is within the limit, it can still be solved, and there's no way
// to finish under par.
spec fn is_fair(puzzle: Puzzle, beads: Beads, spent: Int) -> Bool {
  par = puzzle.solution.size
  beads.size <= puzzle.rules.max_beads
    and is_within(puzzle.rules, beads, puzzle.target, par + spent)
    and not is_within(puzzle.rules, beads, puzzle.target, par - spent - 1)
}

spec fn Game.could_make_par_after(self, spent: Int) -> Bool {
  is_within(@puzzle.rules, @beads_after(spent), @puzzle.target, @puzzle.solution.size - spent)
}

// This is the game as it stood earlier in `later`, with all that undo goes back through.
spec fn Game.is_start_of(self, later: Game) -> Bool {
  @puzzle == later.puzzle
    and @moves.is_prefix_of(later.moves)
    and @earlier.is_prefix_of(later.earlier)
    and @beads == later.beads_after(@moves.size)
}

// This is `later` just before the first move that put par out of reach.
pub spec fn Game.is_rewound_from(self, later: Game) -> Bool {
  @is_start_of(later)
    and @moves.size < later.moves.size
    and (every spent in 0..=@moves.size { later.could_make_par_after(spent) })
    and not later.could_make_par_after(@moves.size + 1)
}

// `moves_left` includes `move` itself.
pub data Hint { move: Move, moves_left: Size }

// The hint's count is the fewest moves from here, and its move is legal and leaves one fewer.
pub spec fn Game.is_right(self, hint: Hint) -> Bool {
  is_fewest(@puzzle.rules, @beads, @puzzle.target, hint.moves_left) and any next: Beads {
    @puzzle.rules.makes(@beads, hint.move, next)
      and is_fewest(@puzzle.rules, next, @puzzle.target, hint.moves_left - 1)
  }
}

pub fn Game.new(take puzzle: Puzzle) -> Game {
  claim result.puzzle == puzzle and result.beads == puzzle.start and result.moves.is_empty()

  Game { beads: puzzle.start, moves: [], earlier: [], puzzle }
}

pub fn Game.is_won(self) -> Bool {
  claim result == is_turn(@beads, @puzzle.target)
  claim if result { @moves.size >= @puzzle.par() }

  necklace.is_same_loop(@beads, @puzzle.target)
}

// Returns the necklace that a move would make, or none if it can't be played.
pub fn Game.preview(self, move: Move) -> Beads? {
  claim (result is not none) == @puzzle.rules.allows(@beads, move)
  claim if result is some(after) { @puzzle.rules.makes(@beads, move, after) }

  @puzzle.rules.play(@beads, move)
}

// Returns false if the move can't be played.
pub fn Game.play(edit self, move: Move) -> Bool {
  claim result == ((old self).preview(move) is not none)
  claim if result {
    @beads == (old self).preview(move) and @puzzle.rules.makes(old @beads, move, @beads)
  }

  claim if result {
    @moves == old @moves + [move] and @earlier == old @earlier + [old @beads]
  }

  claim @puzzle == old @puzzle and (result or self == old self)

  after = @preview(move) else return false
  proof move_keeps_it_fair(@puzzle, @beads, after, @moves.size)
  @earlier.push(replace(edit @beads, after))
  @moves.push(move)
  true
}

// Takes back the last move and returns it, or returns none if there hasn't been one.
pub fn Game.undo(edit self) -> Move? {
  claim result == (old @moves).last()
  claim if result is some(move) {
    old @moves == @moves + [move] and old @earlier == @earlier + [@beads]
  }

  claim @puzzle == old @puzzle and (result is not none or self == old self)

  @beads = try @earlier.pop()
  @moves.pop()
}

// Returns the first move of a shortest route from here, or none if the game is won.
pub fn Game.hint(self) -> Hint? {
  claim (result is none) == is_turn(@beads, @puzzle.target)
  claim if result is some(hint) { @is_right(hint) }

  found = search.shortest_route(@puzzle.rules, @beads, @puzzle.target)
  prove found is not none  // So the `never` is never reached.
  route = found else never
  Hint { move: try route.first(), moves_left: route.size }
}

// The hint's route would finish at par.
pub fn Game.makes_par_by(self, hint: Hint) -> Bool {
  claim if @is_right(hint) { result == @could_make_par_after(@moves.size) } by {
    spec allowed = @puzzle.solution.size - @moves.size
    search.more_moves_will_do(@puzzle.rules, @beads, @puzzle.target, allowed, hint.moves_left - 1)
  }

  @moves.size + hint.moves_left == @puzzle.par()
}

// Returns how many moves she made before the first one that put par out of reach, or all of them if
// none did. It works forward, so it makes no search from far away, however long her detour was.
pub fn Game.moves_on_par(self) -> Size {
  claim result <= @moves.size and every spent in 0..=result { @could_make_par_after(spent) }
  claim if result < @moves.size { not @could_make_par_after(result + 1) }

  for spent in 0..@moves.size {
    after = @earlier.get(spent + 1) else @beads
    found = search.shortest_route(@puzzle.rules, after, @puzzle.target)
    prove found is not none  // So the `never` is never reached.
    route = found else never

    allowed = @puzzle.par() - (spent + 1)
    proof search.more_moves_will_do(@puzzle.rules, after, @puzzle.target, route.size, allowed)
    if route.size > allowed { return spent }
  }

  @moves.size
}

// Takes back the first move that put par out of reach, and every move after it.
pub fn Game.rewind(edit self) {
  proved require @is_won(), @moves.size > @puzzle.solution.size
  claim @is_rewound_from(old self)
  claim every hint: Hint {
    if @is_right(hint) { @makes_par_by(hint) }
  }

  kept = @moves_on_par()
  while @moves.size > kept {
    invariant @is_start_of(old self) and @moves.size >= kept

    _ = @undo()
  }
}
