// The substitution rules, and what a move does to a necklace.
import ./necklace { Beads }

// Either side can be swapped for the other. They begin with different beads, so at most one of them
// fits at any place, and the player never has to choose a direction.
pub data Rule { left: Beads, right: Beads } where left[0] != right[0]

// The player and the search both move by these, so they have the same length limit.
pub data Rules { list: List<Rule>, max_beads: Size }

// Uses a rule on the beads that run clockwise from `at`.
pub data Move { rule: Size, at: Size }

// A rule in one of its two directions.
pub data Swap { from: Beads, to: Beads }

// Returns the direction in which the move's rule matches, whether or not there's room for it.
pub fn Rules.matching_swap(self, beads: Beads, move: Move) -> Swap? {
  if move.at >= beads.size { return none }
  Rule { left, right } = try @list.get(move.rule)
  ahead = necklace.turned(beads, move.at)
  if begins_with(ahead, left) { return Swap { from: left, to: right } }
  if begins_with(ahead, right) { return Swap { from: right, to: left } }
  none
}

fn begins_with(beads: Beads, side: Beads) -> Bool {
  side.size <= beads.size and beads[..side.size] == side
}

// Returns the necklace after a move, or none if the rule doesn't match or there's no room.
pub fn Rules.play(self, beads: Beads, move: Move) -> Beads? {
  swap = try @matching_swap(beads, move)
  swapped = swap.to + necklace.turned(beads, move.at)[swap.from.size..]
  if swapped.size > @max_beads { return none }

  // Turn it back, so that the other beads stay where the player saw them.
  necklace.turned(swapped, swapped.size - move.landing(swapped))
}

// Returns where the new beads begin, in the necklace that this move made. That's where the old ones
// began, unless a swap across the clasp has left the necklace too short to have that place.
pub fn Move.landing(self, after: Beads) -> Size { min(@at, after.size - 1) }

// Returns the necklace after all the moves, or none if one of them can't be played.
pub fn Rules.replay(self, start: Beads, moves: [Move]) -> Beads? {
  var beads: Beads = copy start
  for move in moves { beads = try @play(beads, move) }
  beads
}

// Returns every move that can be played, clockwise from the clasp.
pub fn Rules.legal_moves(self, beads: Beads) -> List<Move> {
  var moves = List<Move>()
  for at in 0..beads.size {
    for rule in 0..@list.size {
      move = Move { rule, at }
      if @play(beads, move) is not none { moves.push(move) }
    }
  }

  moves
}
