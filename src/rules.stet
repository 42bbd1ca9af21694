// The substitution rules, and what a move does to a necklace.
part proofs/rules

import ./necklace { Bead, Beads, is_turn, read_from }

// Either side can be swapped for the other. They begin with different beads, so at most one of them
// fits at any place, and the player never has to choose a direction.
pub data Rule { left: Beads, right: Beads } where left[0] != right[0]

// The player and the search both move by these, so they have the same length limit.
pub data Rules { list: List<Rule>, max_beads: Size }

// Uses a rule on the beads that run clockwise from `at`.
pub data Move { rule: Size, at: Size }

// A rule in one of its two directions.
pub data Swap { from: Beads, to: Beads }

// `a` begins with `from`, `b` begins with `to`, and the rest of them is the same.
pub spec fn is_swap(a: [Bead], from: [Bead], b: [Bead], to: [Bead]) -> Bool {
  from.is_prefix_of(a) and b == to + a[from.size..]
}

pub spec fn Rule.connects(self, a: [Bead], b: [Bead]) -> Bool {
  is_swap(a, @left, b, @right) or is_swap(a, @right, b, @left)
}

// This is what a legal move is. It makes `before` into `after`, however that's turned.
pub spec fn Rules.makes(self, before: Beads, move: Move, after: Beads) -> Bool {
  move.rule < @list.size
    and move.at < before.size
    and after.size <= @max_beads
    and any at in 0..after.size {
      @list[move.rule].connects(read_from(before, move.at), read_from(after, at))
    }
}

pub spec fn Rules.allows(self, before: Beads, move: Move) -> Bool {
  any after: Beads { @makes(before, move, after) }
}

pub spec fn Rules.is_step(self, before: Beads, after: Beads) -> Bool {
  any move: Move { @makes(before, move, after) }
}

// Returns the direction in which the move's rule matches, whether or not there's room for it.
pub fn Rules.matching_swap(self, beads: Beads, move: Move) -> Swap? {
  if move.at >= beads.size { return none }
  Rule { left, right } = try @list.get(move.rule)
  ahead = necklace.turned(beads, move.at)
  if begins_with(ahead, left) { return Swap { from: left, to: right } }
  if begins_with(ahead, right) { return Swap { from: right, to: left } }
  none
}

fn begins_with(beads: Beads, side: Beads) -> Bool {
  side.size <= beads.size and beads[..side.size] == side
}

// Returns the necklace after a move, or none if the rule doesn't match or there's no room.
pub fn Rules.play(self, beads: Beads, move: Move) -> Beads? {
  claim if result is some(after) { @makes(beads, move, after) }

  // No legal move is refused, and a move has only one outcome.
  claim every after: Beads {
    if @makes(beads, move, after) { result is some(made) and is_turn(made, after) }
  }

  swap = try @matching_swap(beads, move)
  swapped = swap.to + necklace.turned(beads, move.at)[swap.from.size..]
  if swapped.size > @max_beads { return none }

  // Turn it back, so that the other beads stay where the player saw them.
  landing = move.landing(swapped)
  made = necklace.turned(swapped, swapped.size - landing)
  prove read_from(made, landing) == swapped
  prove every after: Beads {
    if @makes(beads, move, after) { is_turn(made, after) }
  } by {
    necklace.turns_go_both_ways(after, swapped)
    necklace.turns_add_up(made, swapped, after)
  }

  made
}

// Returns where the new beads begin, in the necklace that this move made. That's where the old ones
// began, unless a swap across the clasp has left the necklace too short to have that place.
pub fn Move.landing(self, after: Beads) -> Size { min(@at, after.size - 1) }

// Returns every move that can be played, clockwise from the clasp.
pub fn Rules.legal_moves(self, beads: Beads) -> List<Move> {
  claim every move: Move, after: Beads {
    if @makes(beads, move, after) { result.has(move) }
  }

  claim every move in result { @allows(beads, move) }
  claim result.all_distinct(move => move)

  var moves = List<Move>()
  for at in 0..beads.size {
    for rule in 0..@list.size {
      invariant every move: Move, after: Beads {
        if @makes(beads, move, after) and (move.at, move.rule) < (at, rule) { moves.has(move) }
      }

      invariant every move in moves { (move.at, move.rule) < (at, rule) }

      move = Move { rule, at }
      if @play(beads, move) is not none { moves.push(move) }
    }
  }

  moves
}
