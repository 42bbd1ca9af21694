// Beads, and the loop that they're strung on.
part proofs/necklace

// A bead is the letter that it carries: red, green, blue, yellow or purple.
pub type Bead = u8 where it is 'R' | 'G' | 'B' | 'Y' | 'P'

// One or more beads, in clockwise order. A necklace is read from its clasp, so its last bead is
// next to its first.
pub type Beads = List<Bead> where it.size >= 1

pub spec fn read_from(beads: [Bead], first: Int) -> [Bead] {
  claim result.size == beads.size

  if 0 <= first <= beads.size { beads[first..] + beads[..first] } else { beads }
}

// `b` is a turned copy of `a`.
pub spec fn is_turn(a: [Bead], b: [Bead]) -> Bool {
  any first in 0..a.size { read_from(a, first) == b }
}

pub spec fn is_canonical(beads: [Bead]) -> Bool {
  every first in 0..beads.size { beads <= read_from(beads, first) }
}

// Returns the same loop, read from the bead at `first`.
pub fn turned(beads: Beads, first: Size) -> Beads {
  require first <= beads.size
  claim result == read_from(beads, first)

  beads[first..] + beads[..first]
}

// Returns the turn of a necklace that comes first in the alphabet. All its turns share that one, so
// it can stand for them as a key.
pub fn canonical(beads: Beads) -> Beads {
  claim never panics
  claim is_turn(beads, result) and is_canonical(result)

  var least = copy beads
  for first in 1..beads.size {
    invariant is_turn(beads, least)  // It's only ever replaced by another turn.

    candidate = turned(beads, first)
    if candidate < least { least = candidate }
  }

  proof least_turn_is_canonical(beads, least)
  least
}

pub fn is_same_loop(a: Beads, b: Beads) -> Bool {
  claim result == is_turn(a, b)

  proof turns_share_a_canonical(a, canonical(a), b, canonical(b))
  canonical(a) == canonical(b)
}

pub fn letters(beads: [Bead]) -> Text { beads.map(bead => "{Char(bead)}").join("") }
