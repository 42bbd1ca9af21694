// Beads, and the loop that they're strung on.

// A bead is the letter that it carries: red, green, blue, yellow or purple.
pub type Bead = u8 where it is 'R' | 'G' | 'B' | 'Y' | 'P'

// One or more beads, in clockwise order. A necklace is read from its clasp, so its last bead is
// next to its first.
pub type Beads = List<Bead> where it.size >= 1

// Returns the same loop, read from the bead at `first`.
pub fn turned(beads: Beads, first: Size) -> Beads {
  require first <= beads.size

  beads[first..] + beads[..first]
}

// Returns the turn of a necklace that comes first in the alphabet. All its turns share that one, so
// it can stand for them as a key.
pub fn canonical(beads: Beads) -> Beads {
  var least = copy beads
  for first in 1..beads.size {
    candidate = turned(beads, first)
    if candidate < least { least = candidate }
  }

  least
}

pub fn is_same_loop(a: Beads, b: Beads) -> Bool { canonical(a) == canonical(b) }

pub fn letters(beads: [Bead]) -> Text { beads.map(bead => "{Char(bead)}").join("") }
