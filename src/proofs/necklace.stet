// Turning is an equivalence, and each class has one canonical form.
part of necklace

pub proof fn turns_go_both_ways(a: [Bead], b: [Bead]) {
  require is_turn(a, b)
  claim is_turn(b, a) and a.size == b.size

  prove every first in 0..a.size {
    if read_from(a, first) == b { is_turn(b, a) }
  } by {
    prove read_from(b, if first == 0 { 0 } else { a.size - first }) == a
  }
}

pub proof fn turns_add_up(a: [Bead], b: [Bead], c: [Bead]) {
  require is_turn(a, b), is_turn(b, c)
  claim is_turn(a, c)

  prove every i in 0..a.size, j in 0..a.size { is_turn(a, read_from(read_from(a, i), j)) } by {
    spec total = if i + j < a.size { i + j } else { i + j - a.size }
    prove read_from(read_from(a, i), j) == read_from(a, total)
  }
}

proof fn least_turn_is_canonical(beads: [Bead], least: [Bead]) {
  require is_turn(beads, least), every first in 0..beads.size { least <= read_from(beads, first) }
  claim is_canonical(least)

  prove every first in 0..least.size { least <= read_from(least, first) } by {
    turns_add_up(beads, least, read_from(least, first))
  }
}

pub proof fn turns_share_a_canonical(a: [Bead], least_a: [Bead], b: [Bead], least_b: [Bead]) {
  require is_turn(a, least_a), is_canonical(least_a), is_turn(b, least_b), is_canonical(least_b)
  claim is_turn(a, b) == (least_a == least_b)

  if least_a == least_b { turns_add_up(a, least_a, b) }
  if is_turn(a, b) {
    turns_go_both_ways(least_a, least_b)
    prove least_a <= least_b and least_b <= least_a  // Each is the least turn of the other.
  }
}
