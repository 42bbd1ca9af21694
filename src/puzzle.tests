import ./fixtures { beads, puzzle_of, rules_of }

expect puzzle_of("RB=G GG=Y", 5, "RBRB", "Y").par() == 3

test "there's no puzzle without a solution" {
  expect Puzzle.of(rules_of("RB=G", 5), beads("RB"), beads("Y")) is none
}

test "there's no puzzle with a necklace over the limit" {
  expect Puzzle.of(rules_of("RB=G", 2), beads("RBY"), beads("GY")) is none
  expect Puzzle.of(rules_of("RB=G", 2), beads("GY"), beads("RBY")) is none
}
