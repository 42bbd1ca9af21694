import random
import ./fixtures { beads, rules_of }
import ./model

// Plays the only rule, with room for five beads.
fn after(rule: Str, word: Str, at: Size) -> Text? {
  rules_of(rule, 5).play(beads(word), Move { rule: 0, at }).map(next => necklace.letters(next))
}

test "a rule works in both directions, and leaves the other beads in place" {
  expect after("RB=G", "YRBP", 1) == "YGP"
  expect after("RB=G", "YGP", 1) == "YRBP"
}

test "a rule matches across the clasp" {
  expect after("RB=G", "BYPR", 3) == "YPG"
  expect after("RB=GG", "BYPR", 3) == "GYPG"
  expect after("RBB=G", "BBYR", 3) == "YG"
}

test "a rule can take the whole necklace, but can't use a bead twice" {
  expect after("RB=G", "BR", 1) == "G"
  expect after("RR=G", "R", 0) is none and after("RBR=G", "RB", 0) is none
}

test "a rule is read clockwise from the move's place" {
  expect after("RB=G", "YBRP", each(0..4)) is none
  expect after("RB=G", "YRBP", each(0, 2, 3, 4)) is none
}

test "a necklace can grow to the limit, and no further" {
  expect after("RB=G", "GYYY", 0) == "RBYYY"
  expect after("RB=G", "GYYYY", 0) is none
}

test "the legal moves lead to the same necklaces as the model's" (seed: u64) {
  var rng = random.new(seed), reached = Set<Text>()
  world = model.random_world(edit rng)
  word = model.random_word(edit rng, world.max_beads)
  rules = rules_of(world.rules, world.max_beads)
  for move in rules.legal_moves(beads(word)) {
    next = rules.play(beads(word), move) else panic("a legal move was refused")
    reached.extend(model.turns(necklace.letters(next)))
  }

  expect reached == world.successors(word)
}
