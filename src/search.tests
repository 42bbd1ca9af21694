import random
import ./fixtures { beads, rules_of }
import ./model

fn fewest(rules: Str, max_beads: Size, start: Str, target: Str) -> Int? {
  shortest_route(rules_of(rules, max_beads), beads(start), beads(target)).map(route => route.size)
}

test "a turn of the target needs no moves" { expect fewest("RB=G", 5, "RGB", "BRG") == 0 }

test "a route can cross the clasp" {
  route = shortest_route(rules_of("RB=G", 5), beads("BYR"), beads("GY"))
  expect route == [Move { rule: 0, at: 2 }]
}

test "there's no route to a necklace that the rules can't make" {
  expect fewest("RB=G", 6, "RBG", "RRG") is none and fewest("", 6, "R", "G") is none
}

test "the length limit can close a short cut, or the only way" {
  // R becomes G by way of four beads, or more slowly by way of two.
  rules = "R=BBBB BBBB=G R=YY YY=PY PY=G"
  expect fewest(rules, 4, "R", "G") == 2
  expect fewest(rules, 3, "R", "G") == 3
  expect fewest(rules, 1, "R", "G") is none
}

test "a route is legal, and as short as a plain search finds" (seed: u64) {
  var rng = random.new(seed)
  world = model.random_world(edit rng)
  rules = rules_of(world.rules, world.max_beads)
  start = model.random_word(edit rng, world.max_beads)
  distances = world.distances(start)

  // A random target is often out of reach, so also try the farthest one that isn't, and some
  // others.
  reachable = distances.keys()
  targets = rng.sample(reachable, 3) + reachable.last_items(1)
  for target in targets + [model.random_word(edit rng, world.max_beads)] {
    found = shortest_route(rules, beads(start), beads(target))
    expect found.map(route => route.size) == distances.get(target)

    var here: Beads = beads(start)
    for move in found else continue { here = rules.play(here, move) else panic("an illegal move") }
    expect model.turns(target).has(necklace.letters(here))
  }
}
