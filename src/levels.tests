import ./fixtures { world_of }
import ./model { turns }
import ./necklace { letters }

fn dealt(level: Level, seed: Int) -> Puzzle {
  var rng = random.new(seed)
  deal(level, edit rng)
}

test "each level deals a puzzle with its par, rules and limit" {
  level = each(1..=last_level)
  puzzle = dealt(level, each(0..5))
  expect puzzle.par() == [2, 3, 3, 4, 5, 5, 6, 7, 8, 10][level - 1]
  expect puzzle.rules.list.size == [2, 2, 3, 3, 3, 4, 4, 4, 5, 5][level - 1]
  expect puzzle.rules.max_beads == [6, 6, 7, 7, 8, 8, 8, 9, 9, 10][level - 1]
  expect puzzle.start.size >= 4 and puzzle.target.size >= 4
}

test "each level uses its number of colors" {
  set_time_limit(120s)
  level = each(1..=last_level)
  var colors = Set<Bead>()
  for seed in 0..5 {
    for rule in dealt(level, seed).rules.list { colors.extend(rule.left + rule.right) }
  }

  expect colors.size == [3, 3, 4, 4, 4, 4, 5, 5, 5, 5][level - 1]
}

test "a dealt puzzle's par is what a plain search finds" {
  set_time_limit(120s)
  puzzle = dealt(each(1..=last_level), each(0..2))
  distances = world_of(puzzle.rules).distances(letters(puzzle.start))
  expect distances.get(letters(puzzle.target)) == puzzle.par()
}

// The claims on `deal` only cover the calls that return, so this also shows that it finishes.
test "a dealt puzzle has two colors, three openings and a solution that uses its rules" (
  seed: u64,
) {
  set_time_limit(120s)
  var rng = random.new(seed)
  puzzle = deal(rng.between(1, last_level), edit rng)
  (start, target) = (letters(puzzle.start), letters(puzzle.target))
  for word in [start, target] {
    expect word.size >= 4 and word != word[..1].repeat(word.size)
  }

  world = world_of(puzzle.rules)
  numbers = List.filled_by(puzzle.rules.list.size, rule => rule)
  openings = turns(start).sum(word => numbers.count(rule => world.swapped(rule, word) is not none))
  expect openings >= 3

  var here: Beads = copy puzzle.start
  for move in puzzle.solution {
    here = puzzle.rules.play(here, move) else panic("an illegal move")
  }

  used = numbers.count(rule => puzzle.solution.any(move => move.rule == rule))
  expect turns(target).has(letters(here)) and used >= 2 and numbers.size - used <= 1
}

test "a seed always deals the same puzzle, and another seed deals another" {
  expect dealt(4, 7) == dealt(4, 7) and dealt(4, 7) != dealt(4, 8)
}

test "some puzzles add beads, and some take them away" {
  puzzles = List.filled_by(20, seed => dealt(4, seed))
  expect puzzles.any(puzzle => puzzle.start.size < puzzle.target.size)
  expect puzzles.any(puzzle => puzzle.start.size > puzzle.target.size)
}
