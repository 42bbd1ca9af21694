import ./fixtures { world_of }
import ./necklace { letters }

fn dealt(level: Level, seed: Int) -> Puzzle {
  var rng = random.new(seed)
  deal(level, edit rng)
}

test "each level deals a puzzle with its par, rules and limit" {
  level = each(1..=last_level)
  puzzle = dealt(level, each(0..5))
  expect puzzle.par() == [2, 3, 3, 4, 5, 5, 6, 7, 8, 10][level - 1]
  expect puzzle.rules.list.size == [2, 2, 3, 3, 3, 4, 4, 4, 5, 5][level - 1]
  expect puzzle.rules.max_beads == [6, 6, 7, 7, 8, 8, 8, 9, 9, 10][level - 1]
  expect puzzle.start.size >= 4 and puzzle.target.size >= 4
}

test "a dealt puzzle's par is what a plain search finds" {
  set_time_limit(120s)
  puzzle = dealt(each(1..=last_level), each(0..2))
  distances = world_of(puzzle.rules).distances(letters(puzzle.start))
  expect distances.get(letters(puzzle.target)) == puzzle.par()
}

test "a seed always deals the same puzzle, and another seed deals another" {
  expect dealt(4, 7) == dealt(4, 7) and dealt(4, 7) != dealt(4, 8)
}

test "some puzzles add beads, and some take them away" {
  puzzles = List.filled_by(20, seed => dealt(4, seed))
  expect puzzles.any(puzzle => puzzle.start.size < puzzle.target.size)
  expect puzzles.any(puzzle => puzzle.start.size > puzzle.target.size)
}
