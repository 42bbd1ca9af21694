import ./fixtures { beads, puzzle_of, rules_of, world_of }
import ./model { turns }
import ./necklace { letters }

fn dealt(level: Level, seed: Int) -> Puzzle {
  var rng = random.new(seed)
  deal(level, edit rng)
}

test "each level deals a puzzle with its par, rules and limit" {
  level = each(1..=last_level)
  puzzle = dealt(level, each(0..5))
  expect puzzle.par() == [2, 3, 3, 4, 5, 5, 6, 7, 8, 10][level - 1]
  expect puzzle.rules.list.size == [2, 2, 3, 3, 3, 4, 4, 4, 5, 5][level - 1]
  expect puzzle.rules.max_beads == [6, 6, 7, 7, 8, 8, 8, 9, 9, 10][level - 1]
  expect puzzle.start.size >= 4 and puzzle.target.size >= 4
}

test "each level uses its number of colors" {
  set_time_limit(120s)
  level = each(1..=last_level)
  var colors = Set<Bead>()
  for seed in 0..5 {
    for rule in dealt(level, seed).rules.list { colors.extend(rule.left + rule.right) }
  }

  expect colors.size == [3, 3, 4, 4, 4, 4, 5, 5, 5, 5][level - 1]
}

test "a dealt puzzle's par is what a plain search finds" {
  set_time_limit(120s)
  puzzle = dealt(each(1..=last_level), each(0..2))
  distances = world_of(puzzle.rules).distances(letters(puzzle.start))
  expect distances.get(letters(puzzle.target)) == puzzle.par()
}

// The claims on `deal` only cover the calls that return, so this also shows that it finishes.
test "a dealt puzzle has two colors, three openings and a solution that uses its rules" (
  seed: u64,
) {
  set_time_limit(120s)
  var rng = random.new(seed)
  puzzle = deal(rng.between(1, last_level), edit rng)
  (start, target) = (letters(puzzle.start), letters(puzzle.target))
  for word in [start, target] {
    expect word.size >= 4 and word != word[..1].repeat(word.size)
  }

  world = world_of(puzzle.rules)
  numbers = List.filled_by(puzzle.rules.list.size, rule => rule)
  openings = turns(start).sum(word => numbers.count(rule => world.swapped(rule, word) is not none))
  expect openings >= 3

  var here: Beads = copy puzzle.start
  for move in puzzle.solution {
    here = puzzle.rules.play(here, move) else panic("an illegal move")
  }

  used = numbers.count(rule => puzzle.solution.any(move => move.rule == rule))
  expect turns(target).has(letters(here)) and used >= 2 and numbers.size - used <= 1
}

test "a seed always deals the same puzzle, and another seed deals another" {
  expect dealt(4, 7) == dealt(4, 7) and dealt(4, 7) != dealt(4, 8)
}

test "some puzzles add beads, and some take them away" {
  puzzles = List.filled_by(20, seed => dealt(4, seed))
  expect puzzles.any(puzzle => puzzle.start.size < puzzle.target.size)
  expect puzzles.any(puzzle => puzzle.start.size > puzzle.target.size)
}

test "a dealt puzzle is recognized by its own level, and by no other" (seed: u64) {
  set_time_limit(120s)
  var rng = random.new(seed)
  own = rng.between(1, last_level)
  puzzle = deal(own, edit rng)
  for level in 1..=last_level {
    found = recognize(level, puzzle.rules, puzzle.start, puzzle.target)
    expect found == if level == own { puzzle } else { none }
  }
}

fn is_for_level_1(rules: Str, max_beads: Size, start: Str, target: Str) -> Bool {
  recognize(1, rules_of(rules, max_beads), beads(start), beads(target)) is not none
}

expect is_for_level_1("GG=B GRR=R", 6, "GRRR", "BRRRR")

test "a puzzle with the right par is refused if it breaks another rule of dealing" {
  (rules, max_beads, start, target) = each(
    ("GB=R RB=B", 7, "GBRBRG", "BRGR"),       // the length limit
    ("BR=G BB=R BG=RR", 6, "RRRG", "BBBGG"),  // the number of rules
    ("BR=G GRB=Y", 6, "RGYY", "GGYGR"),       // a color in a rule
    ("GB=R GG=B", 6, "GGBBY", "GGYGR"),       // a color in a necklace
    ("B=R GR=RR", 6, "BRBGB", "BGBGR"),       // a rule's shape
    ("RGB=GG RR=G", 6, "GGRG", "BRGRRR"),     // the order of the rules
    ("GB=R BB=R", 6, "RRGRB", "GGRRR"),       // a side that's repeated
    ("GB=B RB=BG", 6, "BGB", "BBGR"),         // too few beads
    ("BB=R RR=G", 6, "RRBBGR", "BBGBBG"),     // both necklaces at the limit
    ("GG=R RBR=G", 6, "GGGG", "BRGRR"),       // a start of one color
    ("BBB=R RGR=B", 6, "RRGR", "BBBB"),       // a target of one color
    ("GGR=B RRG=BB", 6, "RBGGRG", "GGRRR"),   // too few openings
    ("GB=B GBG=RG", 6, "BGBRG", "BBRGG"),     // one rule is enough
  )

  expect puzzle_of(rules, max_beads, start, target).par() == 2
  expect not is_for_level_1(rules, max_beads, start, target)
}

test "a puzzle is refused if it has another par, or no solution" {
  expect not is_for_level_1("GG=B GRR=R", 6, "GRRR", each("RGRR", "GGRRRR", "BBBB", "BRRRRRR"))
}
