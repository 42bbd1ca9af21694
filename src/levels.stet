// Deals random puzzles, which get harder from level to level.
part proofs/levels

import random { Rng }
import ./necklace { Bead, Beads, is_turn }
import ./puzzle { Puzzle }
import ./rules { Move, Rule, Rules }
import ./search { is_fewest, is_within }

pub const last_level = 10

pub type Level = Int where 1 <= it <= last_level

data Difficulty { par: Size, colors: Size, rule_count: Size, max_beads: Size }

table difficulty(level: Level) -> Difficulty {
  1  => Difficulty { par: 2, colors: 3, rule_count: 2, max_beads: 6 }
  2  => Difficulty { par: 3, colors: 3, rule_count: 2, max_beads: 6 }
  3  => Difficulty { par: 3, colors: 4, rule_count: 3, max_beads: 7 }
  4  => Difficulty { par: 4, colors: 4, rule_count: 3, max_beads: 7 }
  5  => Difficulty { par: 5, colors: 4, rule_count: 3, max_beads: 8 }
  6  => Difficulty { par: 5, colors: 4, rule_count: 4, max_beads: 8 }
  7  => Difficulty { par: 6, colors: 5, rule_count: 4, max_beads: 8 }
  8  => Difficulty { par: 7, colors: 5, rule_count: 4, max_beads: 9 }
  9  => Difficulty { par: 8, colors: 5, rule_count: 5, max_beads: 9 }
  10 => Difficulty { par: 10, colors: 5, rule_count: 5, max_beads: 10 }
}

const all_colors: List<Bead> = ['R', 'G', 'B', 'Y', 'P']

// How many beads are on each side of a rule. Two for one is the easiest to read, so it's commonest.
const rule_shapes = [(2, 1), (2, 1), (2, 1), (2, 2), (2, 2), (3, 1), (3, 2)]

// With fewer beads than this, a necklace doesn't look like a loop.
const min_beads = 4

const min_opening_moves = 3

// These say what README.md promises, with its numbers and not the constants above.
spec fn Difficulty.is_met_by(self, puzzle: Puzzle) -> Bool {
  puzzle.solution.size == @par
    and puzzle.rules.list.size == @rule_count
    and puzzle.rules.max_beads == @max_beads
    and puzzle.start.size >= 4
    and puzzle.target.size >= 4
}

spec fn has_two_colors(beads: Beads) -> Bool {
  any a in beads {
    any b in beads { a != b }
  }
}

spec fn has_three_openings(puzzle: Puzzle) -> Bool {
  any a: Move, b: Move, c: Move {
    a != b
      and b != c
      and a != c
      and puzzle.rules.allows(puzzle.start, a)
      and puzzle.rules.allows(puzzle.start, b)
      and puzzle.rules.allows(puzzle.start, c)
  }
}

spec fn has_rule(route: [Move], rule: Int) -> Bool {
  any move in route { move.rule == rule }
}

// It uses two rules or more, and there are no two that it leaves out.
spec fn uses_its_rules(route: [Move], rule_count: Int) -> Bool {
  (any a in route {
    any b in route { a.rule != b.rule }
  }) and every a in 0..rule_count, b in 0..a { has_rule(route, a) or has_rule(route, b) }
}

spec fn is_varied_enough(puzzle: Puzzle) -> Bool {
  has_two_colors(puzzle.start)
    and has_two_colors(puzzle.target)
    and has_three_openings(puzzle)
    and uses_its_rules(puzzle.solution, puzzle.rules.list.size)
}

pub spec fn suits(level: Level, puzzle: Puzzle) -> Bool {
  difficulty(level).is_met_by(puzzle) and is_varied_enough(puzzle)
}

pub fn deal(level: Level, edit rng: Rng) -> Puzzle {
  claim suits(level, result)

  loop {
    if propose(difficulty(level), edit rng) is some(puzzle) and is_varied(puzzle) { return puzzle }
  }
}

// Returns the puzzle that these make, or none if this level would never deal it.
pub fn recognize(level: Level, rules: Rules, start: Beads, target: Beads) -> Puzzle? {
  claim if result is some(found) {
    suits(level, found) and found.rules == rules and found.start == start and found.target == target
  }

  // This comes first, since a search with a larger limit or more colors might never end.
  wanted = difficulty(level)
  if not wanted.could_draw(rules, start, target) { return none }

  // The full search is slow if the target is far away or out of reach. At par, these two meet.
  near = Set.of(search.necklaces_at_distance(rules, start, wanted.par / 2))
  far = search.necklaces_at_distance(rules, target, wanted.par - wanted.par / 2)
  if not far.any(beads => near.has(beads)) { return none }

  puzzle = try Puzzle.of(rules, start, target)
  if puzzle.par() == wanted.par and is_varied(puzzle) { puzzle } else { none }
}

// Says whether `propose` could draw these, whatever their par.
fn Difficulty.could_draw(self, rules: Rules, start: Beads, target: Beads) -> Bool {
  sides = rules.list.flat_map(rule => [rule.left, rule.right])
  shapes = rules.list.map(rule => (rule.left.size, rule.right.size))
  rules.list.size == @rule_count
    and rules.max_beads == @max_beads
    and shapes.all(shape => rule_shapes.has(shape))
    and shapes.is_sorted()
    and Set.of(sides).size == sides.size
    and (sides + [start, target]).all(beads => beads.all(bead => all_colors[..@colors].has(bead)))
    and min(start.size, target.size) >= min_beads
    and max(start.size, target.size) <= @max_beads
    and [start.size, target.size].any(size => @max_beads - 3 <= size < @max_beads)
}

// Draws rules and one necklace, and then another from among those that are `par` moves away.
fn propose(wanted: Difficulty, edit rng: Rng) -> Puzzle? {
  claim if result is some(made) { wanted.is_met_by(made) }

  colors = all_colors[..wanted.colors]
  list = try random_rules(wanted.rule_count, colors, edit rng)
  rules = Rules { list, max_beads: wanted.max_beads }
  size = rng.between(max(min_beads, wanted.max_beads - 3), wanted.max_beads - 1)
  first = random_beads(size, colors, edit rng)
  distant = search.necklaces_at_distance(rules, first, wanted.par)
  chosen = try rng.choice(distant.filter(beads => beads.size >= min_beads))
  second = necklace.turned(chosen, rng.below(chosen.size))
  proof par_is_the_distance(rules, first, chosen, second, wanted.par)

  // The second is usually the longer, so without this the player would nearly always add beads.
  if rng.chance(0.5) { Puzzle.of(rules, first, second) } else { Puzzle.of(rules, second, first) }
}

// A puzzle is dull if a necklace is all one color, if it opens with little to choose from, or if
// its solution leaves out more than one rule.
fn is_varied(puzzle: Puzzle) -> Bool {
  claim if result {
    has_two_colors(puzzle.start) and has_two_colors(puzzle.target)
  }

  claim if result { has_three_openings(puzzle) }
  claim if result { uses_its_rules(puzzle.solution, puzzle.rules.list.size) }

  openings = puzzle.rules.legal_moves(puzzle.start)
  rules_used = Set.of(puzzle.solution.map(move => move.rule))
  proof three_moves_are_three_openings(puzzle, openings)
  proof at_most_one_is_left_out(puzzle.solution, rules_used.keys(), puzzle.rules.list.size)
  Set.of(puzzle.start).size > 1
    and Set.of(puzzle.target).size > 1
    and openings.size >= min_opening_moves
    and rules_used.size >= max(2, puzzle.rules.list.size - 1)
}

// Returns none if it draws the same side twice, or two sides of a rule that begin alike.
fn random_rules(count: Size, colors: [Bead], edit rng: Rng) -> List<Rule>? {
  claim if result is some(drawn) { drawn.size == count }

  var list = List<Rule>(), sides = Set<Beads>()
  for _ in 0..count {
    (left_size, right_size) = rule_shapes[rng.below(rule_shapes.size)]
    left = random_beads(left_size, colors, edit rng)
    right = random_beads(right_size, colors, edit rng)
    if left[0] == right[0] or sides.has(left) or sides.has(right) { return none }
    sides.extend([left, right])
    list.push(Rule { left, right })
  }

  list.sorted_by(rule => (rule.left.size, rule.right.size))
}

fn random_beads(size: Size, colors: [Bead], edit rng: Rng) -> Beads {
  List.filled_by(size, _ => colors[rng.below(colors.size)])
}
