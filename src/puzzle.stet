// A puzzle that has a solution. Its par can only come from the search.
import ./necklace { Beads }
import ./rules { Move, Rules }
import ./search

pub type Puzzle {
  pub readonly rules: Rules,
  pub readonly start: Beads,
  pub readonly target: Beads,
  pub readonly solution: List<Move>,
}
  claim @start.size <= @rules.max_beads and @target.size <= @rules.max_beads
  // It can be solved in par, and in no fewer moves.
  claim search.is_fewest(@rules, @start, @target, @solution.size)
  claim search.solves(@rules, @start, @solution, @target)

// Returns none if a necklace is over the length limit, or there's no solution.
pub fn Puzzle.of(rules: Rules, start: Beads, target: Beads) -> Puzzle? {
  claim if result is some(made) {
    made.rules == rules and made.start == start and made.target == target
  }

  claim if result is none and start.size <= rules.max_beads and target.size <= rules.max_beads {
    every moves: Int { not search.is_within(rules, start, target, moves) }
  }

  if start.size > rules.max_beads or target.size > rules.max_beads { return none }
  Puzzle { rules, start, target, solution: try search.shortest_route(rules, start, target) }
}

pub fn Puzzle.par(self) -> Size {
  claim search.is_fewest(@rules, @start, @target, result)

  @solution.size
}
