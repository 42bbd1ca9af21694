// A puzzle that has a solution. Its par can only come from the search.
import ./necklace { Beads }
import ./rules { Move, Rules }
import ./search

pub type Puzzle {
  pub readonly rules: Rules,
  pub readonly start: Beads,
  pub readonly target: Beads,
  pub readonly solution: List<Move>,
}

// Returns none if a necklace is over the length limit, or there's no solution.
pub fn Puzzle.of(rules: Rules, start: Beads, target: Beads) -> Puzzle? {
  if start.size > rules.max_beads or target.size > rules.max_beads { return none }
  Puzzle { rules, start, target, solution: try search.shortest_route(rules, start, target) }
}

pub fn Puzzle.par(self) -> Size { @solution.size }
