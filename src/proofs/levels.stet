// Why the counts in `is_varied` give what's promised of a dealt puzzle.
part of levels

proof fn three_moves_are_three_openings(puzzle: Puzzle, moves: [Move]) {
  require moves.all_distinct(move => move)
  require every move in moves { puzzle.rules.allows(puzzle.start, move) }
  claim if moves.size >= 3 { has_three_openings(puzzle) }

  if moves.size >= 3 {
    prove moves[0] != moves[1] and moves[1] != moves[2] and moves[0] != moves[2]
    prove puzzle.rules.allows(puzzle.start, moves[0])
    prove puzzle.rules.allows(puzzle.start, moves[1])
    prove puzzle.rules.allows(puzzle.start, moves[2])
  }
}

// If two rules were left out, they and the ones that are used would be more than there are.
proof fn at_most_one_is_left_out(route: [Move], used: [Int], rule_count: Int) {
  require used.all_distinct(rule => rule)
  require every rule in used { 0 <= rule < rule_count and has_rule(route, rule) }
  claim if used.size >= max(2, rule_count - 1) { uses_its_rules(route, rule_count) }

  if used.size >= max(2, rule_count - 1) {
    prove used[0] != used[1] and has_rule(route, used[0]) and has_rule(route, used[1])
    prove every a in 0..rule_count, b in 0..a { used.has(a) or used.has(b) } by {
      if not used.has(a) and not used.has(b) {
        pigeonhole_in_range(used + [a, b], rule => rule, 0, rule_count)
      }
    }
  }
}
