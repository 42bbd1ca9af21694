// Why a dealt puzzle has its level's par, and why the counts in `is_varied` give what's promised.
part of levels

// It's as far from a turn of `distant` to `first`, and as far back again.
proof fn par_is_the_distance(rules: Rules, first: Beads, distant: Beads, turn: Beads, moves: Int) {
  require is_fewest(rules, distant, first, moves), is_turn(distant, turn)
  claim every par: Int {
    if first.size <= rules.max_beads
        and turn.size <= rules.max_beads
        and (is_fewest(rules, first, turn, par) or is_fewest(rules, turn, first, par)) {
      par == moves
    }
  } by {
    necklace.turns_go_both_ways(distant, turn)
    search.within_from_a_turn(rules, distant, turn, first, moves)
    if is_within(rules, first, turn, par) { search.route_can_be_reversed(rules, first, turn, par) }

    search.more_moves_will_do(rules, distant, first, par, moves - 1)
    search.more_moves_will_do(rules, turn, first, moves, par - 1)
  }
}

proof fn three_moves_are_three_openings(puzzle: Puzzle, moves: [Move]) {
  require moves.all_distinct(move => move)
  require every move in moves { puzzle.rules.allows(puzzle.start, move) }
  claim if moves.size >= 3 { has_three_openings(puzzle) }
}

// If two rules were left out, they and the ones that are used would be more than there are.
proof fn at_most_one_is_left_out(route: [Move], used: [Int], rule_count: Int) {
  require used.all_distinct(rule => rule)
  require every rule in used { 0 <= rule < rule_count and has_rule(route, rule) }
  claim if used.size >= max(2, rule_count - 1) { uses_its_rules(route, rule_count) }

  if used.size >= max(2, rule_count - 1) {
    prove every a in 0..rule_count, b in 0..a { used.has(a) or used.has(b) } by {
      if not used.has(a) and not used.has(b) {
        pigeonhole_in_range(used + [a, b], rule => rule, 0, rule_count)
      }
    }
  }
}
