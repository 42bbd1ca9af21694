// A move can be reversed, and doesn't depend on where the clasp is.
part of rules

pub proof fn step_can_be_reversed(rules: Rules, before: Beads, after: Beads) {
  require rules.is_step(before, after), before.size <= rules.max_beads
  claim rules.is_step(after, before)

  prove every move: Move, at: Size {
    if rules.makes(before, move, after)
        and at < after.size
        and rules.list[move.rule].connects(read_from(before, move.at), read_from(after, at)) {
      rules.is_step(after, before)
    }
  } by {
    prove rules.list[move.rule].connects(read_from(after, at), read_from(before, move.at))
    prove rules.makes(after, Move { rule: move.rule, at }, before)
  }
}

pub proof fn step_from_a_turn(rules: Rules, before: Beads, turn: Beads, after: Beads) {
  require rules.is_step(before, after), is_turn(turn, before)
  claim rules.is_step(turn, after)

  prove every move: Move {
    if rules.makes(before, move, after) { rules.is_step(turn, after) }
  } by {
    necklace.turns_add_up(turn, before, read_from(before, move.at))
    prove every at in 0..turn.size {
      if read_from(turn, at) == read_from(before, move.at) { rules.is_step(turn, after) }
    } by {
      prove rules.makes(turn, Move { rule: move.rule, at }, after)
    }
  }
}

pub proof fn step_to_a_turn(rules: Rules, before: Beads, after: Beads, turn: Beads) {
  require rules.is_step(before, after), is_turn(after, turn)
  claim rules.is_step(before, turn)

  necklace.turns_go_both_ways(after, turn)
  prove every at in 0..after.size { is_turn(turn, read_from(after, at)) } by {
    necklace.turns_add_up(turn, after, read_from(after, at))
  }

  prove every move: Move {
    if rules.makes(before, move, after) { rules.makes(before, move, turn) }
  }
}
