// A move can be reversed, and doesn't depend on where the clasp is.
part of rules

pub proof fn Rules.step_can_be_reversed(self, before: Beads, after: Beads) {
  require @is_step(before, after), before.size <= @max_beads
  claim @is_step(after, before)

  prove every move: Move, at: Size {
    if @makes(before, move, after)
        and at < after.size
        and @list[move.rule].connects(read_from(before, move.at), read_from(after, at)) {
      @is_step(after, before)
    }
  } by {
    prove @makes(after, Move { rule: move.rule, at }, before)
  }
}

pub proof fn Rules.step_from_a_turn(self, before: Beads, turn: Beads, after: Beads) {
  require @is_step(before, after), is_turn(turn, before)
  claim @is_step(turn, after)

  prove every move: Move {
    if @makes(before, move, after) { @is_step(turn, after) }
  } by {
    necklace.turns_add_up(turn, before, read_from(before, move.at))
    prove every at in 0..turn.size {
      if read_from(turn, at) == read_from(before, move.at) { @is_step(turn, after) }
    } by {
      prove @makes(turn, Move { rule: move.rule, at }, after)
    }
  }
}

pub proof fn Rules.move_to_a_turn(self, before: Beads, move: Move, after: Beads, turn: Beads) {
  require @makes(before, move, after), is_turn(after, turn)
  claim @makes(before, move, turn)

  necklace.turns_go_both_ways(after, turn)
  prove every at in 0..after.size { is_turn(turn, read_from(after, at)) } by {
    necklace.turns_add_up(turn, after, read_from(after, at))
  }
}

pub proof fn Rules.step_to_a_turn(self, before: Beads, after: Beads, turn: Beads) {
  require @is_step(before, after), is_turn(after, turn)
  claim @is_step(before, turn)

  prove every move: Move {
    if @makes(before, move, after) { @makes(before, move, turn) }
  } by {
    @move_to_a_turn(before, move, after, turn)
  }
}
