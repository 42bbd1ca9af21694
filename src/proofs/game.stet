// What stays true through a whole game.
part of game

proof fn move_keeps_it_fair(puzzle: Puzzle, before: Beads, after: Beads, spent: Int) {
  require spent >= 0, is_fair(puzzle, before, spent), puzzle.rules.is_step(before, after)
  claim is_fair(puzzle, after, spent + 1)

  puzzle.rules.step_can_be_reversed(before, after)
}

// What `undo` leaves, in a form that a claim can call.
pub fn Game.undone(self) -> Game {
  var game = copy self
  _ = game.undo()
  game
}

// Undo is free: it leaves no trace of the move that it takes back.
pub fn undo_restores_the_game(game: Game, move: Move) -> Bool {
  claim result

  var played = copy game
  if not played.play(move) { return true }
  played.undo() == move and played == game
}
