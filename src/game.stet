// One attempt at a puzzle: the moves so far, and the necklace that they've made.
import ./necklace { Beads }
import ./puzzle { Puzzle }
import ./rules { Move }
import ./search

pub type Game {
  pub readonly puzzle: Puzzle,
  pub readonly moves: List<Move>,
  pub readonly beads: Beads,
}

// `moves_left` includes `move` itself.
pub data Hint { move: Move, moves_left: Size }

pub fn Game.new(take puzzle: Puzzle) -> Game { Game { beads: puzzle.start, moves: [], puzzle } }

pub fn Game.is_won(self) -> Bool { necklace.is_same_loop(@beads, @puzzle.target) }

// Returns the necklace that a move would make, or none if it can't be played.
pub fn Game.preview(self, move: Move) -> Beads? { @puzzle.rules.play(@beads, move) }

// Returns false if the move can't be played.
pub fn Game.play(edit self, move: Move) -> Bool {
  @beads = @preview(move) else return false
  @moves.push(move)
  true
}

// Takes back the last move and returns it, or returns none if there hasn't been one.
pub fn Game.undo(edit self) -> Move? {
  last = try @moves.pop()
  @beads = @puzzle.rules.replay(@puzzle.start, @moves) else panic("these moves were played before")
  last
}

// Returns the first move of a shortest route from here, or none if the game is won.
pub fn Game.hint(self) -> Hint? {
  route = search.shortest_route(@puzzle.rules, @beads, @puzzle.target)
    else panic("every move can be reversed, so the puzzle can still be solved")
  Hint { move: try route.first(), moves_left: route.size }
}
