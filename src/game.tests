import random
import ./fixtures { beads, puzzle_of, sample_puzzle, world_of }
import ./levels
import ./necklace { letters }

fn sample() -> Game { Game.new(sample_puzzle()) }

test "a turned copy of the target wins" {
  var game = sample()
  expect game.play(Move { rule: 0, at: 3 }) and not game.is_won()
  expect game.play(Move { rule: 1, at: 2 }) and game.is_won()
  expect game.beads == beads("PY") and game.moves.size == game.puzzle.par()
  expect game.hint() is none
}

test "a move that's refused costs nothing" {
  var game = sample()
  expect not game.play(Move { rule: 1, at: 0 }) and game == sample()
}

test "there's nothing to undo at the start" {
  var game = sample()
  expect game.undo() is none and game == sample()
}

test "a hint starts from the necklace that the player has now" {
  var game = sample()
  expect game.hint() == Hint { move: Move { rule: 0, at: 3 }, moves_left: 2 }
  expect game.play(Move { rule: 0, at: 1 })
  expect game.hint()?.moves_left == 3
}

// Deals one of the first levels, which the model can search quickly.
fn dealt(edit rng: random.Rng) -> Game { Game.new(levels.deal(rng.between(1, 4), edit rng)) }

fn play_at_random(edit game: Game, edit rng: random.Rng) -> Move {
  move = rng.choice(game.puzzle.rules.legal_moves(game.beads)) else panic("there's no move")
  expect game.play(move)
  move
}

test "undo goes back through exactly the same games" (seed: u64) {
  var rng = random.new(seed), past = List<(Game, Move)>()
  var game = dealt(edit rng)
  for _ in 0..10 {
    before = copy game
    past.push((before, play_at_random(edit game, edit rng)))
  }

  for (before, move) in reverse past { expect game.undo() == move and game == before }
}

test "after any detour, hints win in as few moves as a plain search" (seed: u64) {
  var rng = random.new(seed)
  var game = dealt(edit rng)
  for _ in 0..rng.below(20) { _ = play_at_random(edit game, edit rng) }

  distances = world_of(game.puzzle.rules).distances(letters(game.beads))
  for moves_left in reverse 1..=distances[letters(game.puzzle.target)] {
    hint = game.hint() else panic("there's no hint")
    expect hint.moves_left == moves_left and game.play(hint.move)
  }

  expect game.is_won() and game.moves.size >= game.puzzle.par()
}

test "par is lost at the first mistake, even one that takes her no farther from the target" {
  var game = Game.new(puzzle_of("R=G G=B R=B B=Y P=R", 1, "P", "Y"))
  expect game.moves_on_par() == 0
  for rule in [4, 0, 1, 3] {
    expect game.play(Move { rule, at: 0 }) and game.moves_on_par() == 1
  }

  expect game.is_won() and game.puzzle.par() == 3
}

test "par is lost where a plain search says, whichever shortest route she was on" (seed: u64) {
  set_time_limit(120s)
  var rng = random.new(seed)
  var game = dealt(edit rng)
  var words: List<Text> = [letters(game.beads)]
  for _ in 0..rng.below(8) {
    if rng.chance(0.5) and game.hint() is some(hint) {
      expect game.play(hint.move)
    } else {
      _ = play_at_random(edit game, edit rng)
    }

    words.push(letters(game.beads))
  }

  mistake = world_of(game.puzzle.rules).first_mistake(words, letters(game.puzzle.target))
  expect game.moves_on_par() == (mistake else game.moves.size)
}
