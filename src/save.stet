// What a save holds. Reading one searches for each par again, and plays the moves again, so that
// nothing in the file is taken on trust.
import json { Json }
import random { Rng }
import ./app { App }
import ./attempt { Attempt, Standing }
import ./game { Game }
import ./levels { Level }
import ./necklace { Bead, Beads, letters }
import ./puzzle { Puzzle }
import ./record { Counts }
import ./rules { Move, Rule, Rules }

// `levels` has an entry for each level, in order.
pub type Save { level: Level, levels: List<SavedLevel> }

// The counts leave out `puzzle`, which is still in progress.
data SavedLevel { solved: Size, at_par: Size, perfect: Size, given_up: Size, puzzle: SavedPuzzle? }

data SavedPuzzle {
  rules: List<(Text, Text)>,
  max_beads: Size,
  start: Text,
  target: Text,
  par: Size,
  moves: List<Move>,
  hints_used: Size,
  has_hint: Bool,  // for the necklace that she has now
  best: Standing,
  had_free_hint: Bool = false,  // Older saves don't have this.
}

Save is Json { is_saved = true }

// At a key a second, this would take 30,000 years. Below it, no count or total can overflow.
const max_count = 1_000_000_000_000

table Flaw     | message: Str {
  unfit        | "a puzzle that it could never deal"
  false_par    | "a false par"
  illegal_move | "an illegal move"
  bad_history  | "hints or a best result that play couldn't have produced"
  bad_counts   | "counts that play couldn't have produced"
  no_puzzle    | "lost its puzzle"
  won_aside    | "a won puzzle that should be finished"
}

// Why a save can't be used.
pub data Damaged { reason: Text }

pub fn Save.of(app: App) -> Save {
  Save {
    level: app.level,
    levels: List.filled_by(levels.last_level, at => saved_level(app, at + 1)),
  }
}

pub fn Save.text(self) -> Text { "{json.encode(self)}\n" }

// An older save spells the same game with other bytes.
pub fn Save.is_in(self, contents: [u8]) -> Bool {
  (json.decode_saved<Save>(contents) == self) catch _ { false }
}

fn saved_level(app: App, level: Level) -> SavedLevel {
  Counts { solved, at_par, perfect, given_up } = app.finished_at(level)
  puzzle = app.attempt_at(level).map(attempt => saved_puzzle(attempt))
  SavedLevel { solved, at_par, perfect, given_up, puzzle }
}

fn saved_puzzle(attempt: Attempt) -> SavedPuzzle {
  puzzle = attempt.game.puzzle
  SavedPuzzle {
    rules: puzzle.rules.list.map(rule => (letters(rule.left), letters(rule.right))),
    max_beads: puzzle.rules.max_beads,
    start: letters(puzzle.start),
    target: letters(puzzle.target),
    par: puzzle.par(),
    moves: attempt.game.moves,
    hints_used: attempt.hints_used,
    has_hint: attempt.hint is not none,
    best: attempt.best,
    had_free_hint: attempt.had_free_hint,
  }
}

// Returns the game as it was saved. Later puzzles are dealt from `rng`.
pub fn restore(contents: [u8], take rng: Rng) -> App {
  // A saved puzzle keeps every rule that a new one does.
  claim if succeeds {
    every level: Level {
      if result.attempt_at(level) is some(attempt) { levels.suits(level, attempt.game.puzzle) }
    }
  }

  save = json.decode_saved<Save>(contents) catch e { fail Damaged { reason: "{e}" } }
  if save.levels.size != levels.last_level {
    fail Damaged { reason: "it doesn't have {levels.last_level} levels" }
  }

  var attempts = Map<Level, Attempt>(), finished = Map<Level, Counts>()
  for level in 1..levels.last_level + 1 {
    invariant every at, kept in attempts { levels.suits(at, kept.game.puzzle) }

    (counts, attempt) = save.levels[level - 1].restore(level, level == save.level) catch flaw {
      fail Damaged { reason: "level {level} has {flaw.message}" }
    }

    finished[level] = counts
    if take attempt is some(kept) { attempts[level] = kept }
  }

  App.resume(save.level, attempts, finished, rng)
}

fn SavedLevel.restore(self, level: Level, is_open: Bool) -> (Counts, Attempt?) {
  claim if succeeds and result.1 is some(attempt) { levels.suits(level, attempt.game.puzzle) }

  if not (@perfect <= @at_par <= @solved <= max_count and @given_up <= max_count) {
    fail Flaw.bad_counts
  }

  counts = Counts { solved: @solved, at_par: @at_par, perfect: @perfect, given_up: @given_up }
  some(saved) = @puzzle else {
    // Once a level has dealt, only leaving it on a win takes its puzzle away.
    if is_open or (@given_up > 0 and @solved == 0) { fail Flaw.no_puzzle }
    return (counts, none)
  }

  attempt = saved.restore(level)
  if attempt.game.is_won() and not is_open { fail Flaw.won_aside }
  (counts, attempt)
}

fn SavedPuzzle.restore(self, level: Level) -> Attempt {
  claim if succeeds { levels.suits(level, result.game.puzzle) }

  puzzle = @recognize(level) else fail Flaw.unfit
  if puzzle.par() != @par { fail Flaw.false_par }
  if @hints_used > max_count { fail Flaw.bad_counts }

  var game = Game.new(puzzle)
  for move in @moves {
    invariant game.stops_at_a_win() and levels.suits(level, game.puzzle)

    if game.is_won() or not game.play(move) { fail Flaw.illegal_move }
  }

  Attempt.resume(game, @hints_used, @had_free_hint, @has_hint, @best) else fail Flaw.bad_history
}

fn SavedPuzzle.recognize(self, level: Level) -> Puzzle? {
  var list = List<Rule>()
  for (left_word, right_word) in @rules {
    (left, right) = (try beads_of(left_word), try beads_of(right_word))
    if left[0] == right[0] { return none }
    list.push(Rule { left, right })
  }

  rules = Rules { list, max_beads: @max_beads }
  levels.recognize(level, rules, try beads_of(@start), try beads_of(@target))
}

fn beads_of(word: Str) -> Beads? {
  var beads = List<Bead>()
  for letter in word.bytes { beads.push(try Bead.of(letter)) }
  Beads.of(beads)
}
