// What the player has selected, and what she can do. This module knows nothing about keys or the
// screen. The terms that its claims use are in proofs/app.stet.
part proofs/app

import random { Rng }
import ./attempt { Attempt, Standing }
import ./game { Game }
import ./levels { Level }
import ./necklace
import ./puzzle { Puzzle }
import ./record { Counts, counts_for }
import ./rules { Move }
import ./search

const spin_steps = 20
const first_move = Move { rule: 0, at: 0 }

pub type Action =
  | clockwise
  | counterclockwise
  | next_rule
  | previous_rule
  | pick_rule(Size)
  | next_fit
  | apply
  | undo
  | restart
  | rewind
  | hint
  | next_puzzle
  | harder
  | easier
  | help
  | record

// While one of these is open, a key closes it in place of doing its action.
pub type Dialog = help | record | give_up

pub type App {
  pub readonly attempt: Attempt,
  pub readonly level: Level,
  // The puzzles that she has set aside at other levels.
  waiting: Map<Level, Attempt> = Map(),
  // The counts for the puzzles that are over. Those in progress are added by `counts`.
  finished: Map<Level, Counts> = Map(),
  // The cursor and the chosen rule. This is the move that's previewed and applied.
  pub readonly selected: Move = first_move,
  pub readonly dialog: Dialog? = none,
  // After a win, how far her necklace has spun toward the target's position.
  spin_step: Size = 0,
  rng: Rng,
}
  claim @selected.at < @game().beads.size
  claim @selected.rule < @game().puzzle.rules.list.size or @game().puzzle.rules.list.is_empty()
  claim not @waiting.has(@level)
  claim every _, aside in @waiting { not aside.game.is_won() }

pub fn App.new(level: Level, take rng: Rng) -> App {
  claim result.level == level and result.is_fresh()

  puzzle = levels.deal(level, edit rng)
  App.with_puzzle(puzzle, level, rng)
}

pub fn App.with_puzzle(take puzzle: Puzzle, level: Level, take rng: Rng) -> App {
  App { attempt: Attempt.new(puzzle), level, rng }
}

// Opens a level's puzzle, with the others waiting.
pub fn App.resume(
  level: Level,
  take attempts: Map<Level, Attempt>,
  take finished: Map<Level, Counts>,
  take rng: Rng,
) -> App {
  require attempts.has(level)
  require attempts.all((other, aside) => other == level or not aside.game.is_won())

  attempt = attempts.swap_remove(level) else never
  App { attempt, level, waiting: attempts, finished, rng }
}

pub fn App.game(self) -> read Game { @attempt.game }

// Returns the puzzle that a level has in progress, whether it's on the screen or set aside.
pub fn App.attempt_at(self, level: Level) -> read Attempt? {
  if level == @level { @attempt } else { @waiting.get(level) }
}

pub fn App.finished_at(self, level: Level) -> Counts { @finished.get(level) else Counts {} }

// Returns her record at a level, in which a puzzle counts from the moment that it's won.
pub fn App.counts(self, level: Level) -> Counts {
  claim @score(level) == Score {
    solved: result.solved,
    at_par: result.at_par,
    perfect: result.perfect,
    given_up: result.given_up,
  }

  @finished_at(level).plus(counts_for(@attempt_at(level)?.best else :untouched))
}

pub fn App.act(edit self, action: Action) {
  // What each action does to each part of the state is spelled out in proofs/app.stet.
  claim is_game_right(action, old self, self)
  claim is_selection_right(action, old self, self)
  claim are_hints_right(action, old self, self)
  claim are_levels_right(action, old self, self)
  claim is_record_right(action, old self, self)

  // The screen is frozen during a search, so only a new puzzle or a new hint may start one.
  claim if not asks_for_another(action)
      and not rewinds(action, old self)
      and @attempt.hints_used == old @attempt.hints_used {
    search.shortest_route never called
  }

  match action {
    :help => @dialog = :help
    :record => @dialog = :record
    :undo => @undo()
    :restart => while not @game().moves.is_empty() { @undo() }
    :rewind => if @attempt.can_rewind() { (@selected, @spin_step) = (@attempt.rewind(), 0) }
    :next_puzzle if @attempt.best is :begun => @dialog = :give_up
    :next_puzzle => if @game().is_won() and @level < levels.last_level {
      @go_to(@level + 1)
    } else {
      @deal()
    }
    :harder => if @level < levels.last_level { @go_to(@level + 1) }
    :easier => if @level > 1 { @go_to(@level - 1) }

    // The rest are ignored after a win, so that a stray key can't spoil it.
    _ if @game().is_won() => {}
    :clockwise => @selected.at = (@selected.at + 1) % @game().beads.size
    :counterclockwise => @selected.at = (@selected.at - 1).floor_mod(@game().beads.size)
    :next_rule => @selected.rule = (@selected.rule + 1) % @rule_count()
    :previous_rule => @selected.rule = (@selected.rule - 1).floor_mod(@rule_count())
    :pick_rule(rule) => if rule < @rule_count() { @selected.rule = rule }
    :next_fit => @go_to_next_fit()
    :apply => @apply()
    :hint => @selected = @attempt.take_hint()
  }
}

pub fn App.go_to(edit self, level: Level) {
  claim @level == level
  claim if level == old @level { identical(self, old self) } else { @has_come_from(old self) }
  claim every other: Level { @score(other) == (old self).score(other) }

  if level == @level { return }
  next = @waiting.swap_remove(level) else Attempt.new(levels.deal(level, edit @rng))
  if @game().is_won() { @finish() } else { @waiting[@level] = @attempt }
  @level = level
  @put_on_screen(next)
}

// She has been asked, and has said yes.
pub fn App.give_up(edit self) {
  require @attempt.best is :begun
  claim @level == old @level and @is_fresh() and @waiting == old @waiting and @dialog is none
  claim every level: Level {
    was = (old self).score(level)
    @score(level) == if level == @level { Score { ..was, given_up: was.given_up + 1 } } else { was }
  }

  @finished[@level] = @finished_at(@level).plus(Counts { given_up: 1 })
  @deal()
  @dialog = none
}

pub fn App.close_dialog(edit self) {
  claim identical(self, App { ..old self, dialog: none })

  @dialog = none
}

pub fn App.is_spinning(self) -> Bool { @game().is_won() and @spin_step < spin_steps }

pub fn App.advance_spin(edit self) {
  claim identical(self, App { ..old self, spin_step: @spin_step })

  @spin_step += 1
}

// Returns how many beads clockwise to draw her necklace from its usual position. After a win, it
// spins the short way round until it lines up with the target.
pub fn App.spin(self) -> F64 {
  target = @game().puzzle.target
  var ways = List<Int>()
  for places in 0..target.size {
    if necklace.turned(target, places) == @game().beads {
      ways.extend([places, places - target.size])
    }
  }

  short_way = ways.min_by(way => way.abs()) else return 0.0  // She hasn't won.
  F64(short_way) * F64(@spin_step) / F64(spin_steps)
}

// Returns each place where the chosen rule can be played, clockwise from the clasp.
pub fn App.places_that_fit(self) -> List<Size> {
  claim every at: Size {
    result.has(at) == @game().puzzle.rules.allows(@game().beads, Move { rule: @selected.rule, at })
  }

  legal = @game().puzzle.rules.legal_moves(@game().beads)
  legal.filter(move => move.rule == @selected.rule).map(move => move.at)
}

fn App.rule_count(self) -> Size { @game().puzzle.rules.list.size }

// Call this as the puzzle on the screen is dropped, so that it stays in the record.
fn App.finish(edit self) { @finished[@level] = @counts(@level) }

fn App.deal(edit self) {
  @finish()
  next = Attempt.new(levels.deal(@level, edit @rng))
  @put_on_screen(next)
}

fn App.put_on_screen(edit self, take attempt: Attempt) {
  (@attempt, @selected, @spin_step) = (attempt, first_move, 0)
}

fn App.go_to_next_fit(edit self) {
  places = @places_that_fit()
  @selected.at = places.first_where(at => at > @selected.at) else places.first() else return
}

fn App.apply(edit self) {
  proved require not @game().is_won()

  if not @attempt.play(@selected) { return }
  @selected.at = @selected.landing(@attempt.game.beads)
}

fn App.undo(edit self) {
  @selected = @attempt.undo() else return
  @spin_step = 0
}
