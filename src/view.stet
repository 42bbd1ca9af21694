// The screen: two necklaces with the rules beside them, and a preview of the selected move below.
import extra/term_ui as ui
import extra/tui { Run, Style }
import ./app { App }
import ./keys
import ./levels
import ./necklace { Bead }
import ./paint
import ./record { Counts }
import ./ring
import ./rules { Move }

const rules_width = 25
const min_columns = 74
const min_rows = 20
const spin_period = 40ms

const strong = Style { bold: true }
const muted = Style { dim: true }
const good = Style { color: :green, bold: true }
const bad = Style { color: :red, bold: true }

// `is_unsaved` says that her last change couldn't be saved.
pub fn show(edit app: App, is_unsaved: Bool) {
  if ui.is_pressed(keys.quit) { ui.quit() }
  if app.is_spinning() and ui.every("spin", spin_period) { app.advance_spin() }

  ui.with_size((columns, rows) => {
    // The game takes no keys while it's hidden, or Enter would make a swap that she hadn't seen.
    if columns < min_columns or rows < min_rows {
      return ui.text("Make the window at least {min_columns} by {min_rows}, or press q to quit.")
    }

    ui.intercept_keys(event => keys.handle(edit app, event))
    board(app, is_unsaved, columns)
    match app.dialog {
      some(:help) => help_dialog(is_unsaved)
      some(:record) => record_dialog(app)
      some(:give_up) => give_up_dialog()
      none => {}
    }
  })
}

fn board(app: App, is_unsaved: Bool, columns: Size) {
  score_line(app, is_unsaved)
  ui.row(height: :fill, () => {
    necklaces(app, (columns - rules_width) / 2)
    rule_list(app)
  })

  if app.game().is_won() { result_panel(app) } else { preview(app) }
  ui.label(" {advice(app)}", style: strong)
  key_line(app)
}

fn score_line(app: App, is_unsaved: Bool) {
  ui.row(gap: 3, padding: (1, 0), () => {
    ui.label("Necklace Swap", style: strong)
    ui.label("Level {app.level}")
    save_notice(is_unsaved)
    ui.spacer()
    ui.label("Moves {app.game().moves.size}", style: strong)
    ui.label("Par {app.game().puzzle.par()}", style: strong)
  })
}

fn save_notice(is_unsaved: Bool) {
  if is_unsaved { ui.label("Not saved", style: bad) }
}

// The two panels are the same size, so that their beads are too.
fn necklaces(app: App, width: Size) {
  max_beads = app.game().puzzle.rules.max_beads
  border = if app.game().is_won() { good } else { Style {} }
  title = "Yours: {app.game().beads.size}/{max_beads} beads"
  ui.panel(title, width: :fixed(width), border_style: border, () => {
    ui.canvas(
      (edit frame) => ring.draw(edit frame, app.game().beads, max_beads, marks(app), app.spin())
    )
  })

  ui.panel("Target", width: :fixed(width), border_style: border, () => {
    ui.canvas((edit frame) => ring.draw(edit frame, app.game().puzzle.target, max_beads))
  })
}

// The brackets are on the beads that would be swapped, or else just on the one at the cursor.
fn marks(app: App) -> ring.Marks {
  if app.game().is_won() { return ring.Marks {} }
  swap = app.game().puzzle.rules.matching_swap(app.game().beads, app.selected)
  ring.Marks {
    cursor: app.selected.at,
    bracketed: swap?.from.size else 1,
    fits: app.places_that_fit(),
  }
}

// A tick marks each rule that can be played at the cursor.
fn rule_list(app: App) {
  ui.panel("Rules", width: :fill, gap: 1, padding: (0, 1), () => {
    for index, rule in app.game().puzzle.rules.list {
      is_chosen = index == app.selected.rule
      fits = app.game().preview(Move { rule: index, at: app.selected.at }) is not none
      number = if is_chosen { "▸{index + 1} " } else { " {index + 1} " }
      line(
        [Run { text: number, style: if is_chosen { strong } else { muted } }]
          + padded(rule.left, 3)
          + [Run { text: " ↔ " }]
          + padded(rule.right, 2)
          + [Run { text: if fits and not app.game().is_won() { " ✓" } else { "" }, style: good }]
      )
    }
  })
}

// Both necklaces are read from the cursor, so that the beads which don't change line up.
fn preview(app: App) {
  ui.panel("Preview", height: :fixed(4), padding: (1, 0), () => {
    rules = app.game().puzzle.rules
    move = app.selected
    swap = rules.matching_swap(app.game().beads, move)
      else return ui.label("Rule {move.rule + 1} doesn't match at this bead.", style: muted)

    after = app.game().preview(move)
      else return ui.label("No room: a necklace can't have more than {rules.max_beads} beads.")

    width = max(swap.from.size, swap.to.size)
    is_target = necklace.is_same_loop(after, app.game().puzzle.target)
    line(preview_row("Now  ", necklace.turned(app.game().beads, move.at), swap.from.size, width))
    line(
      preview_row("After", necklace.turned(after, move.landing(after)), swap.to.size, width)
        + [Run { text: if is_target { "  That's the target!" } else { "" }, style: good }]
    )
  })
}

// Brackets the first `swapped` beads, in a space that's `width` beads wide.
fn preview_row(title: Str, beads: [Bead], swapped: Size, width: Size) -> List<Run> {
  [Run { text: "{title} [" }]
    + padded(beads[..swapped], width)
    + [Run { text: "]" }]
    + paint.strip(beads[swapped..])
}

fn result_panel(app: App) {
  moves = app.game().moves.size
  over = moves - app.game().puzzle.par()
  hints = app.attempt.hints_used
  help = if hints > 0 { ", with {hints.with_noun("hint", "hints")}" } else { "" }
  verdict = if app.attempt.standing() is :perfect {
    "That's par: there's no shorter way! A perfect win."
  } else if over == 0 {
    "That's par: there's no shorter way!"
  } else {
    "That's {over} over par."
  }

  ui.panel("Result", height: :fixed(4), padding: (1, 0), border_style: good, () => {
    ui.label("Solved in {moves} moves{help}. {verdict}", style: good)
    numbers = app.game().moves.map(move => "{move.rule + 1}")
    ui.label("Your rules: {numbers.join(" ")}", style: muted)
  })
}

fn advice(app: App) -> Text {
  if app.game().is_won() {
    if app.level == levels.last_level {
      return "That was the last level. Press n for another like it."
    }

    return "Press n for level {app.level + 1}."
  }

  if app.attempt.hint is some(hint) and hint.move == app.selected {
    is_on_par = app.game().makes_par_by(hint)
    outlook = if is_on_par { "You can still make par." } else { "To make par, undo instead." }
    left = hint.moves_left.with_noun("move", "moves")
    return "Hint: use rule {hint.move.rule + 1} here, with {left} to go. {outlook}"
  }

  if app.game().preview(app.selected) is not none { return "Press Enter to make this swap." }
  rule = app.selected.rule + 1
  if app.places_that_fit().is_empty() {
    return "Rule {rule} doesn't fit anywhere now. Try another."
  }

  "Press Tab to go to a place where rule {rule} fits."
}

fn key_line(app: App) {
  var shortcuts: List<(Str, Str)> = if app.game().is_won() {
    [("n", "next puzzle"), ("u", "undo"), ("r", "restart"), ("q", "quit")]
  } else {
    [
      ("←→", "move"),
      ("↑↓", "rule"),
      ("Enter", "swap"),
      ("u", "undo"),
      ("h", "hint"),
      ("n", "new"),
      ("?", "help"),
      ("q", "quit"),
    ]
  }

  if app.attempt.can_rewind() { shortcuts.insert(1, ("b", "back to where you lost par")) }
  line(shortcuts.flat_map(((key, meaning)) => [
    Run { text: " {key} ", style: strong },
    Run { text: "{meaning} ", style: muted },
  ]))
}

fn help_dialog(is_unsaved: Bool) {
  ui.dialog("help", "How to play", width: :fixed(68), () => {
    ui.text(
      "Make your necklace into the target in as few moves as you can. It may end up turned, but "
        + "not flipped. A rule works both ways, on the beads that run clockwise from the arrow, "
        + "even across the clasp (∞). A dot marks each other place where it fits."
    )

    ui.separator()
    for (names, meaning) in keys.descriptions {
      line([Run { text: names.pad_end(16), style: strong }, Run { text: meaning }])
    }

    ui.row(() => {
      save_notice(is_unsaved)  // In the smallest window, the help covers the one at the top.
      ui.spacer()
      ui.label("Press any key.", style: muted)
    })
  })
}

fn give_up_dialog() {
  ui.dialog("give up", "Give up this puzzle?", () => {
    ui.label("Press y to give it up for a new one.")
    ui.label("Any other key keeps it.")
  })
}

fn record_dialog(app: App) {
  ui.dialog("record", "Your record", width: :fixed(68), () => {
    record_row("Level", ["Solved", "At par", "Perfect", "Given up"], strong)
    var total = Counts {}
    for level in 1..=levels.last_level {
      record_row("{level}", cells(app.counts(level)), Style {})
      total = total.plus(app.counts(level))
    }

    ui.separator()
    record_row("Total", cells(total), strong)
    ui.label("Press any key.", style: muted, align: :right)
  })
}

fn cells(counts: Counts) -> List<Text> {
  [counts.solved, counts.at_par, counts.perfect, counts.given_up].map(count => "{count}")
}

fn record_row(title: Str, cells: [Text], style: Style) {
  ui.label(title.pad_start(5) + cells.map(cell => cell.pad_start(14)).join(""), style: style)
}

fn padded(beads: [Bead], width: Size) -> List<Run> {
  paint.strip(beads) + [Run { text: " ".repeat(paint.bead_width * max(width - beads.size, 0)) }]
}

fn line(take runs: List<Run>) { ui.styled_text(runs, wraps: false) }
