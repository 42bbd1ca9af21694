// What the screen shows, and what each key does.
import extra/term_ui as ui
import ./necklace { Beads }

pub fn show(edit beads: Beads) {
  ui.panel("Yours", height: :fill, () => ui.label(necklace.letters(beads)))
  if ui.is_pressed(:right, help: "turn") { beads = necklace.turned(beads, 1 % beads.size) }
  if ui.is_pressed(:char('q'), help: "quit") { ui.quit() }
  ui.key_help()
}
