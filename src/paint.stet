// How beads look in a line of text.
import extra/tui { Color, Run, Style }
import ./necklace { Bead }

// These differ in brightness as well as hue, and a black letter can be read on each.
pub table color(bead: Bead) -> Color {
  'R' => :numbered(203)
  'G' => :numbered(77)
  'B' => :numbered(75)
  'Y' => :numbered(226)
  'P' => :numbered(177)
}

// Black on the bead's color. It's written in reverse so that a bead is still solid without color.
pub fn letter_style(bead: Bead) -> Style {
  Style { color: color(bead), background: :numbered(16), reverse: true, bold: true }
}

pub const bead_width = 3

pub fn strip(beads: [Bead]) -> List<Run> {
  beads.flat_map(bead => [
    Run { text: "▐", style: Style { color: color(bead) } },
    Run { text: "{Char(bead)}", style: letter_style(bead) },
    Run { text: "▌", style: Style { color: color(bead) } },
  ])
}
