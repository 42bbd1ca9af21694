// Draws a necklace as a ring of beads on a thread, as large as there's room for.
import math { pi, tau }
import extra/tui { Frame, Style }
import ./necklace { Bead, Beads }
import ./paint

// What to point out on the player's necklace.
pub data Marks {
  cursor: Size? = none,
  // How many beads are in brackets, clockwise from the cursor.
  bracketed: Size = 0,
  // The places where the chosen rule can be played.
  fits: List<Size> = [],
}

// The shapes of a bead, largest first. Its letter goes in the middle.
const shapes: List<List<Text>> = [
  ["  ▄█████▄  ", "▄█████████▄", "███████████", "▀█████████▀", "  ▀█████▀  "],
  ["   ▄▄▄   ", " ▄█████▄ ", " ███████ ", " ▀█████▀ ", "   ▀▀▀   "],
  [" ▄▄▄ ", "█████", " ▀▀▀ "],
  ["███"],
]

// These point out from the center, clockwise from the top.
const arrows = ["↑", "↗", "→", "↘", "↓", "↙", "←", "↖"]

// A cell is about twice as tall as it's wide, so lengths are in columns, and a row is two of them.
data Layout { center: (Int, Int), radius: F64, shape: List<Text> }

// Picks the largest beads that don't touch, so they stay the same size as the necklace grows.
fn Layout.new(frame: Frame, max_beads: Size) -> Layout {
  shape = shapes.first_where(shape => {
    spacing = 2.0 * radius_for(frame, shape) * (pi / F64(max(max_beads, 8))).sin()
    spacing >= F64(width(shape) + 1)
  }) else shapes[shapes.size - 1]

  center = ((frame.columns - 1) / 2, (frame.rows - 1) / 2)
  Layout { center, radius: radius_for(frame, shape), shape }
}

fn width(shape: [Text]) -> Size { shape[0].char_count() }

fn radius_for(frame: Frame, shape: [Text]) -> F64 {
  F64(min((frame.columns - width(shape)) / 2, (frame.rows - shape.size) / 2 * 2))
}

// Returns the point on the thread that's at an angle clockwise from the top.
fn Layout.point(self, angle: F64) -> (F64, F64) {
  // Without the margin, a point between two cells could round differently from its mirror image.
  radius = @radius - 0.001
  (F64(@center.0) + radius * angle.sin(), F64(@center.1) - radius * angle.cos() / 2.0)
}

fn Layout.cell(self, angle: F64) -> (Int, Int) {
  (x, y) = @point(angle)
  (nearest(x), nearest(y))
}

// Returns the cell for a bead's dot or arrow. It's measured from the bead's own cell, since if both
// were rounded from the center, a dot could end up halfway between two beads.
fn Layout.mark_cell(self, angle: F64) -> (Int, Int) {
  (column, row) = @cell(angle)
  inset = F64(width(@shape) / 2 + 2) - 0.001  // with the same margin as in `point`
  (column - nearest(inset * angle.sin()), row + nearest(inset * angle.cos() / 2.0))
}

fn nearest(x: F64) -> Int {
  x.round().to_int() else panic("a place on the screen is finite")
}

// The clasp is between the last bead and the first. It's at the top, unless the whole ring is
// turned clockwise by `spin` beads.
pub fn draw(
  edit frame: Frame,
  beads: Beads,
  max_beads: Size,
  marks: Marks = Marks {},
  spin: F64 = 0.0,
) {
  layout = Layout.new(frame, max_beads)
  draw_thread(edit frame, layout)
  (column, row) = layout.cell(tau * spin / F64(beads.size))
  frame.put(column, row, "∞", Style { bold: true })

  for at, bead in beads {
    angle = tau * (F64(at) + 0.5 + spin) / F64(beads.size)
    is_bracketed =
      marks.cursor is some(cursor) and (at - cursor).floor_mod(beads.size) < marks.bracketed
    draw_bead(edit frame, layout, angle, bead, is_bracketed)

    (mark_column, mark_row) = layout.mark_cell(angle)
    if marks.cursor == at {
      arrow = arrows[nearest(angle / tau * F64(arrows.size)).floor_mod(arrows.size)]
      frame.put(mark_column, mark_row, arrow, Style { bold: true })
    } else if marks.fits.has(at) {
      frame.put(mark_column, mark_row, "•", Style { color: :green })
    }
  }
}

fn draw_bead(edit frame: Frame, layout: Layout, angle: F64, bead: Bead, is_bracketed: Bool) {
  (column, row) = layout.cell(angle)
  for down, line in layout.shape {
    for across, char in line.char_list() {
      if char == ' ' { continue }
      (x, y) = (column - width(layout.shape) / 2 + across, row - layout.shape.size / 2 + down)
      frame.put(x, y, "{char}", Style { color: paint.color(bead) })
    }
  }

  if is_bracketed {
    frame.put(column - 1, row, "[{Char(bead)}]", Style {
      ..paint.letter_style(bead),
      reverse: false,
    })
  } else {
    frame.put(column, row, "{Char(bead)}", paint.letter_style(bead))
  }
}

// A Braille character has four rows of two dots, with a bit for each, so it can draw a fine curve.
const blank_braille: u32 = 0x2800
const braille_bits: [[u32; 2]; 4] = [[0x01, 0x08], [0x02, 0x10], [0x04, 0x20], [0x40, 0x80]]

fn draw_thread(edit frame: Frame, layout: Layout) {
  var cells = Map<(Int, Int), u32>()
  dot_count = nearest(2.0 * tau * layout.radius)
  for dot in 0..dot_count {
    (x, y) = layout.point(tau * F64(dot) / F64(dot_count))
    (across, down) = (nearest(2.0 * x + 0.5), nearest(4.0 * y + 1.5))
    edit code = cells.get_or_insert((across.floor_div(2), down.floor_div(4)), blank_braille)
    code |= braille_bits[down.floor_mod(4)][across.floor_mod(2)]
  }

  for (column, row), code in cells {
    char = Char.of(code) else panic("every Braille pattern is a character")
    frame.put(column, row, "{char}", Style { dim: true })
  }
}
