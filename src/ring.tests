import ./fixtures { beads }
import ./screen

fn drawn(word: Str, size: (Int, Int), marks: Marks = Marks {}, max_beads: Size = 10) -> Text {
  var frame = Frame.new(size)
  draw(edit frame, beads(word), max_beads, marks)
  frame.text()
}

fn read_back(picture: Str, size: (Int, Int)) -> screen.Ring {
  screen.read_ring(picture.lines().map(line => line.pad_end(size.0).char_list()))
}

test "every bead can be read, clockwise from the clasp, at any size" {
  size = each((22, 11), (25, 15), (26, 16), (35, 21), (45, 27), (60, 41), (22, 60), (150, 11))
  word = "RGBYPPBGRY"[..each(1..=10)]
  marks = Marks { cursor: 0, bracketed: 3, fits: [0, 1, 2, 3, 4, 5, 6, 7, 8, 9] }
  picture = drawn(word, size, marks, max_beads: max(word.size, each(6, 10)))
  expect read_back(picture, size).beads == word and picture.count("∞") == 1
  expect picture.count("•") == word.size - 1

  // The clasp is at the top, straight above the center.
  upper_half = picture.lines()[..(size.1 - 1) / 2]
  expect upper_half.any(line => line.char_list().find('∞') == (size.0 - 1) / 2)
}

// Draws the arrow at one bead and a dot at each of the others, and reads them back.
fn expect_readable_marks(size: (Int, Int), bead_count: Size, max_beads: Size, cursor: Size) {
  word = "RGBYPPBGRY"[..bead_count]
  fits: List<Size> = List.filled_by(bead_count, at => at)
  picture = drawn(word, size, Marks { cursor, bracketed: 1, fits }, max_beads)
  dots = fits.filter(at => at != cursor)
  expect read_back(picture, size)
    == screen.Ring { beads: word, arrow: cursor, bracketed: [cursor], dots }
}

test "a dot isn't halfway between two of seven beads, in the smallest window" {
  expect_readable_marks((22, 11), bead_count: 7, max_beads: 8, cursor: 0)
}

// A ring's size is set by its panel's width or by its height, so this tries each of them by itself.
test "each dot and arrow belongs to one bead, at every size of ring" {
  set_time_limit(120s)
  sizes = List.filled_by(45, more => (22 + more, 12 + more / 2))
    + List.filled_by(25, more => (30 + 2 * more, 11 + more))
  max_beads = each(6..=10)
  for size in sizes {
    for bead_count in 1..=max_beads {
      for cursor in 0..bead_count { expect_readable_marks(size, bead_count, max_beads, cursor) }
    }
  }
}

test "brackets go on across the clasp, and an arrow points at the cursor" {
  picture = drawn("RGBY", (25, 15), Marks { cursor: 3, bracketed: 2 })
  expect picture.contains("[Y]") and picture.contains("[R]") and picture.count("[") == 2
  expect picture.contains("↖")
}

test "beads grow with the window" {
  expect drawn("RGB", (22, 11)).contains("█R█") and not drawn("RGB", (22, 11)).contains("██R██")
  expect drawn("RGB", (25, 15)).contains("██R██")
  expect drawn("RGB", (60, 41)).contains("█████R█████")
}
