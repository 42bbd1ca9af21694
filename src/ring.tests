import ./fixtures { beads }

fn drawn(word: Str, size: (Int, Int), marks: Marks = Marks {}, max_beads: Size = 10) -> Text {
  var frame = Frame.new(size)
  draw(edit frame, beads(word), max_beads, marks)
  frame.text()
}

// Reads the letters in a picture by their angle around its center, clockwise from the top.
fn read_clockwise(picture: Str, size: (Int, Int)) -> Text {
  var found = List<(F64, Char)>()
  for row, line in picture.lines() {
    for column, char in line.char_list() {
      if char is not 'A'..='Z' { continue }
      (x, y) = (F64(column - (size.0 - 1) / 2), F64(row - (size.1 - 1) / 2))
      found.push(((-x).atan2(y), char))
    }
  }

  found.sorted_by(((angle, _)) => angle).map(((_, char)) => "{char}").join("")
}

test "every bead can be read, clockwise from the clasp, at any size" {
  size = each((22, 11), (25, 15), (26, 16), (35, 21), (45, 27), (60, 41), (22, 60), (150, 11))
  word = "RGBYPPBGRY"[..each(1..=10)]
  marks = Marks { cursor: 0, bracketed: 3, fits: [0, 1, 2, 3, 4, 5, 6, 7, 8, 9] }
  picture = drawn(word, size, marks, max_beads: max(word.size, each(6, 10)))
  expect read_clockwise(picture, size) == word and picture.count("∞") == 1
  expect picture.count("•") == word.size - 1
}

test "brackets go on across the clasp, and an arrow points at the cursor" {
  picture = drawn("RGBY", (25, 15), Marks { cursor: 3, bracketed: 2 })
  expect picture.contains("[Y]") and picture.contains("[R]") and picture.count("[") == 2
  expect picture.contains("↖")
}

test "beads grow with the window" {
  expect drawn("RGB", (22, 11)).contains("█R█") and not drawn("RGB", (22, 11)).contains("██R██")
  expect drawn("RGB", (25, 15)).contains("██R██")
  expect drawn("RGB", (60, 41)).contains("█████R█████")
}
