// Reads the screen as a player would. It works on text, and calls none of the program's code.
import math { tau }
import ./model { World, turns }

// Places count clockwise from the clasp. A dot or the arrow belongs to the bead that's nearest.
pub data Ring { beads: Text, arrow: Size?, bracketed: List<Size>, dots: List<Size> }

pub data RuleRow { left: Text, right: Text, is_chosen: Bool, is_ticked: Bool }

pub data Screen {
  level: Int,
  moves: Int,
  par: Int,
  bead_count: Int,
  max_beads: Size,
  yours: Ring,
  target: Ring,
  rules: List<RuleRow>,
  // The two rows of the preview or the result, with a bare letter for each bead.
  panel: List<Text>,
  advice: Text,
  key_line: Text,
}

// Whatever she can type at: the view by itself, or the whole program.
pub trait Keyboard {
  // Types the keys, and returns the text on the screen once they've all been answered.
  press(edit self, keys: Str) -> Text
}

// Types the keys, and reads the screen. No dialog may be covering it.
pub fn Keyboard.read_after(edit self, keys: Str) -> Screen { read(@press(keys)) }

// Opens the record, and closes it again. Returns the four counts in its row for a level, or for
// "Total", as in "1 1 0 0".
pub fn Keyboard.counts(edit self, title: Str) -> Text {
  row = record_row(@press("p"), title)
  _ = @press("p")
  row
}

pub fn read(text: Str) -> Screen {
  lines = text.lines()
  corners = lines[1].char_list()
  edges = range_of(corners.size).filter(column => corners[column] is '╭' | '╮')
  inside = lines[2..lines.size - 7].map(line => line.char_list())
  panels = [0, 2, 4].map(at => inside.map(row => copy row[edges[at] + 1..edges[at + 1]]))
  Screen {
    level: number_after(lines[0], "Level "),
    moves: number_after(lines[0], "Moves "),
    par: number_after(lines[0], "Par "),
    bead_count: number_after(lines[1], "Yours: "),
    max_beads: number_after(lines[1], "/"),
    yours: read_ring(panels[0]),
    target: read_ring(panels[1]),
    rules: read_rules(panels[2]),
    panel: lines[lines.size - 5..lines.size - 3].map(line => bare(line)),
    advice: lines[lines.size - 2].trim(),
    key_line: lines[lines.size - 1].trim(),
  }
}

fn record_row(text: Str, title: Str) -> Text {
  (_, some(rows)) = text.cut_text("Given up") else panic("the record isn't open")
  for row in rows.lines() {
    for cell in row.split_text("│") {
      words = cell.words().map(word => "{word}")
      if words.size == 5 and words[0] == title { return words[1..].join(" ") }
    }
  }

  panic("the record has no row for {title}")
}

pub fn Screen.world(self) -> World {
  words = @rules.map(rule => "{rule.left}={rule.right}")
  World { rules: words.join(" "), max_beads: @max_beads }
}

// Returns the position of the one rule that's marked as chosen.
pub fn Screen.chosen(self) -> Size {
  expect @rules.count(rule => rule.is_chosen) == 1
  @rules.find_where(rule => rule.is_chosen) else panic("no rule is chosen")
}

pub fn Screen.is_won(self) -> Bool { turns(@target.beads).has(@yours.beads) }

pub fn Screen.offers(self, key: Str) -> Bool { @key_line.words().has(key) }

// Returns her necklace, read clockwise from the arrow.
pub fn Screen.ahead(self) -> Text {
  turns(@yours.beads)[@yours.arrow else panic("there's no arrow")]
}

// Returns the necklace in the preview's After row, if there is one.
pub fn Screen.after_row(self) -> Text? {
  row = try @panel[1].strip_prefix("After [")
  row.cut(' ').0.replace("]", "")
}

// Returns the keys for a swap that gives a necklace that's wanted.
pub fn Screen.keys_to_make(self, is_wanted: fn(Str) -> Bool) -> Text {
  for steps, word in turns(@ahead()) {
    for rule in 0..@rules.size {
      made = @world().swapped(rule, word) else continue
      if is_wanted(made) { return "{"d".repeat(steps)}{rule + 1}\r" }
    }
  }

  panic("no swap gives a necklace that's wanted")
}

fn range_of(size: Size) -> List<Size> { List.filled_by(size, at => at) }

fn number_after(line: Str, label: Str) -> Int {
  (_, some(rest)) = line.cut_text(label) else panic("there's no {label} in {line}")
  digits = rest[..rest.skip(0, ascii_set("0123456789"))]
  digits.to_int() else panic("there's no number after {label} in {line}")
}

// Leaves out the border, the edges of the beads, and the padding.
fn bare(line: Str) -> Text {
  words = line.replace("│", "").replace("▐", "").replace("▌", "").words().map(word => "{word}")
  words.join(" ").replace(" ]", "]")
}

fn read_rules(panel: [List<Char>]) -> List<RuleRow> {
  var rules = List<RuleRow>()
  for row in panel {
    text = bare(row.map(char => "{char}").join(""))
    if text.is_empty() { continue }
    [number, left, "↔", right, ..] = text.words().list() else panic("{text} isn't a rule")
    expect number.trim_prefix("▸") == "{rules.size + 1}"
    is_chosen = number.starts_with("▸")
    rules.push(RuleRow { left, right, is_chosen, is_ticked: text.ends_with("✓") })
  }

  rules
}

// A character, and how far right of the panel's center and above it that is. A row is two columns.
data Spot { char: Char, x: Int, y: Int }

// Returns the part of a full turn that it takes to get here, clockwise from the top.
fn bearing(x: Int, y: Int) -> F64 { fraction(F64(x).atan2(F64(y)) / tau) }

fn fraction(turns: F64) -> F64 { turns - turns.floor() }

// Clockwise from the top.
const arrows: List<Char> = ['↑', '↗', '→', '↘', '↓', '↙', '←', '↖']

pub fn read_ring(panel: [List<Char>]) -> Ring {
  var spots = List<Spot>()
  for row, chars in panel {
    for column, char in chars {
      if char is 'A'..='Z' | '[' | ']' | '•' | '∞' or arrows.has(char) {
        spots.push(Spot { char, x: column - chars.size / 2, y: panel.size - 2 * row - 1 })
      }
    }
  }

  [clasp] = spots.filter(spot => spot.char == '∞') else panic("a ring needs one clasp")
  beads = spots
    .filter(spot => spot.char is 'A'..='Z')
    .sorted_by(bead => fraction(bearing(bead.x, bead.y) - bearing(clasp.x, clasp.y)))

  expect places_of('[', spots, beads) == places_of(']', spots, beads)
  Ring {
    beads: beads.map(bead => "{bead.char}").join(""),
    arrow: read_arrow(spots, beads),
    bracketed: places_of('[', spots, beads),
    dots: places_of('•', spots, beads),
  }
}

fn read_arrow(spots: [Spot], beads: [Spot]) -> Size? {
  found = spots.filter(spot => arrows.has(spot.char))
  expect found.size <= 1
  arrow = try found.first()
  at = nearest_bead(arrow, beads)

  // It points at that bead, give or take one of its eight directions.
  heading = F64(try arrows.find(arrow.char)) / 8.0
  error = fraction(bearing(beads[at].x - arrow.x, beads[at].y - arrow.y) - heading)
  expect error <= 0.125 or error >= 0.875
  at
}

fn places_of(mark: Char, spots: [Spot], beads: [Spot]) -> List<Size> {
  spots.filter(spot => spot.char == mark).map(spot => nearest_bead(spot, beads)).sorted()
}

// A mark that's halfway between two beads can't be read.
fn nearest_bead(mark: Spot, beads: [Spot]) -> Size {
  distances = beads.map(bead => (bead.x - mark.x).pow(2) + (bead.y - mark.y).pow(2))
  least = distances.min() else panic("a ring needs a bead")
  expect distances.count(distance => distance == least) == 1
  distances.find(least) else never
}
