// Short ways to write values in tests.
import ./necklace { Bead, Beads, letters }
import ./model { World }
import ./puzzle { Puzzle }
import ./rules { Rule, Rules }

pub fn beads(word: Str) -> Beads {
  word.bytes.map(letter => Bead.of(letter) else panic("there's no such bead"))
}

// Reads rules such as "RB=G GG=Y".
pub fn rules_of(text: Str, max_beads: Size) -> Rules {
  list = text.words().map(word => {
    (left, some(right)) = word.cut('=') else panic("a rule needs two sides")
    Rule { left: beads(left), right: beads(right) }
  })

  Rules { list, max_beads }
}

pub fn puzzle_of(rules: Str, max_beads: Size, start: Str, target: Str) -> Puzzle {
  Puzzle.of(rules_of(rules, max_beads), beads(start), beads(target))
    else panic("it has no solution")
}

pub fn world_of(rules: Rules) -> World {
  words = rules.list.map(rule => "{letters(rule.left)}={letters(rule.right)}")
  World { rules: words.join(" "), max_beads: rules.max_beads }
}
