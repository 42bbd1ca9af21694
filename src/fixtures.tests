// Short ways to write values in tests.
import ./necklace { Bead, Beads }
import ./rules { Rule, Rules }

pub fn beads(letters: Str) -> Beads {
  letters.bytes.map(letter => Bead.of(letter) else panic("there's no such bead"))
}

// Reads rules such as "RB=G GG=Y".
pub fn rules_of(text: Str, max_beads: Size) -> Rules {
  list = text.words().map(word => {
    (left, some(right)) = word.cut('=') else panic("a rule needs two sides")
    Rule { left: beads(left), right: beads(right) }
  })

  Rules { list, max_beads }
}
