// Short ways to write values in tests.
import ./necklace { Bead, Beads }

pub fn beads(letters: Str) -> Beads {
  letters.bytes.map(letter => Bead.of(letter) else panic("there's no such bead"))
}
