// Short ways to write values in tests, and the puzzles that several files play.
import random
import ./app { App }
import ./levels { Level }
import ./necklace { Bead, Beads, letters }
import ./model { World }
import ./puzzle { Puzzle }
import ./rules { Rule, Rules }

pub fn beads(word: Str) -> Beads {
  word.bytes.map(letter => Bead.of(letter) else panic("there's no such bead"))
}

// Reads rules such as "RB=G GG=Y".
pub fn rules_of(text: Str, max_beads: Size) -> Rules {
  list = text.words().map(word => {
    (left, some(right)) = word.cut('=') else panic("a rule needs two sides")
    Rule { left: beads(left), right: beads(right) }
  })

  Rules { list, max_beads }
}

pub fn puzzle_of(rules: Str, max_beads: Size, start: Str, target: Str) -> Puzzle {
  Puzzle.of(rules_of(rules, max_beads), beads(start), beads(target))
    else panic("it has no solution")
}

pub fn world_of(rules: Rules) -> World {
  words = rules.list.map(rule => "{letters(rule.left)}={letters(rule.right)}")
  World { rules: words.join(" "), max_beads: rules.max_beads }
}

// Par is 2: the first rule at the last bead, across the clasp, and then the second rule there.
pub fn sample_puzzle(max_beads: Size = 5) -> Puzzle {
  puzzle_of("RB=G GG=Y", max_beads, "BGPR", "YP")
}

pub fn app_with(take puzzle: Puzzle, level: Level = 1) -> App {
  App.with_puzzle(puzzle, level, random.new(0))
}

// It has five rules and two moves to take back, so that one action can't pass for another.
pub fn midgame() -> App {
  var app = app_with(puzzle_of("RB=G GG=Y BY=P PR=B YY=R", 9, "RBRBPRBRB", "YPY"), level: 2)
  for _ in 0..2 {
    app.act(:next_fit)
    app.act(:apply)
  }

  app
}

// Level 1 with seed 7 deals GRRR, with the rules GG ↔ B and GRR ↔ R, and the target BRRRR. These
// keys win it in 2 moves, and in 4.
pub const keys_at_par = "2d\r1a\r"
pub const keys_over_par = "2d\r\ra{keys_at_par}"
