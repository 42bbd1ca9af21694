// The counts in her record.
import ./attempt { Standing }

// A perfect puzzle is also at par, and one that's at par is also solved.
pub data Counts { solved: Size = 0, at_par: Size = 0, perfect: Size = 0, given_up: Size = 0 }

// Returns what one puzzle adds to the record, by its best win.
pub table counts_for(best: Standing) -> Counts {
  :untouched or :begun => Counts {}
  :over_par            => Counts { solved: 1 }
  :at_par              => Counts { solved: 1, at_par: 1 }
  :perfect             => Counts { solved: 1, at_par: 1, perfect: 1 }
}

pub fn Counts.plus(self, other: Counts) -> Counts {
  Counts {
    solved: @solved + other.solved,
    at_par: @at_par + other.at_par,
    perfect: @perfect + other.perfect,
    given_up: @given_up + other.given_up,
  }
}
