// A slow, plain version of the puzzle, written from SPEC.md. It works on text, and calls none of
// the program's code.
import random { Rng }

// `rules` is written as in "RB=G GG=Y".
pub data World { rules: Text, max_beads: Size }

pub fn turns(word: Str) -> List<Text> {
  List.filled_by(word.size, at => "{word[at..]}{word[..at]}")
}

// Returns every way to write each necklace that's one move from this one.
pub fn World.successors(self, word: Str) -> Set<Text> {
  var found = Set<Text>()
  for rule in @rules.words() {
    sides = rule.split('=').list()
    for (from, to) in [(sides[0], sides[1]), (sides[1], sides[0])] {
      for turn in turns(word) {
        rest = turn.strip_prefix(from) else continue
        if to.size + rest.size <= @max_beads { found.extend(turns("{to}{rest}")) }
      }
    }
  }

  found
}

// Returns the side of a rule that `word` begins with, and then its other side.
pub fn World.matching_sides(self, rule: Size, word: Str) -> (Text, Text)? {
  sides = @rules.words().list()[rule].split('=').list()
  if word.starts_with(sides[0]) { return (sides[0], sides[1]) }
  if word.starts_with(sides[1]) { return (sides[1], sides[0]) }
  none
}

// Uses a rule at the start of `word`, or returns none if it doesn't match or there's no room.
pub fn World.swapped(self, rule: Size, word: Str) -> Text? {
  (from, to) = try @matching_sides(rule, word)
  made = "{to}{word[from.size..]}"
  if made.size <= @max_beads { made } else { none }
}

// Returns the fewest moves to every way of writing each necklace that can be reached. It searches
// from one end.
pub fn World.distances(self, start: Str) -> Map<Text, Int> {
  var distances = Map.of(turns(start), word => (word, 0)), done = 0
  var queue = turns(start)
  while done < queue.size {
    word = copy queue[done]
    done += 1
    for next in @successors(word) {
      if distances.has(next) { continue }
      distances[next] = distances[word] + 1
      queue.push(next)
    }
  }

  distances
}

// There are only three colors, so that random rules often match.
pub fn random_word(edit rng: Rng, max_size: Size) -> Text {
  List.filled_by(rng.between(1, max_size), _ => ["R", "G", "B"][rng.below(3)]).join("")
}

pub fn random_world(edit rng: Rng) -> World {
  count = rng.between(1, 4)
  var rules = List<Text>()
  while rules.size < count {
    (left, right) = (random_word(edit rng, 3), random_word(edit rng, 3))
    if left[0] != right[0] { rules.push("{left}={right}") }
  }

  World { rules: rules.join(" "), max_beads: rng.between(1, 6) }
}

// `words` has the start, and then the necklace after each move. Returns how many moves came before
// the first one that put par out of reach, or none if none did.
pub fn World.first_mistake(self, words: [Text], target: Str) -> Size? {
  distances = @distances(target)
  for moves in 1..words.size {
    if moves + distances[words[moves]] > distances[words[0]] { return moves - 1 }
  }

  none
}
