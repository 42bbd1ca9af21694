// Finds the fewest moves between two necklaces, by searching breadth first from both of them.
import ./necklace { Beads, canonical }
import ./rules { Move, Rules }

// All the necklaces within `radius` moves of the one that it spread from, in canonical form.
type Wave {
  depths: Map<Beads, Size>,  // How many moves away each necklace is.
  edge: List<Beads>,         // Those that are exactly `radius` moves away.
  radius: Size,
}

fn Wave.new(origin: Beads) -> Wave {
  first = canonical(origin)
  Wave { depths: Map.of_pairs([(first, 0)]), edge: [first], radius: 0 }
}

fn Wave.spread(edit self, rules: Rules) {
  var next_edge = List<Beads>()
  for beads in @edge {
    for next in neighbors(rules, beads) {
      if not @depths.has(next) {
        @depths[next] = @radius + 1
        next_edge.push(next)
      }
    }
  }

  @edge = next_edge
  @radius += 1
}

// Returns the necklaces on a shortest way from `beads` to the wave's origin, with both ends.
fn Wave.way_back(self, rules: Rules, beads: Beads) -> List<Beads> {
  var way: List<Beads> = [beads], here = copy beads
  for depth in reverse 0..@depths[beads] {
    here = neighbors(rules, here).first_where(next => @depths.get(next) == depth)
      else panic("every move can be reversed")
    way.push(here)
  }

  way
}

// Returns the canonical form of each necklace that's one move away.
fn neighbors(rules: Rules, beads: Beads) -> List<Beads> {
  var found = List<Beads>()
  for move in rules.legal_moves(beads) {
    if rules.play(beads, move) is some(next) { found.push(canonical(next)) }
  }

  found
}

// The waves forget how a necklace was turned, so this finds the moves again on the real one.
fn moves_through(rules: Rules, start: Beads, stops: [Beads]) -> List<Move> {
  var moves = List<Move>(), here = copy start
  for stop in stops {
    (move, next) = move_to(rules, here, stop) else panic("each stop is a move from the last")
    moves.push(move)
    here = next
  }

  moves
}

fn move_to(rules: Rules, beads: Beads, stop: Beads) -> (Move, Beads)? {
  for move in rules.legal_moves(beads) {
    if rules.play(beads, move) is some(next) and canonical(next) == stop { return (move, next) }
  }

  none
}

// Returns the fewest moves that make `start` into a turn of `target`, or none if no moves do.
pub fn shortest_route(rules: Rules, start: Beads, target: Beads) -> List<Move>? {
  // A move from a necklace that's too long couldn't be reversed, so the far wave would miss it.
  require start.size <= rules.max_beads, target.size <= rules.max_beads

  var near = Wave.new(start), far = Wave.new(target)
  loop {
    if near.edge.first_where(beads => far.depths.has(beads)) is some(meeting) {
      way = near.way_back(rules, meeting).reversed() + far.way_back(rules, meeting)[1..]
      return moves_through(rules, start, way[1..])
    }

    if near.edge.is_empty() or far.edge.is_empty() { return none }
    if near.edge.size <= far.edge.size { near.spread(rules) } else { far.spread(rules) }
  }
}

// Returns the canonical form of each necklace whose shortest route from `start` has `moves` moves.
pub fn necklaces_at_distance(rules: Rules, start: Beads, moves: Size) -> List<Beads> {
  var wave = Wave.new(start)
  for _ in 0..moves { wave.spread(rules) }
  wave.edge
}
