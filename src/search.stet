// Finds the fewest moves between two necklaces, by searching breadth first from both of them.
part proofs/search

import ./necklace { Beads, canonical, is_canonical, is_turn }
import ./rules { Move, Rules }

// `beads` can be made into a turn of `target` in at most this many moves.
pub spec fn is_within(rules: Rules, beads: Beads, target: Beads, moves: Int) -> Bool {
  decreases max(moves + 1, 0)

  if moves < 0 { return false }
  is_turn(beads, target) or any next: Beads {
    rules.is_step(beads, next) and is_within(rules, next, target, moves - 1)
  }
}

// It can be done in this many moves, and in no fewer.
pub spec fn is_fewest(rules: Rules, beads: Beads, target: Beads, moves: Int) -> Bool {
  is_within(rules, beads, target, moves) and not is_within(rules, beads, target, moves - 1)
}

// Each of these moves is legal in its turn, and together they make `start` into `end`.
pub spec fn leads_to(rules: Rules, start: Beads, route: [Move], end: Beads) -> Bool {
  claim if result {
    every move in route { move.rule < rules.list.size }
  }

  decreases route.size

  last = route.last() else return start == end
  any before: Beads {
    leads_to(rules, start, route[..route.size - 1], before) and rules.makes(before, last, end)
  }
}

pub spec fn solves(rules: Rules, start: Beads, route: [Move], target: Beads) -> Bool {
  any end: Beads { leads_to(rules, start, route, end) and is_turn(end, target) }
}

// All the necklaces within `radius` moves of the one that it spread from, in canonical form.
type Wave {
  depths: Map<Beads, Size>,  // How many moves away each necklace is.
  edge: List<Beads>,         // Those that are exactly `radius` moves away.
  radius: Size,
}

fn Wave.new(origin: Beads) -> Wave {
  claim result.radius == 0
  claim every rules: Rules {
    if origin.size <= rules.max_beads { result.is_sound(rules, origin) }
  }

  first = canonical(origin)
  proof only_canonical(origin, first)
  var depths = Map<Beads, Size>()
  depths[first] = 0
  Wave { depths, edge: [first], radius: 0 }
}

fn Wave.spread(edit self, rules: Rules) {
  claim @is_spread_from(old self, rules)

  var next_edge = List<Beads>()
  for done, beads in @edge {
    invariant (old self).is_extended_by(rules, @depths, next_edge)

    found = neighbors(rules, beads)
    for seen, next in found {
      invariant (old self).is_extended_by(rules, @depths, next_edge)
      invariant every key in @edge[..done] { has_neighbors(@depths, rules, key) }
      invariant every key in found[..seen] { @depths.has(key) }

      if not @depths.has(next) {
        @depths[next] = @radius + 1
        next_edge.push(next)
      }
    }
  }

  @edge = next_edge
  @radius += 1
}

// Returns the necklaces on a shortest way from `beads` to the wave's origin, with both ends.
fn Wave.way_back(self, rules: Rules, beads: Beads) -> List<Beads> {
  proved require @depths.has(beads), @has_ways_back(rules)
  claim result.size == @depths[beads] + 1 and result[0] == beads and is_walk(rules, result)
  claim every at, stop in result { @depths.get(stop) == @depths[beads] - at }

  var way: List<Beads> = [beads]
  for depth in reverse 0..@depths[beads] { way.push(@step_back(rules, way[way.size - 1], depth)) }

  way
}

// Returns a necklace at `depth` that's one move from `beads`.
fn Wave.step_back(self, rules: Rules, beads: Beads, depth: Size) -> Beads {
  proved require @has_ways_back(rules), @depths.get(beads) == depth + 1
  claim rules.is_step(beads, result) and @depths.get(result) == depth

  found = copy neighbors(rules, beads).first_where(next => @depths.get(next) == depth)
  prove found is not none  // So the `never` is never reached.
  found else never
}

// Returns the canonical form of each necklace that's one move away.
fn neighbors(rules: Rules, beads: Beads) -> List<Beads> {
  claim every next in result { is_canonical(next) and rules.is_step(beads, next) }
  claim every next: Beads {
    if is_canonical(next) and rules.is_step(beads, next) { result.has(next) }
  }

  var found = List<Beads>()
  moves = rules.legal_moves(beads)
  for done, move in moves {
    invariant every tried in moves[..done] {
      every next: Beads {
        if is_canonical(next) and rules.makes(beads, tried, next) { found.has(next) }
      }
    }

    if rules.play(beads, move) is some(after) {
      key = canonical(after)
      proof rules.move_to_a_turn(beads, move, after, key)
      proof only_canonical(after, key)
      found.push(key)
    }
  }

  found
}

// The waves forget how a necklace was turned, so this finds the moves again on the real one.
fn moves_along(rules: Rules, start: Beads, way: [Beads]) -> List<Move> {
  proved require way.size >= 1, is_turn(start, way[0]), is_walk(rules, way)
  claim result.size == way.size - 1 and solves(rules, start, result, way[way.size - 1])
  claim if result.size > 0 { rules.makes(start, result[0], way[1]) }

  var moves = List<Move>(), here: Beads = copy start
  for at in 1..way.size {
    // The first move is the one that a hint gives.
    invariant if at == 1 { here == start } else { rules.makes(start, moves[0], way[1]) }
    invariant leads_to(rules, start, moves, here)

    proof rules.step_from_a_turn(way[at - 1], here, way[at])
    found = move_to(rules, here, way[at])
    prove found is not none  // So the `never` is never reached.
    (move, next) = found else never
    moves.push(move)
    here = next
  }

  moves
}

fn move_to(rules: Rules, beads: Beads, stop: Beads) -> (Move, Beads)? {
  claim if rules.is_step(beads, stop) { result is not none }
  claim if result is some((move, next)) {
    rules.makes(beads, move, next) and rules.makes(beads, move, stop) and is_turn(next, stop)
  }

  moves = rules.legal_moves(beads)
  for move in moves {
    if rules.play(beads, move) is some(next) and necklace.is_same_loop(next, stop) {
      proof rules.move_to_a_turn(beads, move, next, stop)
      return (move, next)
    }
  }

  none
}

// Returns the fewest moves that make `start` into a turn of `target`, or none if no moves do.
pub fn shortest_route(rules: Rules, start: Beads, target: Beads) -> List<Move>? {
  // A move from a necklace that's too long couldn't be reversed, so the far wave would miss it.
  require start.size <= rules.max_beads, target.size <= rules.max_beads
  claim if result is some(route) { is_fewest(rules, start, target, route.size) }
  claim if result is some(route) { solves(rules, start, route, target) }
  claim if result is some(route) and route.size > 0 {
    any next: Beads {
      rules.makes(start, route[0], next) and is_within(rules, next, target, route.size - 1)
    }
  }

  claim if result is none {
    every moves: Int { not is_within(rules, start, target, moves) }
  }

  var near = Wave.new(start), far = Wave.new(target)
  loop {
    invariant near.is_sound(rules, start) and far.is_sound(rules, target)

    // There's no route shorter than the two radii together, so the first meeting is the best.
    invariant not is_within(rules, start, target, near.radius + far.radius - 1)

    // So it's enough to look for a meeting on the near wave's edge.
    invariant near.has_not_passed(target)

    if near.edge.first_where(beads => far.depths.has(beads)) is some(meeting) {
      outward = near.way_back(rules, meeting)
      onward = far.way_back(rules, meeting)
      way = outward.reversed() + onward[1..]
      proof ways_join(rules, outward, onward, way)
      proof walk_is_shortest(rules, start, way, target, near.radius + far.radius)
      return moves_along(rules, start, way)
    }

    proof no_meeting_no_route(rules, near, start, far, target)
    if near.edge.is_empty() or far.edge.is_empty() { return none }

    if near.edge.size <= far.edge.size {
      spec before = near
      near.spread(rules)
      proof spreading_keeps_it_sound(rules, before, near, start)
    } else {
      spec before = far
      far.spread(rules)
      proof spreading_keeps_it_sound(rules, before, far, target)  // as for the near wave
    }
  }
}

// Returns the canonical form of each necklace whose shortest route from `start` has `moves` moves.
pub fn necklaces_at_distance(rules: Rules, start: Beads, moves: Size) -> List<Beads> {
  require start.size <= rules.max_beads
  claim every beads in result { is_fewest(rules, beads, start, moves) }

  var wave = Wave.new(start)
  for done in 0..moves {
    invariant wave.is_sound(rules, start) and wave.radius == done

    spec before = wave
    wave.spread(rules)
    proof spreading_keeps_it_sound(rules, before, wave, start)
  }

  prove every beads in wave.edge { is_fewest(rules, beads, start, moves) } by {
    depth_is_fewest(rules, wave, start, beads, moves)
  }

  wave.edge
}
