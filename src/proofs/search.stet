// Why the search from both ends finds the fewest moves.
//
// A wave holds all that's within its radius. So a route that's no longer than the two radii
// together crosses the near wave's edge at a necklace that the far wave holds. Until there's such a
// meeting, there's no such route.
part of search

spec fn Wave.is_sound(self, rules: Rules, origin: Beads) -> Bool {
  @has_ways_back(rules)
    and @has_no_gaps(rules)
    and @starts_at(origin)
    and (every key, depth in @depths { key.size <= rules.max_beads and depth <= @radius })
    and (every key, depth in @depths { depth < @radius or @edge.has(key) })
    and (every key in @edge { @depths.get(key) == @radius })
}

spec fn Wave.starts_at(self, origin: Beads) -> Bool {
  (every key, depth in @depths {
    if depth == 0 { is_turn(key, origin) }
  })
    and every key: Beads {
      if is_canonical(key) and is_turn(origin, key) { @depths.get(key) == 0 }
    }
}

spec fn Wave.has_ways_back(self, rules: Rules) -> Bool {
  every key, depth in @depths {
    is_canonical(key) and (depth == 0 or steps_to_depth(@depths, rules, key, depth - 1))
  }
}

spec fn steps_to_depth(depths: Map<Beads, Size>, rules: Rules, key: Beads, depth: Int) -> Bool {
  any nearer: Beads { depths.get(nearer) == depth and rules.is_step(key, nearer) }
}

// Whatever is one move from a necklace inside the wave is at most one deeper.
spec fn Wave.has_no_gaps(self, rules: Rules) -> Bool {
  every key: Beads, next: Beads {
    if @depths.get(key) is some(depth)
        and depth < @radius
        and is_canonical(next)
        and rules.is_step(key, next) {
      @reaches(next, depth + 1)
    }
  }
}

spec fn Wave.reaches(self, key: Beads, moves: Int) -> Bool {
  @depths.get(key) is some(depth) and depth <= moves
}

spec fn Wave.has_not_passed(self, target: Beads) -> Bool {
  every key, depth in @depths {
    if is_turn(key, target) { depth == @radius }
  }
}

// `depths` is this wave's, with the necklaces in `next_edge` added one move beyond its edge.
spec fn Wave.is_extended_by(
  self,
  rules: Rules,
  depths: Map<Beads, Size>,
  next_edge: [Beads],
) -> Bool {
  (every key, depth in @depths { depths.get(key) == depth })
    and (every key in next_edge { depths.get(key) == @radius + 1 })
    and every key, depth in depths {
      @depths.has(key)
        or (depth == @radius + 1
          and is_canonical(key)
          and next_edge.has(key)
          and follows_one_of(rules, @edge, key))
    }
}

spec fn Wave.is_spread_from(self, before: Wave, rules: Rules) -> Bool {
  @radius == before.radius + 1
    and before.is_extended_by(rules, @depths, @edge)
    and every key in before.edge { has_neighbors(@depths, rules, key) }
}

spec fn follows_one_of(rules: Rules, edge: [Beads], beads: Beads) -> Bool {
  any before in edge { rules.is_step(before, beads) }
}

spec fn has_neighbors(depths: Map<Beads, Size>, rules: Rules, beads: Beads) -> Bool {
  every next: Beads {
    if is_canonical(next) and rules.is_step(beads, next) { depths.has(next) }
  }
}

spec fn is_walk(rules: Rules, way: [Beads]) -> Bool {
  every at in 1..way.size { rules.is_step(way[at - 1], way[at]) }
}

proof fn only_canonical(beads: Beads, key: Beads) {
  require is_turn(beads, key), is_canonical(key)
  claim is_turn(key, beads) and key.size == beads.size
  claim every other: Beads {
    if is_canonical(other) and is_turn(beads, other) { other == key }
  } by {
    necklace.turns_share_a_canonical(beads, other, beads, key)
  }

  necklace.turns_go_both_ways(beads, key)
}

proof fn spreading_keeps_it_sound(rules: Rules, before: Wave, after: Wave, origin: Beads) {
  require before.is_sound(rules, origin), after.is_spread_from(before, rules)
  claim after.is_sound(rules, origin)

  prove every key: Beads, parent: Beads {
    if before.edge.has(parent) and rules.is_step(parent, key) {
      steps_to_depth(after.depths, rules, key, before.radius) and key.size <= rules.max_beads
    }
  } by {
    rules.step_can_be_reversed(parent, key)
  }

  prove every key, depth in before.depths {
    depth == 0 or steps_to_depth(after.depths, rules, key, depth - 1)
  }

  prove after.has_no_gaps(rules)
}

pub proof fn more_moves_will_do(rules: Rules, beads: Beads, target: Beads, fewer: Int, more: Int) {
  claim if fewer <= more and is_within(rules, beads, target, fewer) {
    is_within(rules, beads, target, more)
  }

  decreases max(fewer + 1, 0)

  if 0 <= fewer <= more {
    prove every next: Beads {
      if is_within(rules, next, target, fewer - 1) { is_within(rules, next, target, more - 1) }
    } by {
      more_moves_will_do(rules, next, target, fewer - 1, more - 1)
    }
  }
}

pub proof fn within_from_a_turn(
  rules: Rules,
  beads: Beads,
  turn: Beads,
  target: Beads,
  moves: Int,
) {
  require is_turn(turn, beads), is_within(rules, beads, target, moves)
  claim is_within(rules, turn, target, moves)

  if is_turn(beads, target) { necklace.turns_add_up(turn, beads, target) }
  prove every next: Beads {
    if rules.is_step(beads, next) { rules.is_step(turn, next) }
  } by {
    rules.step_from_a_turn(beads, turn, next)
  }
}

proof fn ways_join(rules: Rules, outward: [Beads], onward: [Beads], way: [Beads]) {
  require outward.size >= 1, onward.size >= 1, outward[0] == onward[0]
  require is_walk(rules, outward), is_walk(rules, onward), way == outward.reversed() + onward[1..]
  require every stop in outward { stop.size <= rules.max_beads }
  claim is_walk(rules, way) and way.size == outward.size + onward.size - 1
  claim way[0] == outward[outward.size - 1] and way[way.size - 1] == onward[onward.size - 1]

  prove every at in 1..way.size { rules.is_step(way[at - 1], way[at]) } by {
    if at < outward.size {
      rules.step_can_be_reversed(outward[outward.size - at - 1], outward[outward.size - at])
    }
  }
}

proof fn walk_is_within(rules: Rules, way: [Beads], target: Beads, from: Int) {
  require 0 <= from < way.size, is_walk(rules, way), is_turn(way[way.size - 1], target)
  claim is_within(rules, way[from], target, way.size - 1 - from)
  decreases way.size - from

  if from + 1 < way.size { walk_is_within(rules, way, target, from + 1) }
}

proof fn walk_is_shortest(rules: Rules, start: Beads, way: [Beads], target: Beads, fewest: Int) {
  require 1 <= way.size <= fewest + 1, is_walk(rules, way)
  require is_turn(way[0], start), is_turn(way[way.size - 1], target)
  require not is_within(rules, start, target, fewest - 1)
  claim is_turn(start, way[0]) and is_fewest(rules, start, target, way.size - 1)
  claim if way.size > 1 { is_within(rules, way[1], target, way.size - 2) }

  necklace.turns_go_both_ways(way[0], start)
  walk_is_within(rules, way, target, 0)
  within_from_a_turn(rules, way[0], start, target, way.size - 1)
  more_moves_will_do(rules, start, target, way.size - 2, fewest - 1)
  if way.size > 1 { walk_is_within(rules, way, target, 1) }
}

// The far wave holds whatever can get to the target within its radius. If it has run out of
// necklaces, that's all that can get there.
proof fn far_wave_holds(rules: Rules, far: Wave, target: Beads, key: Beads, moves: Int) {
  require far.is_sound(rules, target), is_canonical(key), key.size <= rules.max_beads
  require is_within(rules, key, target, moves), moves <= far.radius or far.edge.is_empty()
  claim far.reaches(key, moves)
  decreases moves

  if is_turn(key, target) {
    necklace.turns_go_both_ways(key, target)
  } else {
    prove every next: Beads {
      if rules.is_step(key, next) and is_within(rules, next, target, moves - 1) {
        far.reaches(key, moves)
      }
    } by {
      spec next_key = canonical(next)
      canonical_step(rules, key, next, next_key, target, moves - 1)
      far_wave_holds(rules, far, target, next_key, moves - 1)
      rules.step_can_be_reversed(key, next_key)
    }
  }
}

proof fn canonical_step(
  rules: Rules,
  beads: Beads,
  next: Beads,
  key: Beads,
  target: Beads,
  moves: Int,
) {
  require rules.is_step(beads, next), is_within(rules, next, target, moves), is_turn(next, key)
  claim rules.is_step(beads, key)
    and is_within(rules, key, target, moves)
    and key.size <= rules.max_beads

  rules.step_to_a_turn(beads, next, key)
  necklace.turns_go_both_ways(next, key)
  within_from_a_turn(rules, next, key, target, moves)
}

// Follows a route out from a necklace in the near wave, until it gets to that wave's edge.
proof fn route_meets_far_wave(
  rules: Rules,
  near: Wave,
  start: Beads,
  far: Wave,
  target: Beads,
  key: Beads,
  moves: Int,
) {
  require near.is_sound(rules, start), far.is_sound(rules, target), near.has_not_passed(target)
  require near.depths.has(key), is_within(rules, key, target, moves)
  require near.depths[key] + moves <= near.radius + far.radius
    or near.edge.is_empty()
    or far.edge.is_empty()
  claim any meeting in near.edge { far.depths.has(meeting) }
  decreases moves

  if near.depths[key] == near.radius {
    far_wave_holds(rules, far, target, key, moves)
  } else {
    prove every next: Beads {
      if rules.is_step(key, next) and is_within(rules, next, target, moves - 1) {
        any meeting in near.edge { far.depths.has(meeting) }
      }
    } by {
      spec next_key = canonical(next)
      canonical_step(rules, key, next, next_key, target, moves - 1)
      route_meets_far_wave(rules, near, start, far, target, next_key, moves - 1)
    }
  }
}

proof fn no_meeting_no_route(rules: Rules, near: Wave, start: Beads, far: Wave, target: Beads) {
  require near.is_sound(rules, start), far.is_sound(rules, target), near.has_not_passed(target)
  require every key in near.edge { not far.depths.has(key) }
  claim not is_within(rules, start, target, near.radius + far.radius)
  claim if near.edge.is_empty() or far.edge.is_empty() {
    every moves: Int { not is_within(rules, start, target, moves) }
  }

  claim every key, _ in near.depths { not is_turn(key, target) }

  spec first = canonical(start)
  necklace.turns_go_both_ways(start, first)
  prove every moves: Int {
    if moves == near.radius + far.radius or near.edge.is_empty() or far.edge.is_empty() {
      not is_within(rules, start, target, moves)
    }
  } by {
    if is_within(rules, start, target, moves) {
      route_meets_far_wave(rules, near, start, far, target, first, moves)
    }
  }
}

proof fn depth_is_enough(rules: Rules, wave: Wave, origin: Beads, key: Beads, depth: Int) {
  require wave.is_sound(rules, origin), wave.depths.has(key), wave.depths[key] == depth
  claim is_within(rules, key, origin, depth)
  decreases depth

  if depth > 0 {
    prove every nearer: Beads {
      if wave.depths.get(nearer) == depth - 1 { is_within(rules, nearer, origin, depth - 1) }
    } by {
      depth_is_enough(rules, wave, origin, nearer, depth - 1)
    }
  }
}

proof fn depth_is_fewest(rules: Rules, wave: Wave, origin: Beads, key: Beads, depth: Int) {
  require wave.is_sound(rules, origin), wave.depths.has(key), wave.depths[key] == depth
  claim is_fewest(rules, key, origin, depth)

  depth_is_enough(rules, wave, origin, key, depth)
  if is_within(rules, key, origin, depth - 1) {
    far_wave_holds(rules, wave, origin, key, depth - 1)
  }
}

// A route to one necklace can be carried on by a route from there.
proof fn routes_add_up(rules: Rules, a: Beads, b: Beads, c: Beads, first: Int, second: Int) {
  require is_within(rules, a, b, first), is_within(rules, b, c, second)
  claim is_within(rules, a, c, first + second)
  decreases first

  if is_turn(a, b) {
    within_from_a_turn(rules, b, a, c, second)
    more_moves_will_do(rules, a, c, second, first + second)
  } else {
    prove every next: Beads {
      if is_within(rules, next, b, first - 1) { is_within(rules, next, c, first - 1 + second) }
    } by {
      routes_add_up(rules, next, b, c, first - 1, second)
    }
  }
}

pub proof fn route_can_be_reversed(rules: Rules, from: Beads, to: Beads, moves: Int) {
  require from.size <= rules.max_beads, is_within(rules, from, to, moves)
  claim is_within(rules, to, from, moves)
  decreases moves

  if is_turn(from, to) {
    necklace.turns_go_both_ways(from, to)
  } else {
    prove every next: Beads {
      if rules.is_step(from, next) and is_within(rules, next, to, moves - 1) {
        is_within(rules, to, from, moves)
      }
    } by {
      route_can_be_reversed(rules, next, to, moves - 1)
      rules.step_can_be_reversed(from, next)
      prove necklace.read_from(from, 0) == from
      routes_add_up(rules, to, next, from, moves - 1, 1)
    }
  }
}
