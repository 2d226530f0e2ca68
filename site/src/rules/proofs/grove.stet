// The steps behind the theorems in grove.stet.
part of grove

proof fn step_reverses(grove: Grove, thread: [Turn], a: Point, b: Point) {
  require turns.is_taut(thread)
  claim wound(wound(thread, grove.turns_between(a, b)), grove.turns_between(b, a)) == thread

  turns.undoing_unwinds(thread, grove.turns_between(a, b))
}

proof fn walks_first_step(grove: Grove, thread: [Turn], path: [Point]) {
  require path.size >= 2
  claim walked(grove, thread, path)
    == walked(grove, wound(thread, grove.turns_between(path[0], path[1])), path[1..])

  if path.size > 2 { walks_first_step(grove, thread, path[..path.size - 1]) }
}

proof fn retraces(grove: Grove, thread: [Turn], path: [Point]) {
  require turns.is_taut(thread)
  claim walked(grove, walked(grove, thread, path), path.reversed()) == thread

  if path.size >= 2 {
    walks_first_step(grove, thread, path)
    retraces(grove, wound(thread, grove.turns_between(path[0], path[1])), path[1..])
    step_reverses(grove, thread, path[0], path[1])
  }
}

// A trunk outside a triangle is behind its long side just when it's behind one of the short ones.
proof fn one_trunk_splits(left: Point, middle: Point, right: Point, foot: Point) {
  require left.x <= middle.x <= right.x and not encloses(left, middle, right, foot)
  claim passes_behind(left, right, foot)
    == (passes_behind(left, middle, foot) or passes_behind(middle, right, foot))

  // The foot cuts the triangle into three signed areas, which balance about it.
  prove side(left, right, foot) * (middle.x - foot.x)
    == side(left, middle, foot) * (right.x - foot.x) + side(middle, right, foot) * (left.x - foot.x)
}

proof fn rightward_splits(trunks: [Trunk], left: Point, middle: Point, right: Point) {
  require every j in 0..trunks.size {
    every i in 0..j { trunks[i].foot.x < trunks[j].foot.x }
  }

  require left.x <= middle.x <= right.x
  require every trunk in trunks { not encloses(left, middle, right, trunk.foot) }
  claim rightward_turns(trunks, left, right)
    == rightward_turns(trunks, left, middle) + rightward_turns(trunks, middle, right)

  if trunks.last() is some(last) {
    one_trunk_splits(left, middle, right, last.foot)
    rightward_splits(trunks[..trunks.size - 1], left, middle, right)
  }
}

spec fn is_clear(grove: Grove, a: Point, b: Point, c: Point) -> Bool {
  every trunk in grove.trunks { not encloses(a, b, c, trunk.foot) }
}

// Two sides of an empty triangle wind the same as the third. The corners are swapped until they
// run from left to right, and each swap is a step taken back.
proof fn cuts_corner(grove: Grove, thread: [Turn], a: Point, b: Point, c: Point) {
  require turns.is_taut(thread) and is_clear(grove, a, b, c)
  claim wound(wound(thread, grove.turns_between(a, b)), grove.turns_between(b, c))
    == wound(thread, grove.turns_between(a, c))
  decreases Int(a.x > b.x) + Int(b.x > c.x) + Int(a.x > c.x)

  if a.x > b.x {
    cuts_corner(grove, wound(thread, grove.turns_between(a, b)), b, a, c)

    // That went by way of a, so it began by taking back the step from a to b.
    step_reverses(grove, thread, a, b)
  } else if b.x > c.x {
    cuts_corner(grove, thread, a, c, b)
    step_reverses(grove, wound(thread, grove.turns_between(a, c)), c, b)
  } else {
    rightward_splits(grove.trunks, a, b, c)
    turns.winds_in_parts(thread, grove.turns_between(a, b), grove.turns_between(b, c))
  }
}

proof fn keeps_in_sight(grove: Grove, thread: [Turn], path: [Point], goal: Point) {
  require turns.is_taut(thread) and path.size > 0
  require every i in 1..path.size { is_clear(grove, path[i - 1], path[i], goal) }
  claim wound(walked(grove, thread, path), grove.turns_between(path[path.size - 1], goal))
    == wound(thread, grove.turns_between(path[0], goal))
  claim turns.is_taut(walked(grove, thread, path))

  if path.size > 1 {
    earlier = path[..path.size - 1]
    keeps_in_sight(grove, thread, earlier, goal)
    cuts_corner(
      grove,
      walked(grove, thread, earlier),
      path[path.size - 2],
      path[path.size - 1],
      goal,
    )
  }
}

proof fn gathers(trunks: [Trunk], from: Point, to: Point) {
  claim if from.x <= to.x {
    turns_past(trunks, from, to) == rightward_turns(trunks, from, to)
  }

  claim if from.x > to.x {
    turns_past(trunks, from, to) == undoing(rightward_turns(trunks, to, from))
  }

  if trunks.size > 0 { gathers(trunks[..trunks.size - 1], from, to) }
}
