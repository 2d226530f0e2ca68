// Which turns a path makes. Each tree has a seam, which runs from its foot straight back to the
// backdrop, where its trunk hides it from the audience. Any circle round the tree crosses that seam
// once, so a crossing counts as a turn.
import ./rink { Point }
import ./turns { Tree, Turn, Winding, undo, undoing, wound }

part proofs/grove

pub data Trunk { tree: Tree, foot: Point }

// The trunks stand in order from left to right, so no two seams meet.
pub data Grove { trunks: List<Trunk> } where are_in_order(trunks)

fn are_in_order(trunks: [Trunk]) -> Bool {
  claim result == every j in 0..trunks.size {
    every i in 0..j { trunks[i].foot.x < trunks[j].foot.x }
  }

  for i in 1..trunks.size {
    if trunks[i - 1].foot.x >= trunks[i].foot.x { return false }
  }

  true
}

// Positive if the point is on her right hand as she skates from one place to the other.
fn side(from: Point, to: Point, point: Point) -> Int {
  (to.x - from.x) * (point.y - from.y) - (to.y - from.y) * (point.x - from.x)
}

// A point that's exactly on a seam counts as being on its right.
fn passes_behind(left: Point, right: Point, foot: Point) -> Bool {
  left.x < foot.x <= right.x and side(left, right, foot) > 0
}

fn rightward_turns(trunks: [Trunk], left: Point, right: Point) -> List<Turn> {
  trunks
    .filter(trunk => passes_behind(left, right, trunk.foot))
    .map(trunk => Turn { tree: trunk.tree, way: :clockwise })
}

// The turns along a straight line, in order. Skating goes by this, and regions.stet proves that
// seeing agrees with it.
pub fn Grove.turns_between(self, from: Point, to: Point) -> List<Turn> {
  if from.x <= to.x {
    rightward_turns(@trunks, from, to)
  } else {
    undo(rightward_turns(@trunks, to, from))
  }
}

pub spec fn is_behind(from: Point, to: Point, foot: Point) -> Bool {
  passes_behind(from, to, foot) or passes_behind(to, from, foot)
}

// The same turns, gathered a trunk at a time from left to right.
pub spec fn turns_past(trunks: [Trunk], from: Point, to: Point) -> [Turn] {
  last = trunks.last() else return []
  with_trunk(turns_past(trunks[..trunks.size - 1], from, to), last, from, to)
}

pub spec fn with_trunk(so_far: [Turn], trunk: Trunk, from: Point, to: Point) -> [Turn] {
  if not is_behind(from, to, trunk.foot) {
    so_far
  } else if from.x < trunk.foot.x {
    so_far + [Turn { tree: trunk.tree, way: :clockwise }]
  } else {
    [Turn { tree: trunk.tree, way: :counterclockwise }] + so_far
  }
}

pub proof fn gathering_agrees(grove: Grove, from: Point, to: Point) {
  claim turns_past(grove.trunks, from, to) == grove.turns_between(from, to)

  gathers(grove.trunks, from, to)
}

// What's wound after skating from each point of a path to the next.
pub spec fn walked(grove: Grove, thread: [Turn], path: [Point]) -> [Turn] {
  if path.size < 2 { return thread }
  last_step = grove.turns_between(path[path.size - 2], path[path.size - 1])
  wound(walked(grove, thread, path[..path.size - 1]), last_step)
}

pub proof fn retracing_undoes(grove: Grove, winding: Winding, path: [Point]) {
  claim walked(grove, walked(grove, winding.turns, path), path.reversed()) == winding.turns

  retraces(grove, winding.turns, path)
}

// Whether the foot is inside the triangle, or on its edge.
pub spec fn encloses(a: Point, b: Point, c: Point, foot: Point) -> Bool {
  (ab, bc, ca) = (side(a, b, foot), side(b, c, foot), side(c, a, foot))
  min(a.x, min(b.x, c.x)) <= foot.x <= max(a.x, max(b.x, c.x))
    and ((ab >= 0 and bc >= 0 and ca >= 0) or (ab <= 0 and bc <= 0 and ca <= 0))
}

// She winds what her line of sight to the path's end did, however she wobbles on the way, unless a
// trunk passes between her and that end.
pub proof fn she_meets_what_she_saw(grove: Grove, winding: Winding, path: [Point]) {
  require path.size > 0
  require every i in 1..path.size {
    every trunk in grove.trunks {
      not encloses(path[i - 1], path[i], path[path.size - 1], trunk.foot)
    }
  }

  claim walked(grove, winding.turns, path)
    == wound(winding.turns, grove.turns_between(path[0], path[path.size - 1]))

  keeps_in_sight(grove, winding.turns, path, path[path.size - 1])
}
