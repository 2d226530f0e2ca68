// The seams, and her lines of sight past the trunks, cut the ice into regions. She would make the
// same turns on her way to any point of one.
import vectors { vec2 }
import ./grove { Grove, Trunk, gathering_agrees, is_behind, turns_past, with_trunk }
import ./polygon { Polygon }
import ./rink { Point }
import ./turns { Turn }

// The ice on one side of a line through `origin`. The line is square to (across, down), which
// points to that side.
pub data Half { origin: Point, across: Int, down: Int, has_line: Bool }

pub spec fn Half.has(self, point: Point) -> Bool {
  ahead = (point.x - @origin.x) * @across + (point.y - @origin.y) * @down
  ahead > 0 or (ahead == 0 and @has_line)
}

fn Half.other(self) -> Half {
  claim every point: Point { result.has(point) != @has(point) }

  Half { origin: @origin, across: -@across, down: -@down, has_line: not @has_line }
}

// The ice that's within all of the bounds, and the turns on her way there. The bounds are exact,
// and the claims are about them. The outline is the same ice in floats, for drawing, and is only
// tested.
pub type Region {
  pub readonly bounds: List<Half>,
  pub readonly outline: Polygon,
  pub readonly turns: List<Turn>,
}

pub spec fn Region.has(self, point: Point) -> Bool {
  every half in @bounds { half.has(point) }
}

fn Region.within(self, half: Half) -> Region {
  claim every point: Point { result.has(point) == (@has(point) and half.has(point)) }
  claim result.turns == @turns

  outline = @outline.part_facing(vec2(F64(half.across), F64(half.down)), half.origin.units())
  Region { bounds: @bounds + [half], outline, turns: @turns }
}

// Some of the regions may have no ice in them.
pub fn seen_from(grove: Grove, eye: Point) -> List<Region> {
  // Each point is in just one region, which has the turns of a straight line to that point.
  claim every point: Point { result.count(region => region.has(point)) == 1 }
  claim every region in result {
    every point: Point {
      if region.has(point) { region.turns == grove.turns_between(eye, point) }
    }
  }

  ice = polygon.rectangle(rink.width, rink.depth)
  var found: List<Region> = [Region { bounds: [], outline: ice, turns: [] }]
  for at, trunk in grove.trunks {
    invariant every region in found {
      every point: Point {
        if region.has(point) { region.turns == turns_past(grove.trunks[..at], eye, point) }
      }
    }

    found = cut_all(found, trunk, eye)
  }

  prove every point: Point {
    turns_past(grove.trunks, eye, point) == grove.turns_between(eye, point)
  } by {
    gathering_agrees(grove, eye, point)
  }

  found
}

fn cut_all(whole: [Region], trunk: Trunk, eye: Point) -> List<Region> {
  claim every point: Point {
    result.count(piece => piece.has(point)) == whole.count(region => region.has(point))
  }

  claim every piece in result {
    any region in whole { is_cut_from(piece, region, trunk, eye) }
  }

  var pieces = List<Region>()
  for region in whole { pieces.append(region.cut_by(trunk, eye)) }

  pieces
}

spec fn is_cut_from(piece: Region, region: Region, trunk: Trunk, eye: Point) -> Bool {
  every point: Point {
    if piece.has(point) {
      region.has(point) and piece.turns == with_trunk(region.turns, trunk, eye, point)
    }
  }
}

// Cuts it into what's short of the tree, what's seen in front of it and what's seen behind it. The
// tree has to be to the right of those that it has been cut by so far.
fn Region.cut_by(self, trunk: Trunk, eye: Point) -> List<Region> {
  claim every point: Point { result.count(piece => piece.has(point)) == Int(@has(point)) }
  claim every piece in result { is_cut_from(piece, self, trunk, eye) }

  (past_seam, upstage) = hidden_halves(eye, trunk.foot)
  beyond = @within(past_seam)
  var behind = beyond.within(upstage)

  // A line of sight passes the nearer trees first.
  if eye.x < trunk.foot.x {
    behind.turns.push(Turn { tree: trunk.tree, way: :clockwise })
  } else {
    behind.turns.insert(0, Turn { tree: trunk.tree, way: :counterclockwise })
  }

  [@within(past_seam.other()), beyond.within(upstage.other()), behind]
}

// The ice that's beyond a tree's seam, and the ice that's upstage of her line of sight to its foot.
fn hidden_halves(eye: Point, foot: Point) -> (Half, Half) {
  claim every point: Point {
    is_behind(eye, point, foot) == (result.0.has(point) and result.1.has(point))
  }

  is_rightward = eye.x < foot.x
  sign = if is_rightward { 1 } else { -1 }
  (
    Half { origin: foot, across: sign, down: 0, has_line: is_rightward },
    Half {
      origin: foot,
      across: (foot.y - eye.y) * sign,
      down: (eye.x - foot.x) * sign,
      has_line: false,
    },
  )
}
