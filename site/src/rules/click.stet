// How she gets to a click, once the pointer has been let go.
import vectors { vec2 }
import ./grove { Grove }
import ./rink { Point, Vector }
import ./skater { Skater }
import ./stage { Place, Stage, is_straight_on, skater_radius, trunk_radius }
import ./turns { Winding, undo }

// A click may be somewhere that she can't get to, such as inside a trunk. She gives up after eight
// seconds of skating.
const patience_ticks = 960

// A player would say that she has got to a spot if she stops less than this far from it.
const at_the_spot = 25

// On any ice, she coasts less far than she'd go at the same speed in this long.
const coasting_seconds = 1.0

// She goes round a trunk by the corners of a square, whose sides are this far from its foot.
const berth = 50.0

// She aims at least this far from a seam, since she couldn't come to rest on just one side of it.
const seam_margin = 4.0

// The goal is a place and not just a point, so it has the side of each tree that she saw it past.
pub type Click { pub readonly goal: Place, ticks_left: Int = patience_ticks }

pub fn Click.new(stage: Stage, from: Place, spot: Point) -> Click {
  // `sight.panes` claims that this is the scene that's drawn there.
  claim stage.scene_at(result.goal) == stage.scene_at(stage.reach(from, spot))
  claim result.goal.point == spot and is_straight_on(stage, from, result.goal)
  claim result.ticks_left == 8 * 120

  Click { goal: stage.reach(from, spot) }
}

// Her steering for the next tick, or none once she has arrived or given up.
pub fn Click.steer(edit self, stage: Stage, skater: Skater) -> Vector? {
  spec is_at_spot = skater.place.point.is_within(25, (old @goal).point)

  // She's never left at the spot in another scene, or by way of a tree's other side.
  claim if result is none and (is_at_spot or old @ticks_left > 0) {
    stage.scene_at(skater.place) == stage.scene_at(@goal) and skater.place.winding == @goal.winding
  }

  claim @goal == old @goal
  claim if result is not none { @ticks_left == old @ticks_left - 1 }

  if @is_over(stage, skater) { return none }
  @ticks_left -= 1
  skater.steering_toward(@aim(stage, skater.place).units())
}

// She isn't quite still when she stops steering, so this allows for how far she could coast.
fn Click.is_over(self, stage: Stage, skater: Skater) -> Bool {
  coasting = skater.velocity * coasting_seconds
  end = skater.position() + coasting
  if skater.place.winding == @goal.winding
      and stage.reach(skater.place, rink.point(end.x, end.y)).winding == @goal.winding {
    return @ticks_left <= 0 or skater.has_settled_at(@goal.point.units())
  }

  // Giving up by the spot would look like arriving, in the wrong scene.
  reach = at_the_spot + coasting.length().to_int_clamped(0, 400)
  @ticks_left <= 0 and not skater.place.point.is_within(reach, @goal.point)
}

// She heads straight for the goal for as long as she sees it there, past the same sides of the
// trees. Otherwise she heads for the furthest that she can see of a way back to it.
fn Click.aim(self, stage: Stage, from: Place) -> Point {
  rest = stage.reach(@goal, off_seam(stage.grove, @goal.point))
  if is_in_sight(stage, from, rest) { return rest.point }
  corner = corners_between(stage, from, rest).last_where(it => is_in_sight(stage, from, it))
    else panic("the first corner is always in sight")
  corner.point
}

fn is_in_sight(stage: Stage, from: Place, to: Place) -> Bool { stage.reach(from, to.point) == to }

// A way that goes behind a tree for each turn that's still to be made, and in front of any others.
fn corners_between(stage: Stage, from: Place, to: Place) -> List<Place> {
  var corners = List<Vector>(), at = from.point.units()
  for turn in Winding().after(undo(from.winding.turns) + to.winding.turns).turns {
    trunk = stage.grove.trunks.first_where(it => it.tree == turn.tree)
      else panic("the {turn.tree.name} isn't on this stage")
    onward = if turn.way == :clockwise { berth } else { -berth }
    before = trunk.foot.units() + vec2(-onward, -berth)
    beyond = trunk.foot.units() + vec2(onward, -berth)
    corners.append(corners_in_front(stage.grove, at.x, before.x) + [before, beyond])
    at = beyond
  }

  corners.append(corners_in_front(stage.grove, at.x, to.point.units().x))

  var way = List<Place>()
  for corner in corners {
    way.push(stage.reach(way.last() else from, rink.point(corner.x, corner.y)))
  }

  way
}

// The corners that lead in front of each trunk that stands between one x and another.
fn corners_in_front(grove: Grove, from: F64, to: F64) -> List<Vector> {
  corners = grove.trunks
    .map(trunk => trunk.foot.units())
    .filter(foot => min(from, to) < foot.x <= max(from, to))
    .flat_map(foot => [foot + vec2(-berth, berth), foot + vec2(berth, berth)])
  if from <= to { corners } else { corners.reversed() }
}

// A spot that's on a seam moves to its own side of it, and out of the trunk.
fn off_seam(grove: Grove, spot: Point) -> Point {
  at = spot.units()
  foot = grove.trunks
      .map(trunk => trunk.foot.units())
      .first_where(it => (at.x - it.x).abs() < seam_margin and at.y < it.y)
    else return spot
  rink.point(
    if at.x < foot.x { foot.x - seam_margin } else { foot.x + seam_margin },
    min(at.y, foot.y - F64(trunk_radius + skater_radius) - seam_margin),
  )
}
