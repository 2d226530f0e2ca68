// How she gets to a click, once the pointer has been let go.
import ./rink { Point, Vector }
import ./skater { Skater }
import ./stage { Place, Stage, is_straight_on }

// A click may be somewhere that she can't get to, such as inside a trunk. She gives up after eight
// seconds of skating.
const patience_ticks = 960

// The goal is a place and not just a point, so it has the side of each tree that she saw it past.
pub type Click { pub readonly goal: Place, ticks_left: Int = patience_ticks }

pub fn Click.new(stage: Stage, from: Place, spot: Point) -> Click {
  // `sight.panes` claims that this is the scene that's drawn there.
  claim stage.scene_at(result.goal) == stage.scene_at(stage.reach(from, spot))
  claim result.goal.point == spot and is_straight_on(stage, from, result.goal)
  claim result.ticks_left == 8 * 120

  Click { goal: stage.reach(from, spot) }
}

// Her steering for the next tick, or none once she has arrived or given up.
pub fn Click.steer(edit self, stage: Stage, skater: Skater) -> Vector? {
  // Until she gives up, she never settles for another scene, or for the other side of a tree.
  claim if result is none and old @ticks_left > 0 {
    stage.scene_at(skater.place) == stage.scene_at(@goal) and skater.place.winding == @goal.winding
  }

  claim @goal == old @goal
  claim if result is not none { 0 <= @ticks_left and @ticks_left == old @ticks_left - 1 }

  if @ticks_left <= 0 or skater.has_arrived(@goal.point.units()) { return none }
  @ticks_left -= 1
  skater.steering_toward(@goal.point.units())
}
