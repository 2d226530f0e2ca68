// How she glides, and what happens when she runs into something.
import vectors { vec2 }
import ./rink { Point, Vector }
import ./stage { Place, Solid, Stage, has_room, is_straight_on }
import ./turns { Winding }

// Time moves in ticks of a fixed length, so that she skates alike on every screen. In one tick she
// covers far less than the width of anything solid.
pub const tick_seconds = 1.0 / 120.0
pub const top_speed = 330.0

// She keeps this far from the edge of the ice.
const margin = 20.0

// The share of her speed toward something that she bounces back with.
const bounciness = 0.45

pub data Skater { place: Place, velocity: Vector }

// `speed` is how fast she was moving toward it.
pub data Impact { solid: Solid, speed: F64 }

pub fn Skater.new(point: Point) -> Skater {
  Skater { place: Place { point, winding: Winding() }, velocity: vec2(0.0, 0.0) }
}

pub fn Skater.position(self) -> Vector { @place.point.units() }

// Moves her on by one tick. `steering` is the way she wants to go, where a length of 1 is flat out.
pub fn Skater.glide(edit self, stage: Stage, steering: Vector) -> Impact? {
  claim is_straight_on(stage, old @place, @place)
  claim if has_room(stage, old @place) { has_room(stage, @place) }

  wanted = steering * (top_speed / max(steering.length(), 1.0))
  @velocity = @velocity.mix(wanted, stage.scene_at(@place).ice.grip * tick_seconds)
  @bounce_off_boards()

  solid = try @step_to(stage, @next_point())
  speed = @bounce(@position() - middle_of(solid))

  // A second try lets her slide round what she's leaning on, instead of sticking to it.
  _ = @step_to(stage, @next_point())
  Impact { solid, speed }
}

fn Skater.next_point(self) -> Point {
  next = @position() + @velocity * tick_seconds
  rink.point(next.x.clamp(margin, rink.width - margin), next.y.clamp(margin, rink.depth - margin))
}

// This is the only code that moves her. It returns what stopped her, if anything did.
fn Skater.step_to(edit self, stage: Stage, point: Point) -> Solid? {
  spec seen = stage.reach(old @place, point)
  claim (result is none) == has_room(stage, seen)
  claim @place == if result is none { seen } else { old @place }
  claim if result is some(:obstacle(obstacle)) { obstacle.scene == stage.scene_at(seen) }

  there = stage.reach(@place, point)
  solid = stage.solid_at(there)
  if solid is none { @place = there }
  solid
}

fn Skater.bounce_off_boards(edit self) {
  next = @position() + @velocity * tick_seconds
  if next.x < margin { _ = @bounce(vec2(1.0, 0.0)) }
  if next.x > rink.width - margin { _ = @bounce(vec2(-1.0, 0.0)) }
  if next.y < margin { _ = @bounce(vec2(0.0, 1.0)) }
  if next.y > rink.depth - margin { _ = @bounce(vec2(0.0, -1.0)) }
}

// Turns her away from a surface that faces `outward`, and returns how fast she hit it.
fn Skater.bounce(edit self, outward: Vector) -> F64 {
  normal = outward.normalize_or_zero()
  speed = max(-@velocity.dot(normal), 0.0)
  @velocity += normal * (speed * (1.0 + bounciness))
  speed
}

fn middle_of(solid: Solid) -> Vector {
  match solid {
    :trunk(trunk) => trunk.foot.units()
    :obstacle(obstacle) => obstacle.spot.units()
  }
}

// The steering that takes her to a target. It aims from where she's about to be, so she eases off
// as she arrives.
pub fn Skater.steering_toward(self, target: Vector) -> Vector {
  (target - (@position() + @velocity * 0.2)) / 50.0
}
