// How she glides, and what happens when she runs into something.
import vectors { vec2 }
import ./rink { Point, Vector }
import ./stage {
  Place, Solid, Stage, has_room, is_a_step_apart, is_straight_on, led_to, longest_step,
  only_her_scene_stops_her,
}
import ./turns { Winding }

part proofs/skater

// Time moves in ticks of a fixed length, so that she skates alike on every screen.
pub const tick_seconds = 1.0 / 120.0
pub const top_speed = 330.0

// She keeps this far from the edge of the ice.
const margin = 20.0

// The share of her speed toward something that she bounces back with.
const bounciness = 0.45

// She has settled at a target when she's this close to it, and too slow to coast far on any ice.
const near_enough = 12.0
const slow_enough = 12.0

pub data Skater { place: Place, velocity: Vector }

// `speed` is how fast she was moving toward it.
pub data Impact { solid: Solid, speed: F64 }

pub fn Skater.new(point: Point) -> Skater {
  Skater { place: Place { point, winding: Winding() }, velocity: vec2(0.0, 0.0) }
}

pub fn Skater.position(self) -> Vector { @place.point.units() }

// Moves her on by one tick. `steering` is the way she wants to go, where a length of 1 is flat out.
pub fn Skater.glide(edit self, stage: Stage, steering: Vector) -> Impact? {
  proved require stage.has_clear_seams()
  spec pushed = (old self).steered(stage, steering)
  claim is_step(stage, pushed, self)
  claim identical(result, pushed.impact_ahead(stage))
  claim is_straight_on(stage, old @place, @place)
    and is_a_step_apart(old @place.point, @place.point)
  claim if has_room(stage, old @place) { has_room(stage, @place) }
  claim if result is some(hit) and hit.solid is :obstacle(obstacle) {
    obstacle.scene == led_to(stage, old @place.winding.turns)
  }

  @velocity = @steered_velocity(stage, steering)
  solid = try @step(stage)
  proof only_her_scene_stops_her(stage, @place, @ahead(stage))
  speed = @speed_toward(solid)
  @velocity = @velocity_off(solid)

  // A second try lets her slide round what she's leaning on, instead of sticking to it.
  _ = @step(stage)
  Impact { solid, speed }
}

// She goes where her velocity takes her exactly when there's room there. Otherwise she bounces, and
// goes where her new velocity takes her exactly when there's room there.
pub spec fn is_step(stage: Stage, before: Skater, after: Skater) -> Bool {
  solid = stage.solid_at(before.ahead(stage))
    else return after.place == before.ahead(stage) and identical(after.velocity, before.velocity)

  bounced = Skater { ..before, velocity: before.velocity_off(solid) }
  identical(after.velocity, bounced.velocity)
    and after.place
      == if has_room(stage, bounced.ahead(stage)) { bounced.ahead(stage) } else { before.place }
}

pub spec fn Skater.steered(self, stage: Stage, steering: Vector) -> Skater {
  Skater { ..self, velocity: @steered_velocity(stage, steering) }
}

pub spec fn Skater.impact_ahead(self, stage: Stage) -> Impact? {
  solid = try stage.solid_at(@ahead(stage))
  Impact { solid, speed: @speed_toward(solid) }
}

// A held key sends her next step its way, on any ice, unless she's still sliding the other way.
// This leaves out the four units beside the boards, and speeds that she can't reach.
pub proof fn keys_move_her(stage: Stage, skater: Skater, keys: Vector) {
  require is_off_boards(skater.place.point) and keys.x.abs() <= 1.0 and keys.y.abs() <= 1.0
  require skater.velocity.x.abs() <= 340.0 and skater.velocity.y.abs() <= 340.0

  spec from = skater.place.point
  spec to = skater.steered(stage, keys).next_point()
  claim obeys(keys.x, skater.velocity.x, to.x - from.x)
  claim obeys(keys.y, skater.velocity.y, to.y - from.y)

  pushes(stage, skater, keys)
  keeps_pace(skater.steered(stage, keys))
}

spec fn is_off_boards(point: Point) -> Bool {
  24_00 <= point.x <= 936_00 and 24_00 <= point.y <= 516_00
}

spec fn obeys(key: F64, speed: F64, moved: Int) -> Bool {
  (if key == 1.0 and speed >= 0.0 { moved > 0 }) and (if key == -1.0 and speed <= 0.0 { moved < 0 })
}

fn Skater.steered_velocity(self, stage: Stage, steering: Vector) -> Vector {
  share = stage.scene_at(@place).ice.grip * tick_seconds
  off_boards(@position(), @velocity.mix(wanted_velocity(steering), share))
}

fn wanted_velocity(steering: Vector) -> Vector {
  steering * (top_speed / max(steering.length(), 1.0))
}

// Where her velocity would take her in one tick.
pub fn Skater.ahead(self, stage: Stage) -> Place { stage.reach(@place, @next_point()) }

fn Skater.next_point(self) -> Point {
  claim is_a_step_apart(@place.point, result)

  next = @position() + @velocity * tick_seconds
  aim = rink.point(
    next.x.clamp(margin, rink.width - margin),
    next.y.clamp(margin, rink.depth - margin),
  )

  // Top speed is well under this limit, which lets the proofs hold whatever her velocity is.
  here = @place.point
  Point {
    x: aim.x.clamp(here.x - longest_step, here.x + longest_step),
    y: aim.y.clamp(here.y - longest_step, here.y + longest_step),
  }
}

// This is the only code that moves her. It returns what stopped her, if anything did.
fn Skater.step(edit self, stage: Stage) -> Solid? {
  spec seen = (old self).ahead(stage)
  claim (result is none) == has_room(stage, seen)
  claim @place == if result is none { seen } else { old @place }
  claim if result is some(:obstacle(obstacle)) { obstacle.scene == stage.scene_at(seen) }

  there = @ahead(stage)
  solid = stage.solid_at(there)
  if solid is none { @place = there }
  solid
}

fn Skater.speed_toward(self, solid: Solid) -> F64 { speed_into(@velocity, @away_from(solid)) }

fn Skater.velocity_off(self, solid: Solid) -> Vector { bounce(@velocity, @away_from(solid)) }

fn Skater.away_from(self, solid: Solid) -> Vector {
  (@position() - middle_of(solid)).normalize_or_zero()
}

pub fn is_within_boards(point: Point) -> Bool {
  at = point.units()
  margin <= at.x <= rink.width - margin and margin <= at.y <= rink.depth - margin
}

fn off_boards(position: Vector, velocity: Vector) -> Vector {
  next = position + velocity * tick_seconds
  var turned = velocity
  if next.x < margin { turned = bounce(turned, vec2(1.0, 0.0)) }
  if next.x > rink.width - margin { turned = bounce(turned, vec2(-1.0, 0.0)) }
  if next.y < margin { turned = bounce(turned, vec2(0.0, 1.0)) }
  if next.y > rink.depth - margin { turned = bounce(turned, vec2(0.0, -1.0)) }
  turned
}

// Turns a velocity away from a surface. `outward` is the way that it faces, and has a length of 1.
fn bounce(velocity: Vector, outward: Vector) -> Vector {
  velocity + outward * (speed_into(velocity, outward) * (1.0 + bounciness))
}

fn speed_into(velocity: Vector, outward: Vector) -> F64 { max(-velocity.dot(outward), 0.0) }

fn middle_of(solid: Solid) -> Vector {
  match solid {
    :trunk(trunk) => trunk.foot.units()
    :obstacle(obstacle) => obstacle.spot.units()
  }
}

// The steering that takes her to a target. It aims from where she's about to be, so she eases off
// as she arrives.
pub fn Skater.steering_toward(self, target: Vector) -> Vector {
  (target - (@position() + @velocity * 0.2)) / 50.0
}

pub fn Skater.has_settled_at(self, target: Vector) -> Bool {
  (target - @position()).length() < near_enough and @velocity.length() < slow_enough
}
