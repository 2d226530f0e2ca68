// The steps behind keys_move_her, which follow the floats from a key to her next point.
part of skater

spec fn is_pushed(key: F64, before: F64, after: F64) -> Bool {
  after.abs() <= 400.0
    and (if key == 1.0 and before >= 0.0 { after >= 1.5 })
    and (if key == -1.0 and before <= 0.0 { after <= -1.5 })
}

spec fn is_wanted(key: F64, speed: F64) -> Bool {
  speed.abs() <= 331.0
    and (if key == 1.0 { speed >= 200.0 })
    and (if key == -1.0 { speed <= -200.0 })
}

proof fn eases(velocity: Vector, wanted: Vector, keys: Vector, share: F64) {
  require velocity.x.abs() <= 340.0 and velocity.y.abs() <= 340.0 and 0.009 <= share <= 0.06
  require is_wanted(keys.x, wanted.x) and is_wanted(keys.y, wanted.y)
  claim is_pushed(keys.x, velocity.x, velocity.mix(wanted, share).x)
  claim is_pushed(keys.y, velocity.y, velocity.mix(wanted, share).y)
}

proof fn misses_boards(point: Point, velocity: Vector) {
  require is_off_boards(point) and velocity.x.abs() <= 400.0 and velocity.y.abs() <= 400.0
  claim identical(off_boards(point.units(), velocity), velocity)
}

proof fn pushes(stage: Stage, skater: Skater, keys: Vector) {
  require is_off_boards(skater.place.point) and keys.x.abs() <= 1.0 and keys.y.abs() <= 1.0
  require skater.velocity.x.abs() <= 340.0 and skater.velocity.y.abs() <= 340.0
  claim is_pushed(keys.x, skater.velocity.x, skater.steered_velocity(stage, keys).x)
  claim is_pushed(keys.y, skater.velocity.y, skater.steered_velocity(stage, keys).y)

  share = stage.scene_at(skater.place).ice.grip * tick_seconds
  eases(skater.velocity, wanted_velocity(keys), keys, share)
  misses_boards(skater.place.point, skater.velocity.mix(wanted_velocity(keys), share))
}

proof fn keeps_pace(skater: Skater) {
  require is_off_boards(skater.place.point)
    and skater.velocity.x.abs() <= 400.0
    and skater.velocity.y.abs() <= 400.0
  claim if skater.velocity.x >= 1.5 { skater.next_point().x > skater.place.point.x }
  claim if skater.velocity.x <= -1.5 { skater.next_point().x < skater.place.point.x }
  claim if skater.velocity.y >= 1.5 { skater.next_point().y > skater.place.point.y }
  claim if skater.velocity.y <= -1.5 { skater.next_point().y < skater.place.point.y }

  (from, to) = (skater.place.point, skater.next_point())
  prove (F64(to.x) - F64(from.x) - skater.velocity.x / 1.2).abs() <= 1.0
  prove (F64(to.y) - F64(from.y) - skater.velocity.y / 1.2).abs() <= 1.0
}
