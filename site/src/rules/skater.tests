import random
import ./acts { Act }
import ./rink { point }
import ./routines { Routine }
import ./scenes { Scene }
import ./stage { Obstacle }
import ./turns { Turn }
import ./understudy

const right = vec2(1.0, 0.0)

fn stage_in(opening: Scene, obstacles: [Obstacle]) -> Stage {
  Stage { ..Act.year.script().stage, opening, obstacles }
}

fn skate(edit skater: Skater, stage: Stage, steering: Vector, ticks: Int) {
  for _ in 0..ticks { _ = skater.glide(stage, steering) }
}

fn coasting_distance(scene: Scene) -> F64 {
  var skater = Skater { ..Skater(point(100, 500)), velocity: right * top_speed }
  skate(edit skater, stage_in(scene, []), vec2(0.0, 0.0), 1200)
  skater.position().x - 100.0
}

test "she coasts further where the ice has less grip" {
  // It's about her speed divided by the grip, less one tick's travel.
  expect coasting_distance(:summer).is_near(44.4, 1.0)
  expect coasting_distance(:spring).is_near(88.9, 1.0)
  expect coasting_distance(:autumn).is_near(162.2, 1.0)
  expect coasting_distance(:winter).is_near(297.2, 1.0)
}

test "the ice is that of the scene that she has wound her way to" {
  var skater = Skater { ..Skater(point(100, 500)), velocity: right * top_speed }
  skater.place.winding = Winding().after([Turn { tree: :oak, way: :counterclockwise }])
  skate(edit skater, stage_in(:spring, []), vec2(0.0, 0.0), 1200)
  expect skater.position().x - 100.0 == coasting_distance(:winter)
}

test "her top speed is 330 units a second, even with two keys held" {
  var skater = Skater(point(30, 30))
  skate(edit skater, stage_in(:summer, []), each(right, vec2(1.0, 1.0), vec2(0.0, 9.0)), 150)
  expect skater.velocity.length().is_near(330.0, 0.1)
}

test "an obstacle stops her in its scene, and she skates through it in another" {
  beehive = Obstacle { scene: :summer, spot: point(300, 450) }
  var in_summer = Skater(point(100, 450)), in_spring = Skater(point(100, 450))
  skate(edit in_summer, stage_in(:summer, [beehive]), right, 240)
  skate(edit in_spring, stage_in(:spring, [beehive]), right, 240)
  expect in_summer.position().x.is_near(254.0, 1.0)
  expect in_spring.position().x > 600.0
}

test "she slides round a trunk that she's pushed against" {
  var skater = Skater(point(400, 270))
  skate(edit skater, stage_in(:spring, []), right, 240)
  expect skater.position().x > 600.0
}

test "an obstacle can't squeeze her past the boards" {
  buoy = Obstacle { scene: :harbor, spot: point(300, 50) }
  var skater = Skater(point(200, 20))
  skate(edit skater, stage_in(:harbor, [buoy]), right, 240)
  expect skater.position().y >= 20.0
}

test "she comes to rest at a target, on any ice" {
  stage = stage_in(each(Scene.all), [])
  target = vec2(400.0, 450.0)
  var skater = Skater(point(100, 300))
  for _ in 0..600 { _ = skater.glide(stage, skater.steering_toward(target)) }
  expect (skater.position() - target).length() < 2.0
}

test "she stays on the ice, and skates as if other scenes had no obstacles" (
  routine: Routine,
  pushes: List<(i8, i8)>,
) {
  script = routine.script()
  var skater = Skater(script.entrance), cleared = copy script.stage
  for (x, y) in pushes {
    steering = vec2(F64(x), F64(y))
    for _ in 0..60 {
      scene = script.stage.scene_at(skater.place)
      cleared.obstacles = script.stage.obstacles.filter(obstacle => obstacle.scene == scene)
      var twin = copy skater
      expect skater.glide(script.stage, steering) == twin.glide(cleared, steering)
      expect skater == twin
      expect skater.velocity.length() <= 330.001
      expect 20.0 <= skater.position().x <= 940.0 and 20.0 <= skater.position().y <= 520.0
    }
  }
}

// The theorem about retracing needs the very same points, which no player can hit.
test "a way back that strays up to 30 units from the way out still undoes it" {
  script = each(understudy.repertoire).script()
  var rng = random.new(each(0..20))
  var skater = Skater(script.entrance), path: List<Vector> = [skater.position()]
  for _ in 0..30 {
    goal = vec2(rng.float() * 960.0, rng.float() * 540.0)
    for _ in 0..100 {
      _ = skater.glide(script.stage, skater.steering_toward(goal))
      path.push(skater.position())
    }
  }

  var place = skater.place
  for spot in path.reversed() {
    stray = spot + vec2(rng.float() - 0.5, rng.float() - 0.5) * 42.0
    place = script.stage.reach(place, point(stray.x, stray.y))
  }

  expect script.stage.reach(place, script.entrance).winding.turns == []
}

// `keys_move_her` leaves out the four units beside the boards.
test "beside the boards, a key moves her along them or away from them, on any ice" {
  stage = stage_in(each(Scene.all), [])
  for x in [20.0, 20.01, 23.99, 100.0, 936.01, 940.0] {
    for y in [20.0, 20.01, 23.99, 400.0, 516.01, 520.0] {
      for key in [right, right * -1.0, vec2(0.0, 1.0), vec2(0.0, -1.0)] {
        beyond = vec2(x, y) + key
        if not (20.0 <= beyond.x <= 940.0 and 20.0 <= beyond.y <= 520.0) { continue }
        var skater = Skater(point(x, y))
        skate(edit skater, stage, key, 1)
        expect (skater.position() - point(x, y).units()).dot(key) > 0.0
      }
    }
  }
}
