import vectors { vec2 }
import ./acts { Act }
import ./coach { skate_through, skate_toward }
import ./directions
import ./rink { point }
import ./turns { Turn, Winding }
import ./understudy

const clockwise_circle: List<(F64, F64)> = [(380, 180), (580, 180), (580, 350), (380, 350)]

test "every act can be finished in its fewest turns, without a bump" {
  (act, fewest) = each((Act.year, 6), (Act.voyage, 6), (Act.crossing, 9), (Act.finale, 14))
  var show = Performance(:act(act))
  for target in understudy.plan(:act(act)) { skate_toward(edit show, target, 30, goes_on: true) }

  expect show.is_over() and show.bumps == 0
  expect show.route.turns.size == fewest
  expect directions.fewest_turns(show.script) == fewest
}

test "so can every encore" {
  set_time_limit(300s)
  first = each(0..9) * 111 + 1
  for encore in first..first + 111 {
    done = understudy.perform(:encore(encore))
    expect (encore, done.is_over(), done.bumps) == (encore, true, 0)
    expect (encore, done.route.scene_changes()) == (encore, directions.fewest_turns(done.script))
  }
}

test "a prop stays put until its turn, and is only there in its own scene" {
  var show = Performance(:act(:year))
  expect skate_through(edit show, [(120, 190)]) == []
  expect show.prop_at_hand() == Scene.spring
  expect skate_through(edit show, [(480, 380), (810, 110)]) == []
  expect show.prop_at_hand() is none and show.basket == []
}

test "the next prop is picked up once" {
  var show = Performance(:act(:year))
  cues = skate_through(edit show, [(380, 180), (810, 110)])
  expect cues == [:fetched(:summer)]
  expect show.route.turns == [Turn { tree: :oak, way: :clockwise }]
  expect show.errand() == Scene.winter
  expect show.route.legs.map(leg => leg.has_prop) == [false, true]
}

test "the route remembers turns that the winding has undone" {
  var show = Performance(:act(:year))
  skate_through(edit show, clockwise_circle + clockwise_circle.reversed())
  expect show.skater.place.winding.turns == []
  expect show.route.legs.map(leg => leg.scene) == [:spring, :summer, :spring]
}

test "leaning on an obstacle is one bump, and a trunk is none" {
  var show = Performance(:act(:year))
  expect skate_through(edit show, [(480, 260)]) == []
  expect skate_through(edit show, [(130, 440)]) == [:bumped]
  expect show.bumps == 1
}

test "she picks up a prop from under 42 units away, and no further" {
  (across, down, is_fetched) = each(
    (41.99, 0.0, true),
    (42.0, 0.0, false),
    (0.0, -41.99, true),
    (0.0, -42.0, false),
    (-29.6, 29.6, true),
    (-29.8, 29.8, false),
  )
  var show = Performance(:act(:year))
  skate_through(edit show, [(380, 180), (580, 180)])
  beside_sun_hat = Place { ..show.skater.place, point: point(810.0 + across, 110.0 + down) }
  show.skater = Skater { place: beside_sun_hat, velocity: vec2(0.0, 0.0) }
  expect show.tick(vec2(0.0, 0.0)).has(:fetched(:summer)) == is_fetched
  expect show.basket.size == Int(is_fetched)
}

// Puts her at a spot, and steers so as to hold a velocity for one tick.
fn dash(edit show: Performance, x: F64, y: F64, velocity: Vector) -> List<Cue> {
  show.skater = Skater { place: Place { ..show.skater.place, point: point(x, y) }, velocity }
  show.tick(velocity / 330.0)
}

// She starts against the right of the tub of tulips at (130, 440), and bounces off it.
fn hit_tulips(edit show: Performance, speed: F64, sideways: F64 = 0.0) -> List<Cue> {
  cues = dash(edit show, 176, 440, vec2(-speed, sideways))
  expect show.skater.velocity.x > 0.0
  cues
}

test "a touch at under 60 units a second is a brush, and a faster one is a bump" {
  var show = Performance(:act(:year))
  expect hit_tulips(edit show, 59.9) == []
  expect show.bumps == 0 and not show.is_wobbling()
  expect hit_tulips(edit show, 60.1) == [:bumped]
  expect show.bumps == 1 and show.is_wobbling()
}

test "only her speed toward an obstacle counts, so a fast graze is a brush" {
  var show = Performance(:act(:year))
  expect hit_tulips(edit show, 50, sideways: 320) == []
}

test "a second bump counts once she has wobbled for two thirds of a second" {
  (ticks_later, bumps) = each((79, 1), (80, 2))
  var show = Performance(:act(:year))
  _ = hit_tulips(edit show, 200)
  for _ in 1..ticks_later { _ = show.tick(vec2(0.0, 0.0)) }
  _ = hit_tulips(edit show, 200)
  expect show.bumps == bumps
}

test "a trunk and the boards are free at any speed, and bounce her back at 45% of it" {
  var show = Performance(:act(:year))
  expect dash(edit show, each(442.0, 940.0), 260, vec2(330.0, 0.0)) == []
  expect show.bumps == 0 and show.skater.velocity.x.is_near(-148.5, 0.01)
}
