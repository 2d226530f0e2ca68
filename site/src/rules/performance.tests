import vectors { vec2 }
import ./directions
import ./turns { Turn }
import ./understudy

const clockwise_circle: List<(F64, F64)> = [(380, 180), (580, 180), (580, 350), (380, 350)]

fn skate_through(edit show: Performance, path: [(F64, F64)]) -> List<Cue> {
  var cues = List<Cue>()
  for (x, y) in path {
    for _ in 0..500 {
      cues.append(show.tick(show.skater.steering_toward(vec2(x, y))))
    }
  }

  cues
}

test "every act can be finished in its fewest turns, without a bump" {
  (act, fewest) = each((Act.year, 6), (Act.voyage, 6), (Act.crossing, 9), (Act.finale, 14))
  var show = Performance(act)
  for target in understudy.plan(act) {
    for _ in 0..30 { _ = show.tick(show.skater.steering_toward(target)) }
  }

  expect show.is_over() and show.bumps == 0
  expect show.route.turns.size == fewest
  expect directions.fewest_turns(show.script) == fewest
}

test "a prop stays put until its turn, and is only there in its own scene" {
  var show = Performance(:year)
  expect skate_through(edit show, [(120, 190)]) == []
  expect show.prop_at_hand() == Scene.spring
  expect skate_through(edit show, [(480, 380), (810, 110)]) == []
  expect show.prop_at_hand() is none and show.basket == []
}

test "the next prop is picked up once" {
  var show = Performance(:year)
  cues = skate_through(edit show, [(380, 180), (810, 110)])
  expect cues == [:fetched(:summer)]
  expect show.route.turns == [Turn { tree: :oak, way: :clockwise }]
  expect show.errand() == Scene.winter
  expect show.route.legs.map(leg => leg.has_prop) == [false, true]
}

test "the route remembers turns that the winding has undone" {
  var show = Performance(:year)
  _ = skate_through(edit show, clockwise_circle + clockwise_circle.reversed())
  expect show.skater.place.winding.turns == []
  expect show.route.legs.map(leg => leg.scene) == [:spring, :summer, :spring]
}

test "leaning on an obstacle is one bump, and a trunk is none" {
  var show = Performance(:year)
  expect skate_through(edit show, [(480, 260)]) == []
  expect skate_through(edit show, [(130, 440)]) == [:bumped]
  expect show.bumps == 1
}
