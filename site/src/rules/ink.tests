import random
import vectors { vec2 }
import ./coach { skate_through, tick_toward }
import ./routines { Routine }

const clockwise_circle: List<(F64, F64)> = [(180, 370), (180, 170), (320, 170), (320, 370)]

test "a turn inks its arrow whichever way she goes, and a bare tree inks nothing" {
  var show = Performance(:act(:voyage))
  down = Arrow { tree: :willow, from: :harbor, to: :reef }
  up = Arrow { tree: :willow, from: :deep, to: :harbor }
  expect skated(show).is_empty()
  skate_through(edit show, clockwise_circle)
  expect skated(show) == Set.of([down])

  // The birch is bare on the Reef.
  skate_through(edit show, [(600, 160), (780, 160), (600, 160)])
  expect show.route.turns.size == 3 and skated(show) == Set.of([down])
  skate_through(edit show, clockwise_circle.reversed())
  expect show.scene() == :harbor and skated(show) == Set.of([down])
  skate_through(edit show, clockwise_circle.reversed())
  expect skated(show) == Set.of([down, up])
}

test "she inks what a watcher saw her skate, which a full map has too" {
  routine = Routine.encore(each(1, 6, 16, 999))
  var show = Performance(routine), rng = random.new(1), seen = Set<Arrow>()
  for _ in 0..100 {
    target = vec2(rng.float() * 960.0, rng.float() * 400.0)
    for _ in 0..150 {
      (left, was) = (show.scene(), show.skater.position().x)
      tick_toward(edit show, target)
      if show.scene() == left { continue }

      // Behind a trunk, rightward is clockwise.
      x = show.skater.position().x
      trunk = show.script.stage.grove.trunks.min_by(
        it => (it.foot.x - show.skater.place.point.x).abs()
      ) else panic("no trees")
      (from, to) = if was < x { (left, show.scene()) } else { (show.scene(), left) }
      seen.add(Arrow { tree: trunk.tree, from, to })
    }

    expect skated(show) == seen
  }

  expect seen.size >= 4 and shown(show.script.stage, seen) == seen
  for arrow in seen { expect every_arrow(show.script.stage).has(arrow) }
}

test "a full map has each true arrow once, and no other is ever shown" {
  set_time_limit(120s)
  imaginable = Set.of(
    Tree.all.flat_map(tree => Scene.all.flat_map(from => Scene.all.map(to => Arrow {
      tree,
      from,
      to,
    })))
  )
  for encore in 1..=999 {
    stage = Routine.encore(encore).script().stage
    (full, true_ones) = (every_arrow(stage), shown(stage, imaginable))
    expect Set.of(full) == true_ones and full.size == true_ones.size
  }
}

test "ink reads back the same" (arrows: List<Arrow>) {
  expect from_text(to_text(Set.of(arrows))) == Set.of(arrows)
}

test "text that isn't ink is left out" {
  expect from_text(`{"arrows":[["oak","winter","fair"]]}`)
    == Set.of([Arrow { tree: :oak, from: :winter, to: :fair }])
  expect from_text(
    each(
      "",
      "spoiled",
      `{}`,
      `{"arrows":[["elm","winter","fair"]]}`,
      `{"arrows":[["oak","winter"]]}`,
    )
  ) is none
}
