// An understudy, who plans a clean run through a routine for the tests to skate.
import ./directions
import ./performance { Performance }
import ./rink { Point, Vector, point }
import ./routines { Routine }
import ./scenes { Scene }
import ./stage { Place, Stage }
import ./turns { Winding }

// The acts and an encore of each size, for tests that would be too slow on all of those.
pub const repertoire: List<Routine> = [
  :act(:year), :act(:voyage), :act(:crossing), :act(:finale), :encore(1), :encore(6), :encore(999),
]

const stride = 20.0

// Points a stride apart, which fetch every prop in the fewest turns and keep clear of everything.
pub fn plan(routine: Routine) -> List<Vector> {
  script = routine.script()
  var places: List<Place> = [Place { point: script.entrance, winding: Winding() }]
  for errand in script.errands {
    places.append(search(script.stage, places[places.size - 1], errand))
  }

  places.map(place => place.point.units())
}

// She stops at the last prop, as she does on the page.
pub fn perform(routine: Routine) -> Performance {
  var show = Performance(routine)
  for target in plan(routine) {
    for _ in 0..30 {
      if not show.is_over() { _ = show.tick(show.skater.steering_toward(target)) }
    }
  }

  show
}

// A breadth-first search, in which each place is kept with the index of the one before it.
fn search(stage: Stage, start: Place, errand: Scene) -> List<Place> {
  var queue: List<(Place, Int)> = [(start, 0)], seen = Set<(Point, Scene)>(), at = 0
  loop {
    here = copy queue[at].0
    scene = stage.scene_at(here)
    if scene == errand and here.point.is_within(15, errand.prop_spot()) {
      return trace_back(queue, at)
    }

    for there in strides_from(stage, here) {
      beyond = stage.scene_at(there)
      is_detour = there.winding != here.winding and not is_closer(stage, beyond, scene, errand)
      if is_detour or seen.has((there.point, beyond)) or not is_roomy(stage, there) { continue }
      seen.add((there.point, beyond))
      queue.push((there, at))
    }

    at += 1
  }
}

fn trace_back(queue: [(Place, Int)], at: Int) -> List<Place> {
  if at == 0 { [] } else { trace_back(queue, queue[at].1) + [queue[at].0] }
}

fn strides_from(stage: Stage, place: Place) -> List<Place> {
  here = place.point.units()
  [(stride, 0.0), (-stride, 0.0), (0.0, stride), (0.0, -stride)].map(
    ((x, y)) => stage.reach(place, point(here.x + x, here.y + y))
  )
}

fn is_closer(stage: Stage, scene: Scene, than: Scene, goal: Scene) -> Bool {
  directions.shortest_way(stage, scene, goal).size < directions.shortest_way(stage, than, goal).size
}

fn is_roomy(stage: Stage, place: Place) -> Bool {
  (here, scene) = (place.point.units(), stage.scene_at(place))
  30.0 < here.x < 930.0
    and 30.0 < here.y < 510.0
    and not stage.grove.trunks.any(trunk => place.point.is_within(55, trunk.foot))
    and not stage.obstacles.any(it => it.scene == scene and place.point.is_within(70, it.spot))
}
