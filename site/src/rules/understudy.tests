// An understudy, who plans a clean run through a routine for the tests to skate.
import ./acts { Script }
import ./coach { skate_toward, tick_toward }
import ./directions
import ./performance { Performance }
import ./prompter
import ./rink { Point, Vector, point }
import ./routines { Routine }
import ./scenes { Scene }
import ./stage { Place, Stage }
import ./turns { Winding }

// The acts and an encore of each size, for tests that would be too slow on all of those.
pub const repertoire: List<Routine> = [
  :act(:year), :act(:voyage), :act(:crossing), :act(:finale), :encore(1), :encore(6), :encore(999),
]

const stride = 20.0

// Points a stride apart, which fetch every prop by the hinted turns and keep clear of everything.
pub fn plan(routine: Routine) -> List<Vector> {
  places_in(routine.script()).map(place => place.point.units())
}

fn places_in(script: Script) -> List<Place> {
  var places: List<Place> = [Place { point: script.entrance, winding: Winding() }]
  for errand in script.errands {
    places.append(search(script.stage, places[places.size - 1], errand))
  }

  places
}

// She stops at the last prop, as she does on the page.
pub fn perform(routine: Routine) -> Performance {
  var show = Performance(routine)
  for target in plan(routine) { skate_toward(edit show, target, 30) }

  show
}

// She's led toward a spot for some tenths of a second, and the prompter then says this.
pub data Lead { spot: Vector, tenths: Int, prompt: Text }

// The same way with its corners cut, since each move of the pointer is slow in a page test.
pub fn leads(routine: Routine) -> List<Lead> {
  var show = Performance(routine), found = List<Lead>(), at = 0
  places = places_in(show.script)
  while show.errand() is some(errand) {
    before = found.size
    prop = at
      + (places[at..].find_where(it => is_at_prop(show.script.stage, it, errand))
        else panic("the plan passes every prop"))

    // She mustn't cut out a prop.
    for ahead in reverse min(at + 1, prop)..=min(at + 30, prop) {
      goal = if ahead == prop {
        Place { ..places[ahead], point: errand.prop_spot() }
      } else {
        places[ahead]
      }

      if ahead < prop and is_behind_card(goal.point, errand) { continue }
      (after, tenths) = led_to(show, goal) else continue
      found.push(Lead {
        spot: goal.point.units(),
        tenths,
        prompt: prompter.line(after, prompter.hint(after)),
      })

      (show, at) = (after, ahead)
      break
    }

    if found.size == before { panic("she can't be led on from {show.skater.position()}") }
  }

  found
}

// A press there might be on the next prop's card, and so mean the prop.
fn is_behind_card(spot: Point, errand: Scene) -> Bool {
  offset = spot.units() - errand.prop_spot().units()
  offset.x.abs() < 40.0 and -125.0 < offset.y < 0.0
}

// This is none if she'd come near an obstacle, or make any turn but one that's hinted.
fn led_to(before: Performance, goal: Place) -> (Performance, Int)? {
  // She can't be relied on to stop on one side of a seam.
  feet = before.script.stage.grove.trunks.map(trunk => trunk.foot)
  if feet.any(foot => (foot.x - goal.point.x).abs() < 20_00 and goal.point.y < foot.y) {
    return none
  }

  var show = before
  allowed = prompter.hint(show).map(it => show.route.turns + [it]) else copy show.route.turns
  for tenths in 1..=50 {
    for _ in 0..12 {
      if show.is_over() { return (show, tenths) }
      tick_toward(edit show, goal.point.units())
      if not is_roomy(show.script.stage, show.skater.place, slack: 10) { return none }
    }

    if not allowed.starts_with(show.route.turns) { return none }
    if show.skater.place.point.is_within(12, goal.point) and show.skater.velocity.length() < 60.0 {
      if show.skater.place.winding != goal.winding { return none }
      return (show, tenths)
    }
  }

  none
}

fn is_at_prop(stage: Stage, place: Place, errand: Scene) -> Bool {
  stage.scene_at(place) == errand and place.point.is_within(15, errand.prop_spot())
}

// A breadth-first search, in which each place is kept with the index of the one before it.
fn search(stage: Stage, start: Place, errand: Scene) -> List<Place> {
  var queue: List<(Place, Int)> = [(start, 0)], seen = Set<(Point, Scene)>(), at = 0
  loop {
    here = copy queue[at].0
    if is_at_prop(stage, here, errand) { return trace_back(queue, at) }

    for there in strides_from(stage, here) {
      beyond = stage.scene_at(there)
      is_detour = there.winding != here.winding and not is_hinted(stage, here, there, errand)
      if is_detour or seen.has((there.point, beyond)) or not is_roomy(stage, there) { continue }
      seen.add((there.point, beyond))
      queue.push((there, at))
    }

    at += 1
  }
}

fn trace_back(queue: [(Place, Int)], at: Int) -> List<Place> {
  if at == 0 { [] } else { trace_back(queue, queue[at].1) + [queue[at].0] }
}

fn strides_from(stage: Stage, place: Place) -> List<Place> {
  here = place.point.units()
  [(stride, 0.0), (-stride, 0.0), (0.0, stride), (0.0, -stride)].map(
    ((x, y)) => stage.reach(place, point(here.x + x, here.y + y))
  )
}

fn is_hinted(stage: Stage, here: Place, there: Place, goal: Scene) -> Bool {
  stage.grove.turns_between(here.point, there.point).first()
    == directions.shortest_way(stage, stage.scene_at(here), goal).first()
}

fn is_roomy(stage: Stage, place: Place, slack: u8 = 0) -> Bool {
  (here, scene) = (place.point.units(), stage.scene_at(place))
  30.0 < here.x < 930.0
    and 30.0 < here.y < 510.0
    and not stage.grove.trunks.any(trunk => place.point.is_within(55 - Int(slack), trunk.foot))
    and not stage.obstacles.any(
      it => it.scene == scene and place.point.is_within(70 - Int(slack), it.spot)
    )
}
