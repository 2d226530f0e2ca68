// The panels of the paper strip, in the order that she skated them.
import ./acts { Act }
import ./performance { Performance }
import ./rink { Point }
import ./route { Leg }
import ./routines { Routine }
import ./scenes { Scene }
import ./stage { Stage, led_to }
import ./turns { Turn }

// Her skating from entering a scene to leaving it. It has several legs if she went round a bare
// tree. Each turn ends the leg that has its index, so the last is the one that she left by, unless
// the act ended there.
pub data Stay { scene: Scene, legs: List<Leg>, turns: List<Turn> }

pub type Panel = title(Routine) | stay(routine: Routine, stay: Stay)

fn Stay.new(first: Leg) -> Stay { Stay { scene: first.scene, legs: [first], turns: [] } }

pub fn Stay.track(self) -> List<Point> { @legs.flat_map(leg => leg.track) }

pub fn Stay.has_prop(self) -> Bool { @legs.any(leg => leg.has_prop) }

pub fn Stay.has_exit(self) -> Bool { @turns.size == @legs.size }

spec fn legs_of(stays: [Stay]) -> [Leg] { stays.flat_map(stay => stay.legs) }

spec fn turns_of(stays: [Stay]) -> [Turn] { stays.flat_map(stay => stay.turns) }

spec fn Stay.is_in_one_scene(self) -> Bool {
  @legs.size > 0 and every leg in @legs { leg.scene == @scene }
}

// Each has the scene that the turns before it lead to.
spec fn follow(stays: [Stay], stage: Stage) -> Bool {
  every i, stay in stays { stay.scene == led_to(stage, turns_of(stays[..i])) }
}

// Her track in each begins where it ended in the one before.
spec fn are_joined(stays: [Stay]) -> Bool {
  every i in 1..stays.size { is_joined(stays[i - 1], stays[i]) }
}

spec fn is_joined(earlier: Stay, later: Stay) -> Bool {
  earlier.legs.last() is some(last)
    and later.legs.first() is some(first)
    and first.track.first() == last.track.last()
}

fn stays(performance: Performance) -> List<Stay> {
  // They have each leg once and in order, with its track and any prop, and likewise each turn.
  claim legs_of(result) == performance.route.legs and turns_of(result) == performance.route.turns
  claim every i, stay in result {
    stay.turns.size == stay.legs.size - Int(i == result.size - 1)
  }

  // A new one starts exactly when the scene changes.
  claim every stay in result { stay.is_in_one_scene() }
  claim every i in 1..result.size { result[i].scene != result[i - 1].scene }
  claim follow(result, performance.script.stage) and are_joined(result)

  route = performance.route
  var found = List<Stay>(), stay = Stay(route.legs[0])
  for at, turn in route.turns {
    invariant legs_of(found) + stay.legs == route.legs[..at + 1]
    invariant turns_of(found) + stay.turns == route.turns[..at]
    invariant stay.is_in_one_scene() and stay.legs.last() == route.legs[at]
    invariant stay.scene == led_to(performance.script.stage, turns_of(found))
    invariant if found.last() is some(last) { is_joined(last, stay) }

    stay.turns.push(turn)
    next = route.legs[at + 1]
    if next.scene == stay.scene {
      stay.legs.push(next)
    } else {
      found.push(replace(edit stay, Stay(next)))
    }
  }

  found + [stay]
}

fn panels(performance: Performance) -> List<Panel> {
  spec all = stays(performance)
  claim result.size == all.size + 1 and result[0] == Panel.title(performance.routine)
  claim every i, stay in all { result[i + 1] == Panel.stay(performance.routine, stay) }

  [Panel.title(performance.routine)]
    + stays(performance).map(it => Panel.stay(performance.routine, it))
}

// The strip that ends a routine. The last act's has all the acts that have been finished.
pub fn ending(routine: Routine, finished: Map<Routine, Performance>) -> List<Panel> {
  claim if routine != :act(:finale) { result == part_for(routine, finished) }
  claim if routine == :act(:finale) {
    result
      == part_for(:act(:year), finished)
        + part_for(:act(:voyage), finished)
        + part_for(:act(:crossing), finished)
        + part_for(:act(:finale), finished)
  }

  if routine != :act(:finale) { return part_for(routine, finished) }
  Act.all.flat_map(act => part_for(:act(act), finished))
}

fn part_for(routine: Routine, finished: Map<Routine, Performance>) -> List<Panel> {
  claim if finished.get(routine) is some(done) { result == panels(done) } else { result.is_empty() }

  panels(finished.get(routine) else return [])
}
