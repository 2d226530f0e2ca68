import ./scenes { Scene }
import ./understudy

fn titles(strip: [Panel]) -> List<Act> {
  strip.filter_map(panel => if panel is :title(act) { some(act) } else { none })
}

test "only the last act's strip has the others, and in the play's order" {
  finished = Map.of([Act.crossing, :finale, :year], act => (act, Performance(act)))
  expect titles(ending(:crossing, finished)) == [:crossing]
  expect titles(ending(:finale, finished)) == [:year, :crossing, :finale]
}

test "the strip has what a watcher noted of each scene that she passed through" {
  act = each(Act.all)
  var show = Performance(act)
  var noted: List<(Scene, Bool)> = [(show.scene(), false)]
  for target in understudy.plan(act) {
    for _ in 0..30 {
      before = copy show.skater.place.winding
      cues = show.tick(show.skater.steering_toward(target))
      if show.skater.place.winding != before { noted.push((show.scene(), false)) }
      if cues.has(:fetched(show.scene())) { noted[noted.size - 1].1 = true }
    }
  }

  legs = panels(show).filter_map(panel => if panel is :leg(_, leg, _) { some(leg) } else { none })
  expect legs.map(leg => (leg.scene, leg.has_prop)) == noted
  expect legs.filter(leg => leg.has_prop).map(leg => leg.scene) == show.script.errands
}
