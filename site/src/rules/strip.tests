import random
import vectors { vec2 }
import ./coach { tick_toward }
import ./rink { Vector }
import ./understudy

fn titles(strip: [Panel]) -> List<Routine> {
  strip.filter_map(panel => if panel is :title(it) { some(it) } else { none })
}

test "only the last act's strip has the other acts, and in the play's order" {
  routines: List<Routine> = [:act(:crossing), :encore(999), :act(:finale), :encore(3), :act(:year)]
  finished = Map.of(routines, it => (it, Performance(it)))
  expect titles(ending(:act(:crossing), finished)) == [:act(:crossing)]
  expect titles(ending(:act(:finale), finished)) == [:act(:year), :act(:crossing), :act(:finale)]
  expect titles(ending(:encore(999), finished)) == [:encore(999)]
}

// What a watcher notes of a stay in a scene.
data Note { scene: Scene, has_prop: Bool = false, turns: List<Turn> = [], track: List<Point> }

// She skates toward each target for a while. The watcher goes by her place, and not by her route.
fn watch(edit show: Performance, targets: [Vector]) -> List<Note> {
  var notes: List<Note> = [Note { scene: show.scene(), track: [show.skater.place.point] }]
  for target in targets {
    for _ in 0..30 {
      before = copy show.skater.place.point
      cues = tick_toward(edit show, target)
      here = show.skater.place.point
      notes[notes.size - 1].track.push(here)
      notes[notes.size - 1].turns.append(show.script.stage.grove.turns_between(before, here))
      if show.scene() != notes[notes.size - 1].scene {
        notes.push(Note { scene: show.scene(), track: [here] })
      }

      if cues.has(:fetched(show.scene())) { notes[notes.size - 1].has_prop = true }
    }
  }

  notes
}

fn expect_strip_matches(show: Performance, notes: [Note]) {
  shown = panels(show).filter_map(panel => if panel is :stay(_, it) { some(it) } else { none })
  expect shown.map(it => (it.scene, it.has_prop(), it.turns))
    == notes.map(it => (it.scene, it.has_prop, it.turns))
  expect shown.filter(it => it.has_prop()).map(it => it.scene) == show.basket
  for i, note in notes {
    track = shown[i].track()
    expect track.first() == note.track.first() and track.all(point => note.track.has(point))
    expect note.track.all(was => track.any(point => point.is_within(8, was)))
  }
}

test "the strip has what a watcher noted of each scene that she passed through" {
  (routine, stays_at_par) = each(
    (Routine.act(:year), 7),
    (Routine.act(:voyage), 7),
    (Routine.act(:crossing), 10),
    (Routine.act(:finale), 15),
    (Routine.encore(1), 7),
  )
  var show = Performance(routine)
  notes = watch(edit show, understudy.plan(routine))
  expect_strip_matches(show, notes)
  expect notes.size == stays_at_par and show.basket == show.script.errands
}

test "it does when she wanders too, round bare trees and back" {
  routine = each(Routine.act(:voyage), Routine.act(:finale), Routine.encore(16))
  var rng = random.new(1), long_stays = 0
  for _ in 0..5 {
    var show = Performance(routine)
    targets = List.filled_by(40, _ => vec2(rng.float() * 960.0, rng.float() * 400.0))
    notes = watch(edit show, targets.flat_map(target => [target; 6]))
    expect_strip_matches(show, notes)
    long_stays += notes.count(note => note.turns.size > 1)
  }

  expect long_stays > 0
}
