// Leads her over the ice without a page, as a pointer that's held down would.
import vectors { vec2 }
import ./performance { Cue, Performance }
import ./rink { Vector }

pub fn tick_toward(edit show: Performance, target: Vector) -> ignorable List<Cue> {
  show.tick(show.skater.steering_toward(target))
}

// The page stops her at the last prop, and so does this unless it's told to go on.
pub fn skate_toward(
  edit show: Performance,
  target: Vector,
  ticks: Int,
  goes_on: Bool = false,
) -> ignorable List<Cue> {
  var cues = List<Cue>()
  for _ in 0..ticks {
    if show.is_over() and not goes_on { break }
    cues.append(tick_toward(edit show, target))
  }

  cues
}

// She has this many ticks to get to each place.
pub fn skate_through(
  edit show: Performance,
  path: [(F64, F64)],
  ticks: Int = 500,
) -> ignorable List<Cue> {
  var cues = List<Cue>()
  for (x, y) in path { cues.append(skate_toward(edit show, vec2(x, y), ticks)) }

  cues
}
