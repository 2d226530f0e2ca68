import random
import vectors { vec2 }
import ../paths { circle }
import ./coach { skate_toward }
import ./rink { Vector, point }
import ./strip
import ./understudy

fn expect_reads_back(done: Performance) {
  again = from_text(done.routine, to_text(done)) else panic("a real run was left out")
  expect again.route == done.route and again.bumps == done.bumps
  expect strip.ending(done.routine, Map.of([again], it => (it.routine, it)))
    == strip.ending(done.routine, Map.of([done], it => (it.routine, it)))
}

test "a run at par reads back the same" {
  expect_reads_back(understudy.perform(each(understudy.repertoire)))
}

// She dashes about, and makes for the next prop whenever she's in its scene.
fn blunder_through(routine: Routine, edit rng: random.Rng) -> Performance {
  var show = Performance(routine)
  while show.errand() is some(errand) {
    target = if show.scene() == errand and rng.below(3) > 0 {
      errand.prop_spot().units()
    } else {
      vec2(rng.float() * 1100.0 - 70.0, rng.float() * 600.0 - 70.0)
    }

    skate_toward(edit show, target, rng.below(300))
  }

  show
}

test "so does a wild one, which bumps into things and scrapes along the boards" {
  set_time_limit(120s)
  var rng = random.new(each(0, 1))
  done = blunder_through(each(understudy.repertoire), edit rng)
  expect done.bumps > 0
  expect_reads_back(done)
}

test "text that isn't a saved route is left out" {
  text = each(
    "",
    "spoiled",
    `{}`,
    `{"path":[],"bumps":0}`,
    `{"path":[[30000,28000],[96001,28000]],"bumps":0}`,
    to_text(understudy.perform(:act(:year))).first_bytes(500),
  )
  expect from_text(:act(:year), text) is none
}

// A path through these corners of Act I, in strides of eight units or a little more.
fn path_through(corners: [(F64, F64)]) -> List<Point> {
  var path: List<Point> = [point(300, 280)]
  for (x, y) in corners {
    from = path[path.size - 1].units()
    strides = ((vec2(x, y) - from).length() / 8.1).to_int_clamped(1, 200)
    for i in 1..=strides {
      at = from.mix(vec2(x, y), F64(i) / F64(strides))
      path.push(point(at.x, at.y))
    }
  }

  path
}

// The ways of spoiling a run of Act I.
type Fault =
  | other_act
  | other_encore
  | negative_bumps
  | late_start
  | early_end
  | skating_on
  | leap
  | through_trunk
  | through_tulips
  | past_boards
  | extra_circle

// The run begins with a detour, which ends at her entrance again.
fn read_after(detour: [(F64, F64)]) -> Performance? {
  run = understudy.perform(:act(:year)).route.path()
  Performance.retraced(:act(:year), path_through(detour + [(300.0, 280.0)]) + run[1..], 0)
}

test "a route that breaks one of the game's rules is left out" {
  run = understudy.perform(:act(:year)).route.path()
  found = match each(Fault.all) {
    :other_act => Performance.retraced(:act(:finale), run, 0)
    :other_encore => from_text(:encore(2), to_text(understudy.perform(:encore(1))))
    :negative_bumps => Performance.retraced(:act(:year), run, -1)
    :late_start => Performance.retraced(:act(:year), run[1..], 0)
    :early_end => Performance.retraced(:act(:year), run[..run.size - 1], 0)
    :skating_on => Performance.retraced(:act(:year), run + [run[run.size - 2]], 0)
    :leap => Performance.retraced(:act(:year), run[..5] + run[7..], 0)
    :through_trunk => read_after([(443, 260)])
    :through_tulips => read_after([(175, 440)])
    :past_boards => read_after([(300, 521)])
    // This puts her in the wrong scene at each prop.
    :extra_circle => read_after(circle)
  }

  expect found is none
}

test "one that only comes close to breaking them is kept" {
  expect read_after([each((442.0, 260.0), (176.0, 440.0), (300.0, 520.0))]) is not none
}
