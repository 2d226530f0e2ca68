import random
import vectors { vec2 }
import ./coach { skate_toward, tick_toward }
import ./keepsake
import ./performance { Performance }
import ./rink { Vector }
import ./routines { Routine }
import ./understudy

// A slow model, which keeps the whole performance as it was after each tick.
data Film { frames: List<Performance> }

fn Film.now(self) -> read Performance { @frames[@frames.size - 1] }

fn Film.skate(edit self, target: Vector, ticks: Int) {
  for _ in 0..ticks {
    if @now().is_over() { return }
    var next = copy @now()
    tick_toward(edit next, target)
    @frames.push(next)
  }
}

fn Film.units_between(self, from: Int, to: Int) -> F64 {
  var units = 0.0
  for i in from..to {
    units += (@frames[i + 1].skater.position() - @frames[i].skater.position()).length()
  }

  units
}

type Outcome = nothing | prop_since | run_up | start_of_stay | at_prop

// Takes back if she can, and checks the answer against "Taking back" in README.md. She has to be on
// an earlier frame, 60 to 80 units before the change, or else at the start of that stay or at her
// latest prop.
fn Film.press(edit self) -> Outcome {
  before = copy @now()
  changes = before.route.scene_changes()
  left = @frames.find_last_where(it => it.route.scene_changes() < changes)
  expect before.can_take_back()
    == (not before.is_over() and left is some(at) and @frames[at].basket == before.basket)
  last = left else return :nothing
  if not before.can_take_back() { return :prop_since }

  var after = before
  after.take_back()
  expect after.route.scene_changes() == changes - 1 and after.scene() == @frames[last].scene()
  expect after.basket == before.basket and after.bumps == before.bumps
  expect after.skater.velocity.length() == 0.0 and not after.is_wobbling()

  // She may have passed the spot twice. The change came between two frames, so this measures to
  // the later one for the 80, and the earlier for the 60.
  spot = List
      .filled_by(last + 1, i => i)
      .first_where(
        i => @frames[i].skater.place == after.skater.place
          and @frames[i].route == after.route
          and @units_between(i, last + 1) <= 80.0
      )
    else panic("she wasn't there with that route, in the 80 units before the change")
  first = @frames.find_where(it => it.route.scene_changes() == changes - 1) else panic("no stay")
  fetch = @frames.find_where(it => it.basket == before.basket) else panic("no fetch")
  outcome: Outcome = if @units_between(spot, last) >= 60.0 {
    :run_up
  } else {
    expect @units_between(max(first, fetch), spot) == 0.0
    if fetch > first { :at_prop } else { :start_of_stay }
  }

  @frames.truncate(spot + 1)
  @frames.push(after)
  outcome
}

// She makes for the next prop, dashes anywhere, or dithers by a seam.
fn whim(show: Performance, edit rng: random.Rng) -> Vector {
  trunks = show.script.stage.grove.trunks
  if show.errand() == show.scene() and rng.below(2) == 0 { return show.scene().prop_spot().units() }
  if rng.below(2) == 0 { return vec2(rng.float() * 960.0, rng.float() * 540.0) }
  vec2(trunks[rng.below(trunks.size)].foot.units().x + rng.float() * 80.0 - 40.0, 150.0)
}

test "each press goes back to a frame of the film, however she has skated" {
  set_time_limit(180s)
  routine = each(understudy.repertoire)
  var film = Film { frames: [Performance(routine)] }, rng = random.new(1), seen = Set<Outcome>()
  seen.add(film.press())
  for _ in 0..120 {
    film.skate(whim(film.now(), edit rng), rng.below(300))
    while rng.below(3) == 0 { seen.add(film.press()) }
  }

  expect [Outcome.nothing, Outcome.run_up, Outcome.start_of_stay].all(it => seen.has(it))
}

test "a wild run with scene changes taken back is saved, and reads back the same" {
  set_time_limit(180s)
  var show = Performance(each(understudy.repertoire)), rng = random.new(2), presses = 0
  while not show.is_over() {
    target = whim(show, edit rng)
    skate_toward(edit show, target, rng.below(400))

    while rng.below(4) == 0 and show.can_take_back() {
      show.take_back()
      presses += 1
    }
  }

  again = keepsake.from_text(show.routine, keepsake.to_text(show)) else panic("it was left out")
  expect again.route == show.route and again.bumps == show.bumps and presses > 0
  expect not show.can_take_back() and not again.can_take_back()
}

fn filmed(routine: Routine, path: [(F64, F64)]) -> Film {
  var film = Film { frames: [Performance(routine)] }
  for (x, y) in path { film.skate(vec2(x, y), 400) }

  film
}

test "doubling back counts in full toward the run-up" {
  var film = filmed(:act(:year), [(380, 170), (F64(each(515..550)), 170), (380, 170)])
  expect film.press() == :run_up and film.now().scene() == :summer
}

test "a scene change from before her latest prop stays" {
  var film = filmed(:act(:year), [(380, 170), (810, 110)])
  expect film.now().basket == [:summer] and film.press() == :prop_since
  film.skate(vec2(380.0, 170.0), 400)
  expect film.press() == :run_up and film.press() == :prop_since
  expect film.now().scene() == :summer
}

// In Encore 30, the oak's seam is 58 units from where she can first reach the sun hat.
test "she's never put back before the spot where she fetched a prop" {
  var film = filmed(:encore(30), [])
  for target in understudy.plan(:encore(30)) {
    if film.now().scene() != :summer { film.skate(target, 30) }
  }

  for (x, y) in [(650.0, 380.0), (765.0, 380.0), (765.0, 110.0), (768.3, 110.0), (650.0, 110.0)] {
    film.skate(vec2(x, y), 600)
  }

  expect film.now().basket == [:summer] and film.now().scene() != :summer
  expect film.press() == :at_prop and film.press() == :prop_since
}

test "a turn round a bare tree stays if it came before the change, and goes if it came after" {
  var film = filmed(:act(:voyage), [(180, 350), (180, 170), (780, 140)])
  expect film.now().route.turns.size == 2 and film.press() == :run_up
  expect film.now().route.turns.is_empty() and film.now().scene() == :harbor

  film = filmed(:act(:voyage), [(180, 350), (180, 170), (780, 140), (600, 160), (200, 170)])
  expect film.now().route.turns.size == 4 and film.press() == :run_up
  expect film.now().route.turns.size == 3 and film.now().scene() == :reef
}

test "a wobble ends, and its bump stays" {
  var film = filmed(:act(:year), [(380, 170), (600, 170)])
  while not film.now().is_wobbling() { film.skate(vec2(870.0, 290.0), 1) }
  expect film.press() == :run_up and film.now().bumps == 1
}
