import random
import vectors { vec2 }
import ./acts { Act }
import ./grove { Grove }
import ./rink { point }
import ./routines { Routine }
import ./scenes { Scene }
import ./skater { top_speed }
import ./understudy { repertoire }

// One click, on a stage whose opening scene is the one that she's in.
data Trial { stage: Stage, skater: Skater, spot: Point }

// She steers until the click is over, and then coasts to a stop. At the tick `knocked_at`,
// something sends her off with the velocity `knock`.
fn Trial.run(self, knocked_at: Int = -1, knock: Vector = vec2(0.0, 0.0)) -> Skater {
  var skater = @skater, click = Click(@stage, @skater.place, @spot), ticks = 0
  while click.steer(@stage, skater) is some(steering) {
    if ticks == knocked_at { skater.velocity = knock }
    _ = skater.glide(@stage, steering)
    ticks += 1
    expect ticks < 11 * 120
  }

  while skater.velocity.length() > 0.5 { _ = skater.glide(@stage, vec2(0.0, 0.0)) }
  skater
}

// Returns whether she got to the spot.
fn Trial.expect_true_end(self, end: Skater) -> Bool {
  is_there = end.place.point.is_within(25, @spot)
  seen = @stage.grove.turns_between(@skater.place.point, @spot)
  if is_there {
    expect (@skater, @spot, end.place.winding.turns) == (@skater, @spot, seen)
  }

  is_there
}

fn any_velocity(edit rng: random.Rng) -> Vector {
  vec2(rng.float() - 0.5, rng.float() - 0.5).normalize_or_zero() * (top_speed * rng.float())
}

fn between(edit rng: random.Rng, low: F64, high: F64) -> F64 { low + rng.float() * (high - low) }

// She starts with room around her, in any of the routine's scenes, and is at rest half of the time.
fn any_trial(edit rng: random.Rng, routine: Routine, has_obstacles: Bool) -> Trial {
  var stage = routine.script().stage
  scenes = stage.rings.flat_map(ring => ring.scenes)
  stage.opening = scenes[rng.below(scenes.size)]
  if not has_obstacles { stage.obstacles = [] }
  loop {
    var skater = Skater(point(between(edit rng, 20, 940), between(edit rng, 20, 520)))
    if rng.below(2) == 0 { skater.velocity = any_velocity(edit rng) }
    spot = any_spot(edit rng, stage)
    if stage.solid_at(skater.place) is none { return Trial { stage, skater, spot } }
  }
}

// A third are on or beside a seam, and a third are level with the trunks, where lines graze them.
fn any_spot(edit rng: random.Rng, stage: Stage) -> Point {
  foot = stage.grove.trunks[rng.below(stage.grove.trunks.size)].foot.units()
  offsets = [0.0, -0.01, 1.0, -1.0, 6.0, -6.0, 15.0, -15.0]
  match rng.below(3) {
    0 => point(foot.x + offsets[rng.below(offsets.size)], between(edit rng, 0, foot.y))
    1 => point(between(edit rng, 0, 960), between(edit rng, 160, 360))
    else => point(between(edit rng, 0, 960), between(edit rng, 0, 540))
  }
}

// Whether she could stand at the spot, with no obstacles about.
fn Trial.is_on_open_ice(self) -> Bool {
  at = @spot.units()
  20.0 <= at.x <= 940.0
    and 20.0 <= at.y <= 520.0
    and @stage.grove.trunks.all(trunk => not @spot.is_within(38, trunk.foot))
}

test "with no obstacles, she gets to each of these clicks on open ice, by the turns that she saw it past" {
  set_time_limit(120s)
  at = each(0..repertoire.size)
  var rng = random.new(at)
  for _ in 0..500 {
    trial = any_trial(edit rng, repertoire[at], false)
    is_there = trial.expect_true_end(trial.run())
    if trial.is_on_open_ice() {
      expect (trial.skater, trial.spot, is_there) == (trial.skater, trial.spot, true)
    }
  }
}

test "among obstacles, and knocked aside, she only ends at a click by the turns that she saw it past" {
  set_time_limit(120s)
  at = each(0..repertoire.size)
  var rng = random.new(at), arrivals = 0
  for _ in 0..500 {
    trial = any_trial(edit rng, repertoire[at], true)
    end = trial.run(knocked_at: rng.below(300), knock: any_velocity(edit rng))
    arrivals += Int(trial.expect_true_end(end))
  }

  // The rest are inside something, past the boards, or behind an obstacle that stopped her.
  expect arrivals > 350
}

// A search of 800,000 clicks found each of these to trip up a simpler way of steering.
test "she gets to a click that's right behind a trunk, or just inside it, or past the boards" {
  (act, opening, from, spot) = each(
    (Act.year, Scene.spring, point(452.44, 513.7), point(480, 194.66)),
    (Act.year, Scene.summer, point(738.22, 417.87), point(479.99, 222.52)),
    (Act.year, Scene.summer, point(921.79, 510.05), point(474, 223.35)),
    (Act.finale, Scene.desert, point(255.37, 259.24), point(249, 2.91)),
  )
  trial = Trial { stage: Stage { ..act.script().stage, opening }, skater: Skater(from), spot }
  expect trial.expect_true_end(trial.run())
}

test "out of patience, she still won't be left across a seam from the spot, but gives up elsewhere" {
  stage = Act.year.script().stage
  (x, speed, goes_on) =
    each((478.0, 0.0, true), (490.0, -20.0, true), (490.0, 20.0, false), (440.0, 0.0, false))
  start = Skater(point(300, 100)).place
  var click = Click { ..Click(stage, start, point(485, 100)), ticks_left: 0 }
  skater = Skater { place: stage.reach(start, point(x, 100)), velocity: vec2(speed, 0.0) }
  expect (click.steer(stage, skater) is not none) == goes_on
}

test "on any ice, from any start, she gets to a click before she gives up, and stays there" {
  open_ice = Stage {
    grove: Grove { trunks: [] },
    opening: each(Scene.all),
    rings: [],
    obstacles: [],
  }

  spots = [point(20, 20), point(940, 520), point(300, 400), point(400, 390), point(760, 60)]
  for start in spots {
    for goal in spots {
      for velocity in [vec2(0.0, 0.0), vec2(330.0, 0.0), vec2(-230.0, -230.0)] {
        var skater = Skater { ..Skater(start), velocity }
        var click = Click(open_ice, skater.place, goal)
        while click.steer(open_ice, skater) is some(steering) {
          _ = skater.glide(open_ice, steering)
          expect click.ticks_left > 0
        }

        for _ in 0..600 { _ = skater.glide(open_ice, vec2(0.0, 0.0)) }
        expect (skater.position() - goal.units()).length() < 25.0
      }
    }
  }
}
