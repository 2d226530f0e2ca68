// Each spot that she could be put back at. Her route won't do for that, since its tracks cut the
// corner where she doubles back, and so are shorter than what she skated.
import ./rink { Point }
import ./route { Extent }
import ./scenes { Scene }
import ./stage { is_a_step_apart }

// She's put this far before a scene change. With a step to spare at each end, that's 60 to 80
// units.
const run_up = 64 * rink.grains_per_unit

// Where a tick left her, and how much of her route there was by then.
pub data Footstep { point: Point, scene: Scene, extent: Extent }

// A page copies any list that a frame changes, so her stay in this scene has a list of its own.
pub type Trail { earlier: List<Footstep>, stay: List<Footstep> }
  claim @stay.size > 0 and every step in @stay { step.scene == @stay[0].scene }
  claim if @earlier.last() is some(step) { step.scene != @stay[0].scene }
  claim are_in_order(@earlier + @stay)

pub spec fn Trail.steps(self) -> [Footstep] { @earlier + @stay }

pub spec fn Trail.is_start_of(self, longer: Trail) -> Bool {
  @steps().size <= longer.steps().size and @steps() == longer.steps()[..@steps().size]
}

spec fn are_in_order(steps: [Footstep]) -> Bool {
  (every i in 1..steps.size { is_a_step_apart(steps[i - 1].point, steps[i].point) })
    and every j in 0..steps.size {
      every i in 0..j { steps[i].extent.is_within(steps[j].extent) }
    }
}

// How many grains she skated from the step at one index to the step at another.
spec fn skated_between(steps: [Footstep], from: Int, to: Int) -> Int {
  if from >= to or from < 0 or to >= steps.size { return 0 }
  steps[from].point.grains_to(steps[from + 1].point) + skated_between(steps, from + 1, to)
}

proof fn a_step_is_short(from: Point, to: Point) {
  require is_a_step_apart(from, to)
  claim from.grains_to(to) <= 8_00
}

// The step at this index is 60 to 80 units before the latest scene change, in the scene that she
// left by it. It's only nearer if that stay has no earlier step.
pub spec fn is_run_up(steps: [Footstep], at: Int) -> Bool {
  any change in at + 1..steps.size { 0 <= at and is_run_up_to(steps, at, change) }
}

spec fn is_run_up_to(steps: [Footstep], at: Int, change: Int) -> Bool {
  0 <= at < change < steps.size
    and steps[at].scene != steps[change].scene
    and (every i in at..change { steps[i].scene == steps[at].scene })
    and (every i in change..steps.size { steps[i].scene == steps[change].scene })
    and skated_between(steps, at, change) <= 80_00
    and (skated_between(steps, at, change - 1) >= 60_00
      or at == 0
      or steps[at - 1].scene != steps[at].scene)
}

pub fn Trail.new(first: Footstep) -> Trail { Trail { earlier: [], stay: [first] } }

pub fn Trail.last(self) -> Footstep { @stay[@stay.size - 1] }

pub fn Trail.add(edit self, step: Footstep) {
  proved require is_a_step_apart(@last().point, step.point)
    and @last().extent.is_within(step.extent)
  claim @last() == step
  claim @steps() == if step == old @last() { old @steps() } else { old @steps() + [step] }

  if step.scene != @last().scene {
    @earlier.append(replace(edit @stay, [step]))
  } else if step != @last() {
    @stay.push(step)
  }
}

pub fn Trail.has_scene_change(self) -> Bool {
  claim result == any step in @steps() { step.scene != @last().scene }

  not @earlier.is_empty()
}

// Ends it a run-up before its latest scene change, or else as early in that stay as it goes.
pub fn Trail.take_back(edit self) {
  proved require @has_scene_change()
  claim @is_start_of(old self) and is_run_up(old @steps(), @steps().size - 1)

  left = @earlier[@earlier.size - 1].scene
  start = if @earlier.find_last_where(step => step.scene != left) is some(i) { i + 1 } else { 0 }
  var at = @earlier.size - 1, skated = 0
  proof a_step_is_short(@steps()[at].point, @steps()[at + 1].point)
  while skated < run_up and at > start {
    invariant start <= at < @earlier.size and skated <= 72_00
    invariant skated == skated_between(@steps(), at, @earlier.size - 1)
    invariant skated_between(@steps(), at, @earlier.size) <= skated + 8_00

    skated += @earlier[at - 1].point.grains_to(@earlier[at].point)
    at -= 1
  }

  @stay = @earlier[start..at + 1]
  @earlier.truncate(start)
}
