// Each spot that she could be put back at. Her route won't do for that, since its tracks cut the
// corner where she doubles back, and so are shorter than what she skated.
import ./rink { Point }
import ./route { Extent }
import ./scenes { Scene }

// She's put this far before a scene change. With a step to spare at each end, that's 60 to 80
// units.
const run_up = 64 * rink.grains_per_unit

// Where a tick left her, and how much of her route there was by then.
pub data Footstep { point: Point, scene: Scene, extent: Extent }

// A page copies any list that a frame changes, so her stay in this scene has a list of its own.
pub type Trail { earlier: List<Footstep>, stay: List<Footstep> }

pub fn Trail.new(first: Footstep) -> Trail { Trail { earlier: [], stay: [first] } }

pub fn Trail.last(self) -> Footstep { @stay[@stay.size - 1] }

pub fn Trail.add(edit self, step: Footstep) {
  if step.scene != @last().scene {
    @earlier.append(replace(edit @stay, [step]))
  } else if step != @last() {
    @stay.push(step)
  }
}

pub fn Trail.has_scene_change(self) -> Bool { not @earlier.is_empty() }

// Ends it a run-up before its latest scene change, or else as early in that stay as it goes.
pub fn Trail.take_back(edit self) {
  left = @earlier[@earlier.size - 1].scene
  start = if @earlier.find_last_where(step => step.scene != left) is some(i) { i + 1 } else { 0 }
  var at = @earlier.size - 1, skated = 0
  while skated < run_up and at > start {
    skated += @earlier[at - 1].point.grains_to(@earlier[at].point)
    at -= 1
  }

  @stay = @earlier[start..at + 1]
  @earlier.truncate(start)
}
