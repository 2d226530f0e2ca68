// Each spot that she could be put back at. Her route won't do for that, since its tracks cut the
// corner where she doubles back, and so are shorter than what she skated.
import ./rink { Point }
import ./route { Extent }
import ./scenes { Scene }

// She's put this far before a scene change. With a step to spare at each end, that's 60 to 80
// units.
const run_up = 64 * rink.grains_per_unit

// Where a tick left her, and how much of her route there was by then.
pub data Footstep { point: Point, scene: Scene, extent: Extent }

pub type Trail { pub readonly steps: List<Footstep> }

pub fn Trail.new(first: Footstep) -> Trail { Trail { steps: [first] } }

pub fn Trail.last(self) -> Footstep { @steps[@steps.size - 1] }

pub fn Trail.add(edit self, step: Footstep) {
  if step != @last() { @steps.push(step) }
}

pub fn Trail.has_scene_change(self) -> Bool { @last_before_change() is not none }

// The index of her last step in the scene that she left most recently.
fn Trail.last_before_change(self) -> Int? {
  scene = @last().scene
  @steps.find_last_where(step => step.scene != scene)
}

// Ends it a run-up before its latest scene change, or else as early in that stay as it goes.
pub fn Trail.take_back(edit self) {
  var at = @last_before_change() else panic("there's no scene change to take back"), skated = 0
  while skated < run_up and at > 0 and @steps[at - 1].scene == @steps[at].scene {
    skated += @steps[at - 1].point.grains_to(@steps[at].point)
    at -= 1
  }

  @steps.truncate(at + 1)
}
