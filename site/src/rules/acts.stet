// The play's four acts.
import ./grove { Grove, Trunk }
import ./rink { Point, point }
import ./scenes { Scene }
import ./stage { Obstacle, Ring, Stage }

pub table Act | numeral: Str | title: Str         | lesson: Str {
  year        | "I"          | "The Turning Year" | "Each circle round the oak turns the season. Circle back to undo it."
  voyage      | "II"         | "Sea and Sky"      | "The willow leads down and the birch leads up. A bare tree leads nowhere."
  crossing    | "III"        | "Crossed Paths"    | "Oak then birch is not the same as birch then oak."
  finale      | "IV"         | "All the World"    | "Three trees, twelve scenes, and more than one way home."
}

// Each errand is a scene whose prop she has to fetch, and they must be run in order. The proofs
// rely on these conditions, which are checked whenever a script is made.
pub data Script { stage: Stage, entrance: Point, errands: List<Scene> }
  where stage.is_reversible() and stage.has_clear_seams() and are_distinct(errands)

// A scene has only one prop.
fn are_distinct(errands: [Scene]) -> Bool {
  claim result == every j in 0..errands.size {
    every i in 0..j { errands[i] != errands[j] }
  }

  for i, errand in errands {
    if errands[..i].has(errand) { return false }
  }

  true
}

pub fn Act.next(self) -> Act? { Act.all.get(Int(self) + 1) }

pub fn Act.script(self) -> Script {
  match self {
    :year => turning_year()
    :voyage => sea_and_sky()
    :crossing => crossed_paths()
    :finale => all_the_world()
  }
}

fn turning_year() -> Script {
  trunks = [Trunk { tree: :oak, foot: point(480, 260) }]
  rings = [Ring { tree: :oak, scenes: [:spring, :summer, :autumn, :winter] }]
  Script {
    stage: set_stage(:spring, trunks, rings),
    entrance: point(300, 280),
    errands: [:summer, :winter, :autumn, :spring],
  }
}

fn sea_and_sky() -> Script {
  trunks = [
    Trunk { tree: :willow, foot: point(250, 250) },
    Trunk { tree: :birch, foot: point(710, 250) },
  ]
  rings = [
    Ring { tree: :willow, scenes: [:harbor, :reef, :deep] },
    Ring { tree: :birch, scenes: [:harbor, :clouds, :moon] },
  ]
  Script {
    stage: set_stage(:harbor, trunks, rings),
    entrance: point(480, 280),
    errands: [:reef, :deep, :clouds, :moon, :harbor],
  }
}

fn crossed_paths() -> Script {
  trunks = [
    Trunk { tree: :oak, foot: point(250, 290) },
    Trunk { tree: :birch, foot: point(710, 220) },
  ]
  rings = [
    Ring { tree: :oak, scenes: [:fair, :desert, :volcano] },
    Ring { tree: :oak, scenes: [:moon, :clouds, :winter] },
    Ring { tree: :birch, scenes: [:fair, :winter] },
    Ring { tree: :birch, scenes: [:desert, :clouds] },
    Ring { tree: :birch, scenes: [:volcano, :moon] },
  ]
  Script {
    stage: set_stage(:fair, trunks, rings),
    entrance: point(480, 320),
    errands: [:clouds, :volcano, :winter, :desert, :fair],
  }
}

fn all_the_world() -> Script {
  trunks = [
    Trunk { tree: :birch, foot: point(250, 220) },
    Trunk { tree: :oak, foot: point(480, 300) },
    Trunk { tree: :willow, foot: point(710, 220) },
  ]
  rings = [
    Ring { tree: :oak, scenes: [:spring, :summer, :autumn, :winter] },
    Ring { tree: :oak, scenes: [:desert, :fair] },
    Ring { tree: :birch, scenes: [:spring, :moon, :clouds] },
    Ring { tree: :birch, scenes: [:reef, :deep, :fair] },
    Ring { tree: :willow, scenes: [:summer, :harbor, :reef] },
    Ring { tree: :willow, scenes: [:moon, :desert, :volcano] },
  ]
  Script {
    stage: set_stage(:spring, trunks, rings),
    entrance: point(360, 390),
    errands: [:harbor, :deep, :volcano, :clouds, :autumn, :spring],
  }
}

pub fn set_stage(opening: Scene, trunks: [Trunk], rings: [Ring]) -> Stage {
  scenes = Scene.all.filter(scene => rings.any(ring => ring.scenes.has(scene)))
  obstacles = scenes.flat_map(scene => scene.obstacle_spots().map(spot => Obstacle { scene, spot }))
  Stage { grove: Grove { trunks }, opening, rings, obstacles }
}
