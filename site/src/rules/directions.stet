// The shortest ways between scenes.
import ./acts { Script }
import ./scenes { Scene }
import ./stage { Stage }
import ./turns { Tree, Turn, Way }

// The fewest turns that lead from one scene to another.
pub fn shortest_way(stage: Stage, from: Scene, to: Scene) -> List<Turn> {
  search(stage, possible_turns(stage), from, to)
    else panic("no turns lead from {from.title} to {to.title}")
}

// A breadth-first search, by just these turns.
fn search(stage: Stage, turns: [Turn], from: Scene, to: Scene) -> List<Turn>? {
  var ways: List<(Scene, List<Turn>)> = [(from, [])], next = 0
  while next < ways.size {
    (scene, way) = copy ways[next]
    if scene == to { return way }
    for turn in turns {
      beyond = stage.leads(scene, turn)
      if not ways.any(((found, _)) => found == beyond) { ways.push((beyond, way + [turn])) }
    }

    next += 1
  }

  none
}

fn possible_turns(stage: Stage) -> List<Turn> {
  stage.grove.trunks.flat_map(trunk => Way.all.map(way => Turn { tree: trunk.tree, way }))
}

// The fewest turns in which all of an act's errands can be run.
pub fn fewest_turns(script: Script) -> Int {
  var scene = script.stage.opening, total = 0
  for errand in script.errands {
    total += shortest_way(script.stage, scene, errand).size
    scene = errand
  }

  total
}

// Whether some errand would take more turns without this tree, or couldn't be run at all.
pub fn is_needed(script: Script, tree: Tree) -> Bool {
  others = possible_turns(script.stage).filter(turn => turn.tree != tree)
  var scene = script.stage.opening
  for errand in script.errands {
    detour = search(script.stage, others, scene, errand) else return true
    if detour.size > shortest_way(script.stage, scene, errand).size { return true }
    scene = errand
  }

  false
}
