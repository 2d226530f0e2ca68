// The shortest ways between scenes.
import ./acts { Script }
import ./scenes { Scene }
import ./stage { Stage }
import ./turns { Turn, Way }

// The fewest turns that lead from one scene to another, by a breadth-first search.
pub fn shortest_way(stage: Stage, from: Scene, to: Scene) -> List<Turn> {
  var ways: List<(Scene, List<Turn>)> = [(from, [])], next = 0
  while next < ways.size {
    (scene, way) = copy ways[next]
    if scene == to { return way }
    for turn in possible_turns(stage) {
      beyond = stage.leads(scene, turn)
      if not ways.any(((found, _)) => found == beyond) { ways.push((beyond, way + [turn])) }
    }

    next += 1
  }

  panic("no turns lead from {from.title} to {to.title}")
}

fn possible_turns(stage: Stage) -> List<Turn> {
  stage.grove.trunks.flat_map(trunk => Way.all.map(way => Turn { tree: trunk.tree, way }))
}

// The fewest turns in which all of an act's errands can be run.
pub fn fewest_turns(script: Script) -> Int {
  var scene = script.stage.opening, total = 0
  for errand in script.errands {
    total += shortest_way(script.stage, scene, errand).size
    scene = errand
  }

  total
}
