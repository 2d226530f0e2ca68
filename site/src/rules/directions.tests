import ./acts { Act }
import ./understudy

test "between any two scenes of a routine, the way gets there, and no first turn gives a shorter one" {
  stage = each(understudy.repertoire).script().stage
  scenes = Scene.all.filter(scene => stage.rings.any(ring => ring.scenes.has(scene)))
  turns = stage.rings.flat_map(ring => Way.all.map(way => Turn { tree: ring.tree, way }))
  for from in scenes {
    for to in scenes {
      way = shortest_way(stage, from, to)
      var scene = from
      for turn in way { scene = stage.leads(scene, turn) }
      expect scene == to and way.is_empty() == (from == to)
      expect turns.all(
        turn => way.size <= 1 + shortest_way(stage, stage.leads(from, turn), to).size
      )
    }
  }
}

test "a tree is needed if par can't be made without it" {
  // The oak's rings are joined only by the birch, but the birch alone leads to Winter.
  var script = Act.crossing.script()
  expect is_needed(script, :oak) and is_needed(script, :birch)
  script.errands = [:winter]
  expect not is_needed(script, :oak) and is_needed(script, :birch)

  // From Spring to the Fair it's three turns by the Moon and the Desert, or by Summer and the Reef.
  script = Act.finale.script()
  script.errands = [:fair]
  expect is_needed(script, :willow) and is_needed(script, :birch) and is_needed(script, :oak)
  script.errands = [:autumn]
  expect not is_needed(script, :willow) and not is_needed(script, :birch)
}
