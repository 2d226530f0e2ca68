import ./acts { Act }

test "between any two scenes of an act, the way gets there, and no first turn gives a shorter one" {
  stage = each(Act.all).script().stage
  scenes = Scene.all.filter(scene => stage.rings.any(ring => ring.scenes.has(scene)))
  turns = stage.rings.flat_map(ring => Way.all.map(way => Turn { tree: ring.tree, way }))
  for from in scenes {
    for to in scenes {
      way = shortest_way(stage, from, to)
      var scene = from
      for turn in way { scene = stage.leads(scene, turn) }
      expect scene == to and way.is_empty() == (from == to)
      expect turns.all(
        turn => way.size <= 1 + shortest_way(stage, stage.leads(from, turn), to).size
      )
    }
  }
}
