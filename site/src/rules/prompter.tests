import ./coach { skate_toward }
import ./understudy

test "all through each act and some encores, the hint takes her one turn closer to the next prop" {
  routine = each(understudy.repertoire)
  var now = Performance(routine)
  stage = routine.script().stage
  for target in understudy.plan(routine) {
    skate_toward(edit now, target, 30)
    errand = now.errand() else break
    turns_left = directions.shortest_way(stage, now.scene(), errand).size
    expect (hint(now) is none) == (turns_left == 0)
    turn = hint(now) else continue
    expect directions.shortest_way(stage, stage.leads(now.scene(), turn), errand).size
      == turns_left - 1
  }

  expect now.is_over() and hint(now) is none
}
