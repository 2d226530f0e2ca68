import ./acts { Act }
import ./rink { point }

const oak = Turn { tree: :oak, way: :clockwise }
const birch = Turn { tree: :birch, way: :clockwise }

test "a step that makes two turns has a leg for the scene between them" {
  var route = Route(:fair, point(100, 100))
  route.record_step(Act.crossing.script().stage, [oak, birch], point(800, 100))
  expect route.legs.map(leg => leg.scene) == [:fair, :desert, :clouds]
}

test "a track gains a point every eight units, and at each turn" {
  stage = Act.year.script().stage
  var route = Route(:spring, point(462, 100))
  for x in 463..=490 {
    made: List<Turn> = if x == 480 { [oak] } else { [] }
    route.record_step(stage, made, point(F64(x), 100))
  }

  expect route.legs.map(leg => leg.track.map(it => it.x / 100))
    == [[462, 470, 478, 480], [480, 488]]
  expect route.latest(3).map(leg => leg.track.map(it => it.x / 100)) == [[480], [480, 488]]
}
