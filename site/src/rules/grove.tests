import ./rink { point }

const oak = Turn { tree: :oak, way: :clockwise }
const birch = Turn { tree: :birch, way: :clockwise }

const pair = Grove {
  trunks: [
    Trunk { tree: :oak, foot: point(300.0, 200.0) },
    Trunk { tree: :birch, foot: point(600.0, 300.0) },
  ],
}

fn wind(path: [(F64, F64)]) -> List<Turn> {
  points = path.map(((x, y)) => point(x, y))
  var winding = Winding()
  for i in 1..points.size {
    winding = winding.after(pair.turns_between(points[i - 1], points[i]))
  }

  winding.turns
}

test "a line turns at the trees that it passes behind, in the order that it passes them" {
  expect wind([(100, 100), (800, 100)]) == [oak, birch]
  expect wind([(800, 100), (100, 100)]) == [birch.opposite(), oak.opposite()]
  expect wind([(100, 250), (800, 250)]) == [birch]
  expect wind([(100, 400), (800, 400)]) == []
}

test "each circle is one turn, however it's drawn" {
  circle: List<(F64, F64)> = [(300, 300), (200, 200), (300, 100), (400, 200), (300, 300)]
  expect wind(circle) == [oak]
  expect wind(circle + circle) == [oak, oak]
  expect wind(circle.reversed()) == [oak.opposite()]
}

test "stopping on a seam, or skating along it, crosses it only once" {
  expect wind([(200, 100), (300, 100), (300, 50), (300, 150), (400, 100)]) == [oak]
  expect wind([(200, 100), (300, 100), (300, 50), (200, 100)]) == []
  expect wind([(400, 100), (300, 100), (400, 50)]) == []
}
