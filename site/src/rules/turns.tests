const oak = Turn { tree: :oak, way: :clockwise }
const birch = Turn { tree: :birch, way: :clockwise }

test "circles the same way add up, and one the other way takes the last back" {
  expect Winding().after([oak, oak, oak, oak.opposite()]).turns == [oak, oak]
}

test "a turn can't be undone while a later one is in the way" {
  tangle = [oak, birch, oak.opposite(), birch.opposite()]
  expect Winding().after(tangle).turns == tangle
}

test "turns are undone from the last to the first" {
  expect undo([oak, birch]) == [birch.opposite(), oak.opposite()]
}
