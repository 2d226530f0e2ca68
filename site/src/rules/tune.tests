import ./acts { Act }
import ./rink { point }

test "the pins go clockwise round the nearest tree, like the hours of a clock" {
  two_trees = Act.voyage.script().stage.grove
  expect pin_at(two_trees, point(260, 150)) == 0
  expect pin_at(two_trees, point(350, 260)) == 3
  expect pin_at(two_trees, point(700, 350)) == 6
  expect pin_at(two_trees, point(700, 150)) == 11
}
