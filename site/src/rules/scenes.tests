test "each kind of ice has its own scenes" {
  scenes = Ice.all.map(ice => Scene.all.filter(scene => scene.ice == ice))
  expect scenes[Int(Ice.rough)] == [:summer, :desert, :volcano]
  expect scenes[Int(Ice.smooth)] == [:spring, :harbor, :fair]
  expect scenes[Int(Ice.slick)] == [:autumn, :reef, :deep, :clouds]
  expect scenes[Int(Ice.glassy)] == [:winter, :moon]
}

test "every scene has obstacles, and no two have the same ones" {
  expect Scene.all.all(scene => scene.obstacle_spots().size >= 3)
  expect Set.of(Scene.all.map(scene => scene.obstacle_spots())).size == 12
}
