import ./stage { Place, obstacle_radius, skater_radius }
import ./turns { Turn, Way, Winding }
import ./understudy

const oak = Turn { tree: :oak, way: :clockwise }
const birch = Turn { tree: :birch, way: :clockwise }
const willow = Turn { tree: :willow, way: :clockwise }

fn place(at: Point, turns: [Turn]) -> Place { Place { point: at, winding: Winding().after(turns) } }

fn scene_after(act: Act, turns: [Turn]) -> Scene {
  act.script().stage.scene_at(place(point(0, 0), turns))
}

test "the number and direction of her circles choose the season" {
  expect scene_after(:year, []) == :spring
  expect scene_after(:year, [oak]) == :summer
  expect scene_after(:year, [oak, oak]) == :autumn
  expect scene_after(:year, [oak.opposite()]) == :winter
  expect scene_after(:year, [oak, oak, oak, oak, oak]) == :summer
}

test "each tree leads somewhere else, or nowhere" {
  expect scene_after(:voyage, [willow]) == :reef
  expect scene_after(:voyage, [birch]) == :clouds
  expect scene_after(:voyage, [willow, birch]) == :reef
}

test "the order of the turns matters" {
  expect scene_after(:crossing, [oak, birch]) == :clouds
  expect scene_after(:crossing, [birch, oak]) == :moon
}

test "the opposite turn leads back from every scene" {
  stage = each(understudy.repertoire).script().stage
  for scene in Scene.all {
    for trunk in stage.grove.trunks {
      for way in Way.all {
        turn = Turn { tree: trunk.tree, way }
        expect stage.leads(stage.leads(scene, turn), turn.opposite()) == scene
      }
    }
  }
}

test "a stage isn't reversible if two of a tree's rings share a scene" {
  var stage = Act.year.script().stage
  stage.rings.push(Ring { tree: :oak, scenes: [:moon, :spring] })
  expect not stage.is_reversible()
}

test "an obstacle is solid in its own scene alone" {
  stage = Act.year.script().stage
  beehive = point(870, 290)
  expect stage.solid_at(place(beehive, [oak])) is some(:obstacle(_))
  expect stage.solid_at(place(beehive, [])) is none
  expect stage.solid_at(place(beehive, [oak, oak])) is none
}

test "every scene that she can reach has its own obstacles" {
  stage = each(understudy.repertoire).script().stage
  for scene in stage.rings.flat_map(ring => ring.scenes) {
    expect stage.obstacles.filter(it => it.scene == scene).map(it => it.spot)
      == scene.obstacle_spots()
  }
}

test "she can come to 46 units from an obstacle's middle, and 38 from a trunk's" {
  stage = Act.year.script().stage
  expect stage.solid_at(place(point(176, 440), [])) is none
  expect stage.solid_at(place(point(175.99, 440), [])) is some(:obstacle(_))
  expect stage.solid_at(place(point(480, 298), [])) is none
  expect stage.solid_at(place(point(480, 297.99), [])) is some(:trunk(_))
}

// Otherwise one could stop her just before she entered its scene.
test "no obstacle reaches a seam" {
  stage = each(understudy.repertoire).script().stage
  clearance = F64(obstacle_radius + skater_radius) + 10.0
  for obstacle in stage.obstacles {
    for trunk in stage.grove.trunks {
      offset = obstacle.spot.units() - trunk.foot.units()
      expect offset.x.abs() > clearance or offset.y > clearance
    }
  }
}

test "a stage's seams aren't clear if she could cross one in a step that touches an obstacle" {
  (x, y, is_clear) = each(
    (531, 100, false),
    (532, 100, true),
    (429, 100, false),
    (480, 311, false),
    (480, 312, true),
  )
  var stage = Act.year.script().stage
  stage.obstacles.push(Obstacle { scene: :summer, spot: point(F64(x), F64(y)) })
  expect stage.has_clear_seams() == is_clear
}
