// A set stage: which scene each list of turns leads to, and what stands in the way there.
import ./grove { Grove, Trunk }
import ./rink { Point }
import ./scenes { Scene }
import ./turns { Tree, Turn, Way, Winding, wound }

pub const skater_radius = 14
pub const trunk_radius = 24
pub const obstacle_radius = 32

// In one step she goes at most this many grains across, and this many down.
pub const longest_step = 5 * rink.grains_per_unit

// Each clockwise turn round the tree leads to the next of these scenes, and the last leads to the
// first.
pub data Ring { tree: Tree, scenes: List<Scene> }

pub data Obstacle { scene: Scene, spot: Point }

pub data Stage { grove: Grove, opening: Scene, rings: List<Ring>, obstacles: List<Obstacle> }

// A point doesn't say where she is until you know how she wound her way to it.
pub data Place { point: Point, winding: Winding }

pub type Solid = trunk(Trunk) | obstacle(Obstacle)

// The scene that's one turn away. A tree leaves alone any scene that's on none of its rings.
pub fn Stage.leads(self, from: Scene, turn: Turn) -> Scene {
  for ring in @rings {
    if ring.tree == turn.tree and ring.scenes.find(from) is some(at) {
      step = if turn.way == :clockwise { 1 } else { -1 }
      return ring.scenes[(at + step).floor_mod(ring.scenes.size)]
    }
  }

  from
}

// Whether the opposite turn always leads back. It wouldn't if two of a tree's rings shared a scene.
pub fn Stage.is_reversible(self) -> Bool {
  claim if result {
    every scene: Scene {
      every turn: Turn { @leads_back(scene, turn) }
    }
  }

  Scene.all.all(scene => Tree.all.all(tree => Way.all.all(way => @leads_back(scene, Turn {
    tree,
    way,
  }))))
}

fn Stage.leads_back(self, scene: Scene, turn: Turn) -> Bool {
  @leads(@leads(scene, turn), turn.opposite()) == scene
}

// A tree is bare in a scene that it doesn't lead out of.
pub fn Stage.is_in_leaf(self, tree: Tree, scene: Scene) -> Bool {
  @leads(scene, Turn { tree, way: :clockwise }) != scene
}

// The current scene is never stored. It's worked out from the turns whenever it's needed.
pub fn Stage.scene_at(self, place: Place) -> Scene {
  claim result == led_to(self, place.winding.turns)

  var scene = @opening
  for turn in place.winding.turns { scene = @leads(scene, turn) }

  scene
}

pub spec fn led_to(stage: Stage, turns: [Turn]) -> Scene {
  last = turns.last() else return stage.opening
  stage.leads(led_to(stage, turns[..turns.size - 1]), last)
}

// All of her turns lead to the same scene as just those that she hasn't undone.
pub proof fn canceling_keeps_scene(stage: Stage, turns: [Turn]) {
  require stage.is_reversible()
  claim led_to(stage, wound([], turns)) == led_to(stage, turns)

  if turns.size > 0 { canceling_keeps_scene(stage, turns[..turns.size - 1]) }
}

// Where a straight line ends, whether she skates it or looks along it.
pub fn Stage.reach(self, from: Place, to: Point) -> Place {
  claim result.point == to and is_straight_on(self, from, result)

  Place { point: to, winding: from.winding.after(@grove.turns_between(from.point, to)) }
}

// The second place has wound just the turns of the straight line from the first.
pub spec fn is_straight_on(stage: Stage, from: Place, to: Place) -> Bool {
  to.winding.turns == wound(from.winding.turns, stage.grove.turns_between(from.point, to.point))
}

// What she would be touching if she stood there.
pub fn Stage.solid_at(self, place: Place) -> Solid? {
  claim (result is none) == has_room(self, place)
  claim if result is some(:obstacle(found)) {
    found.scene == @scene_at(place) and @obstacles.has(found) and touches(place.point, found)
  }

  claim if result is some(:trunk(found)) {
    @grove.trunks.has(found) and touches_trunk(place.point, found)
  }

  if @grove.trunks.first_where(trunk => touches_trunk(place.point, trunk)) is some(trunk) {
    return Solid.trunk(trunk)
  }

  scene = @scene_at(place)
  Solid.obstacle(try @obstacles.first_where(it => it.scene == scene and touches(place.point, it)))
}

pub spec fn has_room(stage: Stage, place: Place) -> Bool {
  has_room_in(stage, led_to(stage, place.winding.turns), place.point)
}

pub spec fn has_room_in(stage: Stage, scene: Scene, point: Point) -> Bool {
  (every trunk in stage.grove.trunks { not touches_trunk(point, trunk) })
    and every obstacle in stage.obstacles {
      if obstacle.scene == scene { not touches(point, obstacle) }
    }
}

fn touches_trunk(point: Point, trunk: Trunk) -> Bool {
  point.is_within(skater_radius + trunk_radius, trunk.foot)
}

fn touches(point: Point, obstacle: Obstacle) -> Bool {
  point.is_within(skater_radius + obstacle_radius, obstacle.spot)
}

// An obstacle near a seam could stop her just before she entered its scene.
pub fn Stage.has_clear_seams(self) -> Bool {
  @obstacles.all(
    obstacle => @grove.trunks.all(trunk => is_clear_of_seam(obstacle.spot, trunk.foot))
  )
}

fn is_clear_of_seam(spot: Point, foot: Point) -> Bool {
  clearance = (skater_radius + obstacle_radius) * rink.grains_per_unit + longest_step
  (spot.x - foot.x).abs() > clearance or spot.y - foot.y > clearance
}

pub spec fn is_a_step_apart(from: Point, to: Point) -> Bool {
  (to.x - from.x).abs() <= longest_step and (to.y - from.y).abs() <= longest_step
}

// An obstacle that refuses a step belongs to the scene that the step began in.
pub proof fn only_her_scene_stops_her(stage: Stage, from: Place, to: Place) {
  require stage.has_clear_seams()
    and is_a_step_apart(from.point, to.point)
    and is_straight_on(stage, from, to)
  claim if stage.solid_at(to) is some(:obstacle(obstacle)) {
    obstacle.scene == led_to(stage, from.winding.turns)
  }

  if stage.solid_at(to) is some(:obstacle(obstacle)) {
    prove every trunk in stage.grove.trunks {
      not grove.is_behind(from.point, to.point, trunk.foot)
    } by {
      misses_seam(from.point, to.point, obstacle, trunk.foot)
    }

    prove stage.grove.turns_between(from.point, to.point).is_empty()
  }
}

proof fn misses_seam(from: Point, to: Point, obstacle: Obstacle, foot: Point) {
  require is_a_step_apart(from, to)
    and touches(to, obstacle)
    and is_clear_of_seam(obstacle.spot, foot)
  claim not grove.is_behind(from, to, foot)
}
