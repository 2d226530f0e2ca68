// One go at an act or an encore, from her entrance to the last prop.
import vectors { vec2 }
import ./acts { Script }
import ./rink { Point, Vector }
import ./route { Route, longest_stride }
import ./routines { Routine }
import ./scenes { Scene }
import ./skater { Impact, Skater, is_step, is_within_boards }
import ./stage {
  Place, Stage, canceling_keeps_scene, has_room, has_room_in, is_straight_on, led_to,
}
import ./trail { Footstep, Trail, is_run_up }
import ./turns { Winding, wound }

// She picks up a prop from this many units away.
const arms_length = 42

// A slower touch than this is only a brush.
const least_bump_speed = 60.0

// A bump leaves her wobbling for this long, and another doesn't count until she has steadied.
const wobble_ticks = 80

// Something that has just happened, for the page to react to.
pub type Cue = fetched(Scene) | bumped

pub type Performance {
  pub readonly routine: Routine,
  pub readonly script: Script,
  pub readonly skater: Skater,
  pub readonly route: Route,
  // The scenes whose props she has fetched, in the order that she fetched them.
  pub readonly basket: List<Scene> = [],
  pub readonly bumps: Int = 0,
  wobble: Int = 0,
  // This starts afresh at each prop, since her route has to go on passing those that she has.
  trail: Trail,
}
  // She's never inside a trunk, or inside an obstacle of the scene that she's in.
  claim has_room(@script.stage, @skater.place)
  // Her winding and her scene follow from the list of every turn that she has made.
  claim @skater.place.winding.turns == wound([], @route.turns)
  claim led_to(@script.stage, @skater.place.winding.turns) == led_to(@script.stage, @route.turns)
  // Props are fetched in order, and none is skipped.
  claim @basket.size <= @script.errands.size and @basket == @script.errands[..@basket.size]
  // Each leg of her route has the scene that the turns before it lead to, and the last ends by her.
  claim @route.follows(@script.stage) and @route.ends_near(@skater.place.point)
  // The route has each prop that she has fetched, once and in order, on a leg of that prop's scene.
  claim @route.props() == @basket
  // Her trail ends where she is. Her route passed each step of it, and has had no prop since.
  claim @trail.last() == footstep(@route, @skater.place.point)
  claim every step in @trail.steps() {
    @route.once_ended(step.extent, step.scene, step.point)
      and has_room_in(@script.stage, step.scene, step.point)
  }
  claim every leg: Int {
    if @route.has_prop_on(leg) { leg <= @trail.steps()[0].extent.turns }
  }

pub fn Performance.new(routine: Routine) -> Performance {
  // The page draws the routine's script, so she has to skate by the same one.
  claim result.routine == routine and result.script == routine.script()
  claim result.skater.place.point == result.script.entrance and result.route.turns.is_empty()
  claim result.basket.is_empty() and result.bumps == 0 and result.wobble == 0
  claim result.trail.steps() == [result.here()]

  script = routine.script()
  newcomer = Skater(script.entrance)
  if script.stage.solid_at(newcomer.place) is not none { panic("her entrance is blocked") }
  route = Route(script.stage.opening, script.entrance)
  trail = Trail(footstep(route, script.entrance))
  Performance { routine, script, skater: newcomer, route, trail }
}

spec fn Performance.here(self) -> Footstep {
  Footstep { point: @skater.place.point, scene: @scene(), extent: @route.extent() }
}

// Her footstep at a point, which is where this route has just got to.
fn footstep(route: Route, point: Point) -> Footstep {
  Footstep { point, scene: route.legs[route.turns.size].scene, extent: route.extent() }
}

// Skates a route's path again, by the same rules for turns and props. This is none unless she could
// have skated it, from her entrance to the last prop and no further.
pub fn Performance.retraced(routine: Routine, path: [Point], bumps: Int) -> Performance? {
  claim if result is some(done) { done.routine == routine and done.script == routine.script() }
  claim if result is some(done) {
    done.basket == done.script.errands and done.bumps == bumps >= 0
  }

  var again = Performance(routine)
  if path.first() != again.script.entrance or bumps < 0 { return none }
  for point in path[1..] {
    if again.is_over() or not again.stride_to(point) { return none }
    _ = again.pick_up()
  }

  again.bumps = bumps
  if again.is_over() { again } else { none }
}

// Returns false if she couldn't have got there from the point before.
fn Performance.stride_to(edit self, point: Point) -> Bool {
  from = @skater.place.point
  if not from.is_within(longest_stride, point) or not is_within_boards(point) { return false }
  there = @script.stage.reach(@skater.place, point)
  if @script.stage.solid_at(there) is not none { return false }
  @skater.place = there
  record_move(edit @route, @script.stage, from, point)

  // A stride isn't one of her steps, so there's no going back along it.
  @trail = Trail(footstep(@route, point))
  true
}

// Adds a straight move to her route, with the turns that it makes.
fn record_move(edit route: Route, stage: Stage, from: Point, to: Point) {
  proved require stage.is_reversible() and route.follows(stage)

  made = stage.grove.turns_between(from, to)
  proof turns.winds_in_parts([], route.turns, made)
  route.record_step(stage, made, to)
  proof canceling_keeps_scene(stage, route.turns)
}

pub fn Performance.scene(self) -> Scene { @script.stage.scene_at(@skater.place) }

// The scene whose prop she has to fetch next.
pub fn Performance.errand(self) -> Scene? { @script.errands.get(@basket.size) }

pub fn Performance.errands_left(self) -> List<Scene> { @script.errands[@basket.size..] }

pub fn Performance.is_over(self) -> Bool { @errand() is none }

// The scene's prop, if she's beside it and it's still on the ice.
pub fn Performance.prop_at_hand(self) -> Scene? {
  scene = @scene()
  is_near = @skater.place.point.is_within(arms_length, scene.prop_spot())
  if is_near and @errands_left().has(scene) { scene } else { none }
}

pub fn Performance.is_wobbling(self) -> Bool { @wobble > 0 }

pub fn Performance.tick(edit self, steering: Vector) -> List<Cue> {
  spec pushed = (old @skater).steered(old @script.stage, steering)

  // She moves, bumps and fetches exactly when she should, and the page is told.
  claim moves_truly(old self, self, pushed)
  claim bumps_truly(old self, self, pushed.impact_ahead(old @script.stage), result)
  claim fetches_truly(old self, self, result)
  claim records_truly(old self, self)

  impact = @skate(steering)
  var cues = List<Cue>()
  if @count_bump(impact) { cues.push(:bumped) }
  if @pick_up() { cues.push(:fetched(@scene())) }
  cues
}

// Tick by tick she skates a path, to which the theorems in grove.stet apply.
spec fn moves_truly(before: Performance, after: Performance, pushed: Skater) -> Bool {
  after.routine == before.routine
    and after.script == before.script
    and is_step(after.script.stage, pushed, after.skater)
    and is_straight_on(after.script.stage, before.skater.place, after.skater.place)
}

spec fn bumps_truly(before: Performance, after: Performance, impact: Impact?, cues: [Cue]) -> Bool {
  is_bumped = before.wobble <= 1 and is_bump(impact)

  // Whatever obstacle stops her, and so any that she bumps, is in the scene that she's in.
  is_in_her_scene = if impact is some(hit) and hit.solid is :obstacle(obstacle) {
    after.script.stage.obstacles.has(obstacle) and obstacle.scene == before.scene()
  } else {
    true
  }

  after.bumps == before.bumps + Int(is_bumped)
    and after.wobble == (if is_bumped { 80 } else { max(before.wobble - 1, 0) })
    and cues.has(:bumped) == is_bumped
    and is_in_her_scene
}

// This and `fetchable` have README.md's numbers and not the constants, so that a slip in a constant
// is refused.
spec fn is_bump(impact: Impact?) -> Bool {
  impact is some(hit) and hit.solid is :obstacle(_) and hit.speed >= 60.0
}

spec fn fetches_truly(before: Performance, after: Performance, cues: [Cue]) -> Bool {
  is_basket_right = if fetchable(after.script, before.basket.size, after.skater.place)
      is some(scene) {
    after.basket == before.basket + [scene]
  } else {
    after.basket == before.basket
  }

  is_page_told = every scene: Scene {
    cues.has(:fetched(scene)) == (after.basket == before.basket + [scene])
  }

  // A prop goes on the leg that she's on as she fetches it, and stays there.
  is_on_her_leg = every i: Int {
    after.route.has_prop_on(i)
      == (before.route.has_prop_on(i)
        or (i == after.route.turns.size and after.basket.size > before.basket.size))
  }

  is_basket_right and is_page_told and is_on_her_leg
}

// The next prop, if a place is in its scene and within her reach of it.
spec fn fetchable(script: Script, props_fetched: Int, place: Place) -> Scene? {
  errand = try script.errands.get(props_fetched)
  is_there = errand == led_to(script.stage, place.winding.turns)
    and place.point.is_within(42, errand.prop_spot())
  if is_there { errand } else { none }
}

spec fn records_truly(before: Performance, after: Performance) -> Bool {
  // The route gains just this step's turns, and no point but the one that she has come to.
  made = after.script.stage.grove.turns_between(before.skater.place.point, after.skater.place.point)
  is_route_right = after.route.turns == before.route.turns + made
    and after.route.only_adds(before.route, after.skater.place.point)

  // Her trail has each spot where a tick has left her since her latest prop, and no other.
  is_trail_right = after.trail.steps()
    == if after.basket != before.basket {
      [after.here()]
    } else if after.here() == before.here() {
      before.trail.steps()
    } else {
      before.trail.steps() + [after.here()]
    }

  is_route_right and is_trail_right
}

fn Performance.skate(edit self, steering: Vector) -> Impact? {
  from = @skater.place.point
  impact = @skater.glide(@script.stage, steering)
  record_move(edit @route, @script.stage, from, @skater.place.point)
  @trail.add(footstep(@route, @skater.place.point))
  impact
}

fn Performance.count_bump(edit self, impact: Impact?) -> Bool {
  @wobble = max(@wobble - 1, 0)
  hit = impact else return false
  is_hard = hit.speed >= least_bump_speed
  if @is_wobbling() or hit.solid is :trunk(_) or not is_hard { return false }
  @bumps += 1
  @wobble = wobble_ticks
  true
}

fn Performance.pick_up(edit self) -> Bool {
  claim result == old (@errand() is some(scene) and @prop_at_hand() == scene)
  claim @basket.size == old @basket.size + Int(result)
  claim every i: Int {
    @route.has_prop_on(i) == ((old @route).has_prop_on(i) or (result and i == @route.turns.size))
  }

  claim @route.only_adds(old @route, @skater.place.point)

  scene = @errand() else return false
  if @prop_at_hand() != scene { return false }
  @basket.push(scene)
  @route.note_prop(@skater.place.point)
  @trail = Trail(footstep(@route, @skater.place.point))
  true
}

pub fn Performance.can_take_back(self) -> Bool {
  claim result == (not @is_over() and any step in @trail.steps() { step.scene != @scene() })

  not @is_over() and @trail.has_scene_change()
}

// Takes back her latest scene change, and all that she has skated since.
pub fn Performance.take_back(edit self) {
  require @can_take_back()

  // She's where she really was, with the scene, the turns and the route that she had there.
  claim @trail.is_start_of(old @trail) and (old @trail.steps()).has(@here())
  claim @route.is_start_of(old @route) and is_run_up(old @trail.steps(), @trail.steps().size - 1)
  claim @skater.velocity.x == 0.0 and @skater.velocity.y == 0.0 and not @is_wobbling()

  // It never takes away a bump or a prop, and it always lowers the count that par is judged by.
  claim @bumps == old @bumps and @basket == old @basket
  claim @route.scene_changes() < old @route.scene_changes()
  claim @routine == old @routine and @script == old @script

  @trail.take_back()
  step = @trail.last()
  prove step == (old @trail.steps())[@trail.steps().size - 1]
  @route.cut_back(step.extent)
  prove @route.follows(@script.stage)
  proof canceling_keeps_scene(@script.stage, @route.turns)
  prove step.scene == led_to(@script.stage, @route.turns)
  proof route.going_on_counts(@route, old @route)
  place = Place { point: step.point, winding: Winding().after(@route.turns) }
  @skater = Skater { place, velocity: vec2(0.0, 0.0) }
  @wobble = 0
}
