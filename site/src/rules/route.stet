// The record of everywhere that she went, from which the paper strip is made. Unlike her winding,
// it keeps the turns that she later undid by circling back.
import ./rink { Point }
import ./scenes { Scene }
import ./stage { Stage, led_to }
import ./turns { Turn }

// A track gains a point each time that she's gone this many units further.
const track_spacing = 8

// She may take one more step before it does, so its points are less than this far apart.
pub const longest_stride = 16

// The skating between one turn and the next.
pub data Leg { scene: Scene, track: List<Point>, has_prop: Bool = false }

// How far a route had got: its number of turns, and of points on the leg after the last of them.
pub data Extent { turns: Size, points: Size }

pub spec fn Extent.is_within(self, later: Extent) -> Bool {
  @turns < later.turns or (@turns == later.turns and @points <= later.points)
}

// Each turn joins the leg that has its index to the one after.
pub type Route { pub readonly legs: List<Leg>, pub readonly turns: List<Turn> }
  claim @legs.size == @turns.size + 1
  // Each leg's track begins where the one before it ended.
  claim every leg in @legs { leg.track.size > 0 }
  claim every i in 1..@legs.size { @legs[i].track.first() == @legs[i - 1].track.last() }

// Each leg has the scene that the turns before it lead to.
pub spec fn Route.follows(self, stage: Stage) -> Bool {
  every i, leg in @legs { leg.scene == led_to(stage, @turns[..i]) }
}

// The scenes of the legs that have props, in order.
pub spec fn Route.props(self) -> [Scene] { @legs.filter(leg => leg.has_prop).map(leg => leg.scene) }

pub spec fn Route.has_prop_on(self, leg: Int) -> Bool {
  0 <= leg < @legs.size and @legs[leg].has_prop
}

pub spec fn Route.ends_near(self, point: Point) -> Bool {
  @legs[@turns.size].track.last() is some(last) and last.is_within(8, point)
}

pub spec fn Route.track(self, leg: Int) -> [Point] {
  if 0 <= leg < @legs.size { @legs[leg].track } else { [] }
}

// Every track is as it was, except that it may have gained this point at its end.
pub spec fn Route.only_adds(self, earlier: Route, point: Point) -> Bool {
  every leg: Int { is_carried_on(earlier.track(leg), @track(leg), point) }
}

spec fn is_carried_on(before: [Point], after: [Point], point: Point) -> Bool {
  before.size <= after.size and every i, it in after { it == (before.get(i) else point) }
}

// It once had this extent, and was then in this scene and ended by this point.
pub spec fn Route.once_ended(self, extent: Extent, scene: Scene, point: Point) -> Bool {
  extent.turns < @legs.size
    and @legs[extent.turns].scene == scene
    and 0 < extent.points <= @track(extent.turns).size
    and @track(extent.turns)[extent.points - 1].is_within(8, point)
}

// It's the start of a longer route, with nothing changed.
pub spec fn Route.is_start_of(self, longer: Route) -> Bool {
  longer.turns.starts_with(@turns)
    and longer.legs.starts_with(@legs[..@turns.size])
    and longer.track(@turns.size).starts_with(@track(@turns.size))
    and longer.legs[@turns.size].scene == @legs[@turns.size].scene
    and longer.has_prop_on(@turns.size) == @has_prop_on(@turns.size)
}

pub fn Route.new(scene: Scene, start: Point) -> Route {
  Route { legs: [Leg { scene, track: [start] }], turns: [] }
}

// Records a step to a point, with the turns that she made on the way.
pub fn Route.record_step(edit self, stage: Stage, made: [Turn], point: Point) {
  proved require @follows(stage)
  claim @follows(stage) and @turns == old @turns + made and @ends_near(point)
  claim @props() == old @props() and @only_adds(old self, point)
  claim every i: Int { @has_prop_on(i) == (old self).has_prop_on(i) }

  for at, turn in made {
    invariant @follows(stage) and @turns == old @turns + made[..at] and @props() == old @props()
    invariant @only_adds(old self, point)
    invariant every i: Int { @has_prop_on(i) == (old self).has_prop_on(i) }

    @turn_into(stage.leads(@legs[@turns.size].scene, turn), turn, point)
  }

  @skate_to(point)
}

fn Route.skate_to(edit self, point: Point) {
  edit track = @legs[@turns.size].track
  if track.last() is some(last) and last.is_within(track_spacing, point) { return }
  track.push(point)
}

fn Route.turn_into(edit self, scene: Scene, turn: Turn, point: Point) {
  @legs[@turns.size].track.push(point)
  @turns.push(turn)
  @legs.push(Leg { scene, track: [point] })
}

// The point where she fetched it goes on the track, so that the track alone says where that was.
pub fn Route.note_prop(edit self, point: Point) {
  claim every i: Int {
    @has_prop_on(i) == ((old self).has_prop_on(i) or i == @turns.size)
  }

  claim @only_adds(old self, point) and @ends_near(point)

  edit leg = @legs[@turns.size]
  leg.has_prop = true
  if leg.track.last() != point { leg.track.push(point) }
}

pub fn Route.extent(self) -> Extent {
  Extent { turns: @turns.size, points: @legs[@turns.size].track.size }
}

// Drops the turns and the track that it has gained since it had got this far.
pub fn Route.cut_back(edit self, extent: Extent) {
  proved require extent.turns < @legs.size and 0 < extent.points <= @track(extent.turns).size
  proved require every leg: Int {
    if @has_prop_on(leg) { leg <= extent.turns }
  }

  claim @extent() == extent and @is_start_of(old self) and @props() == old @props()

  prove every leg in @legs[extent.turns + 1..] { not leg.has_prop }
  prove @legs[extent.turns + 1..].filter(leg => leg.has_prop).is_empty()
  @turns.truncate(extent.turns)
  @legs.truncate(extent.turns + 1)
  @legs[extent.turns].track.truncate(extent.points)
}

// The legs' tracks from end to end, with each point that two of them share just once.
pub fn Route.path(self) -> List<Point> {
  @legs[0].track[..1] + @legs.flat_map(leg => leg.track[1..])
}

// A turn round a bare tree changes nothing, so it isn't one of these.
pub fn Route.scene_changes(self) -> Int {
  claim result == range_list(0, @turns.size).count(i => @changes_scene(i))

  var changes = 0
  for i in 1..@legs.size {
    if @legs[i].scene != @legs[i - 1].scene { changes += 1 }
  }

  changes
}

spec fn Route.changes_scene(self, turn: Int) -> Bool {
  @legs.get(turn)?.scene != @legs.get(turn + 1)?.scene
}

// A route that goes on into another scene has more scene changes.
pub proof fn going_on_counts(start: Route, longer: Route) {
  require start.is_start_of(longer)
  require start.legs[start.turns.size].scene != longer.legs[longer.turns.size].scene
  claim start.scene_changes() < longer.scene_changes()

  counts_alike(start, longer, longer.turns.size)
}

spec fn Route.changes_before(self, leg: Int) -> Int {
  range_list(0, leg).count(i => @changes_scene(i))
}

proof fn counts_alike(start: Route, longer: Route, leg: Int) {
  require start.is_start_of(longer) and 0 <= leg <= longer.turns.size

  spec end = start.turns.size
  claim if leg <= end { longer.changes_before(leg) == start.changes_before(leg) }
  claim if leg >= end {
    longer.changes_before(leg)
      >= start.changes_before(end) + Int(longer.legs[leg].scene != longer.legs[end].scene)
  }

  if leg > 0 { counts_alike(start, longer, leg - 1) }
}

// The end of the route, cut down to at most this many points.
pub fn Route.latest(self, points: Size) -> List<Leg> {
  var recent = List<Leg>(), wanted: Int = points
  for leg in reverse @legs {
    if wanted == 0 { break }
    kept = min(wanted, leg.track.size)
    recent.insert(0, Leg { scene: leg.scene, track: leg.track[leg.track.size - kept..] })
    wanted -= kept
  }

  recent
}
