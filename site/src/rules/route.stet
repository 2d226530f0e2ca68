// The record of everywhere that she went, from which the paper strip is made. Unlike her winding,
// it keeps the turns that she later undid.
import ./rink { Point }
import ./scenes { Scene }
import ./turns { Turn }

// A track gains a point each time that she's gone this many units further.
const track_spacing = 8

// The skating between one turn and the next.
pub data Leg { scene: Scene, track: List<Point>, has_prop: Bool = false }

// Each turn joins the leg that has its index to the one after.
pub type Route { pub readonly legs: List<Leg>, pub readonly turns: List<Turn> }
  claim @legs.size == @turns.size + 1

pub fn Route.new(scene: Scene, start: Point) -> Route {
  Route { legs: [Leg { scene, track: [start] }], turns: [] }
}

pub fn Route.skate_to(edit self, point: Point) {
  edit track = @legs[@turns.size].track
  if track.last() is some(last) and last.is_within(track_spacing, point) { return }
  track.push(point)
}

pub fn Route.turn_into(edit self, scene: Scene, turn: Turn, point: Point) {
  @legs[@turns.size].track.push(point)
  @turns.push(turn)
  @legs.push(Leg { scene, track: [point] })
}

pub fn Route.note_prop(edit self) { @legs[@turns.size].has_prop = true }

// A turn round a bare tree changes nothing, so it isn't one of these.
pub fn Route.scene_changes(self) -> Int {
  var changes = 0
  for i in 1..@legs.size {
    if @legs[i].scene != @legs[i - 1].scene { changes += 1 }
  }

  changes
}

// The end of the route, cut down to at most this many points.
pub fn Route.latest(self, points: Size) -> List<Leg> {
  var recent = List<Leg>(), wanted: Int = points
  for leg in reverse @legs {
    if wanted == 0 { break }
    kept = min(wanted, leg.track.size)
    recent.insert(0, Leg { scene: leg.scene, track: leg.track[leg.track.size - kept..] })
    wanted -= kept
  }

  recent
}
