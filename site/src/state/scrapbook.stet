// What the browser keeps of each act between visits: its most roses and its latest finished route.
// Its roses are passed on to `slots`, and an encore's roses and route to `encore_book` and `shelf`.
import storage
import ../rules/acts { Act }
import ../rules/keepsake
import ../rules/performance { Performance }
import ../rules/roses { RoseCount }
import ../rules/routines { Routine }
import ./encore_book
import ./shelf
import ./slots

// Each route has a key of its own, so that one that's spoiled or too large costs nothing else.
const route_prefix = "route/"

// The latest finished performance of each act, and of any encore that isn't on the shelf for want
// of room.
pub var finished = read_routes()

// The routines whose latest there was no room to save. It only lasts for this visit.
pub var unkept = Set<Routine>()

live other_tabs = storage.watch(route_prefix, on.outside_change: read_routes_again())

pub fn record(done: Performance, won: RoseCount) {
  route = keepsake.to_text(done)

  // The roses go first, so that the route can't take the room that they need.
  is_kept = match done.routine {
    :act(act) => {
      slots.add_roses(act, won)
      shelf.make_room(() => Storage.set(:local, route_prefix + act.name, route))
    }
    :encore(encore) => {
      encore_book.add_roses(encore, won)
      shelf.put(encore, route)
    }
  }

  if is_kept { _ = @unkept.swap_remove(done.routine) } else { @unkept.add(done.routine) }
  @finished[done.routine] = done
  @finished.retain((routine, _) => routine is :act(_) or @unkept.has(routine))
}

fn read_routes() -> Map<Routine, Performance> {
  var found = Map<Routine, Performance>()
  for act in Act.all {
    text = Storage.get(:local, route_prefix + act.name) else continue
    found[:act(act)] = keepsake.from_text(:act(act), text) else continue
  }

  found
}

fn read_routes_again() {
  var found = read_routes()
  for routine, done in @finished {
    if @unkept.has(routine) { found[routine] = done }
  }

  @finished = found
}
