// What the browser keeps of each act between visits: its most roses and its latest finished route.
import json { Json }
import storage
import ../rules/acts { Act }
import ../rules/keepsake
import ../rules/performance { Performance }
import ../rules/roses { RoseCount }
import ../rules/routines { Routine }
import ./encore_book

data Scrapbook { roses: Map<Text, RoseCount> = Map() }
Scrapbook is Json

live saved = storage.slot("scrapbook", Scrapbook {})

// Each route has a key of its own, so that one that's spoiled or too large costs nothing else.
const route_prefix = "route/"

// The latest finished performance of each act.
pub var finished = read_routes()

// The acts whose latest there was no room to save. It only lasts for this visit.
pub var unkept = Set<Routine>()

live other_tabs = storage.watch(route_prefix, on.outside_change: read_routes_again())

pub fn best(act: Act) -> RoseCount { @saved.value.roses.get(act.name) else 0 }

pub fn record(done: Performance, won: RoseCount) {
  match done.routine {
    :act(act) => record_act(act, done, won)
    :encore(encore) => encore_book.add_roses(encore, won)
  }
}

fn record_act(played: Act, done: Performance, won: RoseCount) {
  // The roses go first, with an entry for every act, so no route can take the room that they need.
  @saved.change(it => {
    for act in Act.all {
      it.roses[act.name] = max(if act == played { won } else { 0 }, it.roses.get(act.name) else 0)
    }
  })

  @finished[done.routine] = done
  if Storage.set(:local, route_prefix + played.name, keepsake.to_text(done)) {
    _ = @unkept.swap_remove(done.routine)
  } else {
    @unkept.add(done.routine)
  }
}

fn read_routes() -> Map<Routine, Performance> {
  var found = Map<Routine, Performance>()
  for act in Act.all {
    text = Storage.get(:local, route_prefix + act.name) else continue
    found[:act(act)] = keepsake.from_text(:act(act), text) else continue
  }

  found
}

fn read_routes_again() {
  var found = read_routes()
  for routine, done in @finished {
    if @unkept.has(routine) { found[routine] = done }
  }

  @finished = found
}
