// The latest finished route of each act and encore. That's the one that's saved, unless there was
// no room to save a later one.
import storage
import ../rules/acts { Act }
import ../rules/encores { Encore }
import ../rules/keepsake
import ../rules/performance { Performance }
import ../rules/routines { Routine }
import ../rules/strip { Panel }
import ./shelf

// Each act's has a key of its own, so that one that's spoiled or too large costs nothing else.
const act_prefix = "route/"

// Those that there was no room to save, which only last for this visit.
var unkept = Map<Routine, Performance>()

var saved_acts = read_acts()

// Reading a route back is slow, so an encore's stays as text until a view asks for it.
var saved_encores = Map<Encore, Text>()

live acts_in_other_tabs = storage.watch(act_prefix, on.outside_change: @saved_acts = read_acts())
live encores_in_other_tabs = storage.watch(shelf.prefix, on.outside_change: read_encores())

pub helper latest(routine: Routine) {
  // This is a step of its own, so that a change to another encore doesn't read this one back again.
  live text = if routine is :encore(encore) { @saved_encores.get(encore) } else { none }

  live saved = match routine {
    :act(_) => @saved_acts.get(routine)
    :encore(_) => keepsake.from_text(routine, try @text)
  }

  pub live done = @unkept.get(routine) else @saved
}

pub fn is_unkept(routine: Routine) -> Bool { @unkept.has(routine) }

// A performance's strip shows that very one, even if another tab has finished it again since.
pub fn strip_of(done: Performance) -> List<Panel> {
  var finished = copy @saved_acts
  for routine, later in @unkept { finished[routine] = later }
  finished[done.routine] = done
  strip.ending(done.routine, finished)
}

pub fn keep(done: Performance) {
  text = keepsake.to_text(done)
  is_saved = match done.routine {
    :act(act) => shelf.make_room(() => Storage.set(:local, act_prefix + act.name, text))
    :encore(encore) => shelf.put(encore, text)
  }

  if is_saved {
    _ = @unkept.swap_remove(done.routine)
    if done.routine is :act(_) { @saved_acts[done.routine] = done }
  } else {
    @unkept[done.routine] = done
  }
}

// Any save may push a route off the shelf, so call this just before showing encores' routes.
pub fn read_encores() { @saved_encores = shelf.read() }

fn read_acts() -> Map<Routine, Performance> {
  var found = Map<Routine, Performance>()
  for act in Act.all {
    text = Storage.get(:local, act_prefix + act.name) else continue
    found[:act(act)] = keepsake.from_text(:act(act), text) else continue
  }

  found
}
