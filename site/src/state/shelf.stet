// The saved routes of the latest encores, which give way when anything else needs their room.
import ../rules/encores { Encore }

const most_routes = 10

// A route's key says when it was finished, so that one that's spoiled can't upset the others'
// order.
pub const prefix = "encore-route/"

// Each route that's saved gets a higher serial number than any that's there.
data Label { serial: Int, encore: Encore }

fn Label.key_name(self) -> Text { "{prefix}{@serial}/{@encore}" }

fn read_label(key_name: Str) -> Label? {
  (serial, some(encore)) = (try key_name.strip_prefix(prefix)).cut('/') else return none
  Label { serial: try u32.of(try serial.to_int()), encore: try Encore.of(try encore.to_int()) }
}

// They're oldest first.
fn labels() -> List<Label> {
  Storage.keys(:local).filter_map(it => read_label(it)).sorted_by(it => it.serial)
}

// The text of each encore's latest route.
pub fn read() -> Map<Encore, Text> {
  var found = Map<Encore, Text>()
  for label in labels() {
    found[label.encore] = Storage.get(:local, label.key_name()) else continue
  }

  found
}

// Returns false if there's no room for it, and then nothing has changed.
pub fn put(encore: Encore, route: Str) -> Bool {
  earlier = labels()
  replaced = earlier.filter(it => it.encore == encore)
  others = earlier.filter(it => it.encore != encore)
  label = Label { serial: (earlier.last()?.serial else 0) + 1, encore }
  if not give_way(replaced + others, () => Storage.set(:local, label.key_name(), route)) {
    return false
  }

  for dropped in replaced + others[..max(others.size + 1 - most_routes, 0)] { remove(dropped) }

  true
}

// Tries to save something until it fits, and returns whether it did.
pub fn make_room(save: fn() -> Bool) -> Bool { give_way(labels(), save) }

// If it doesn't fit even without all of these routes, they're put back.
fn give_way(routes: [Label], save: fn() -> Bool) -> Bool {
  if save() { return true }

  var removed = List<(Label, Text?)>()
  for label in routes {
    removed.push((label, Storage.get(:local, label.key_name())))
    remove(label)
    if save() { return true }
  }

  for (label, route) in reverse removed { _ = Storage.set(:local, label.key_name(), route) }

  false
}

fn remove(label: Label) { _ = Storage.set(:local, label.key_name(), none) }
