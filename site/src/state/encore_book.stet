// What the browser keeps of every encore between visits: its most roses and its ink.
import storage
import ../rules/encores { Encore }
import ../rules/ink { Arrow }
import ../rules/roses { RoseCount }
import ./notices
import ./shelf

// An encore's roses and its ink each have a key, so that one that's spoiled costs nothing else.
const prefix = "encore/"

// Nothing is ever taken out of an entry, so those of two tabs can be joined in either order.
data Entry { roses: RoseCount = 0, inked: Set<Arrow> = Set() }

// These have what's saved, and whatever there was no room to save on this visit.
var entries = with_saved(Map())

live other_tabs = storage.watch(prefix, on.outside_change: @entries = with_saved(@entries))

pub live lowest_unfinished = encores.all().first_where(encore => best(encore) == 0)

// Those with any ink or roses.
pub fn begun() -> List<Encore> {
  @entries.keys().filter(encore => best(encore) > 0 or has_ink(encore))
}

fn has_ink(encore: Encore) -> Bool {
  not ink.shown(encores.setting(encore).script.stage, inked(encore)).is_empty()
}

pub fn best(encore: Encore) -> RoseCount { @entries.get(encore)?.roses else 0 }

// Saved ink may have been tampered with, so pass this through `ink.shown`.
pub fn inked(encore: Encore) -> Set<Arrow> { @entries.get(encore)?.inked else Set() }

pub fn add_ink(encore: Encore, arrows: Set<Arrow>) { add(encore, Entry { inked: arrows }) }

pub fn add_roses(encore: Encore, won: RoseCount) { add(encore, Entry { roses: won }) }

fn add(encore: Encore, news: Entry) {
  saved = read(encore)
  entry = saved.joined(@entries.get(encore) else Entry {}).joined(news)
  @entries[encore] = entry
  if entry.roses != saved.roses { save(roses_key(encore), "{entry.roses}") }
  if entry.inked != saved.inked { save(ink_key(encore), ink.to_text(entry.inked)) }
}

fn save(key: Str, text: Str) {
  if not shelf.make_room(() => Storage.set(:local, key, text)) { notices.raise(:unsaved_encore) }
}

fn Entry.joined(self, other: Entry) -> Entry {
  Entry { roses: max(@roses, other.roses), inked: @inked.union(other.inked) }
}

fn with_saved(take known: Map<Encore, Entry>) -> Map<Encore, Entry> {
  for encore in encores.all() {
    entry = read(encore).joined(known.get(encore) else Entry {})
    if entry != Entry {} { known[encore] = entry }
  }

  known
}

fn read(encore: Encore) -> Entry {
  Entry { roses: read_roses(encore) else 0, inked: read_ink(encore) else Set() }
}

fn read_roses(encore: Encore) -> RoseCount? {
  RoseCount.of(try (try Storage.get(:local, roses_key(encore))).to_int())
}

fn read_ink(encore: Encore) -> Set<Arrow>? {
  ink.from_text(try Storage.get(:local, ink_key(encore)))
}

fn roses_key(encore: Encore) -> Text { "{prefix}{encore}/roses" }

fn ink_key(encore: Encore) -> Text { "{prefix}{encore}/ink" }
