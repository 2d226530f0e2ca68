// The small things that the browser keeps: the player's two choices, and each act's most roses.
// They can only be changed from here, where a save that fails always brings a notice.
import json { Json }
import storage
import ../rules/acts { Act }
import ../rules/roses { RoseCount }
import ./notices
import ./shelf

data Scrapbook { roses: Map<Text, RoseCount> = Map() }
Scrapbook is Json

// Stet's own notice would stay at the foot of the window, over whatever buttons are there. A helper
// could turn it off for all three, but `stet check` would then no longer see a key being changed.
live hints_slot = storage.slot<Bool?>("hints", none, shows_notice: false)
live music_slot = storage.slot("music", true, shows_notice: false)
live roses_slot = storage.slot("scrapbook", Scrapbook {}, shows_notice: false)

// This is none until the player turns hints on or off.
pub live wants_hints = @hints_slot.value
pub live wants_music = @music_slot.value

pub fn best(act: Act) -> RoseCount { @roses_slot.value.roses.get(act.name) else 0 }

pub fn choose_hints(is_on: Bool) { choose(@hints_slot, some(is_on)) }

pub fn choose_music(is_on: Bool) { choose(@music_slot, is_on) }

fn choose<T: Json + Copy + Owned>(slot: storage.slot<T>, choice: T) {
  slot.set(choice)
  warn_if_failed(slot)
}

pub fn add_roses(played: Act, won: RoseCount) {
  _ = shelf.make_room(() => save_roses(played, won))
  warn_if_failed(@roses_slot)
}

// Every act gets an entry, so later roses need no more room. Returns whether they were saved.
fn save_roses(played: Act, won: RoseCount) -> Bool {
  @roses_slot.change(it => {
    for act in Act.all {
      it.roses[act.name] = max(if act == played { won } else { 0 }, it.roses.get(act.name) else 0)
    }
  })

  not @roses_slot.has_failed
}

fn warn_if_failed<T: Json + Copy + Owned>(slot: storage.slot<T>) {
  if slot.has_failed { notices.raise(:unsaved_slot) }
}
