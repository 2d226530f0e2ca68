// Everything that the page tells the player in a toast.
import widgets/toasts
import ../rules/address

// When a notice that has been shown may come again.
type Again = at_once | after_its_time | next_visit

const not_saved = "Your changes couldn't be saved on this device."
const only_for_now = "There's no room to save new ink or roses, so they only last for this visit."

pub table Notice | words: Str             | kind: toasts.Kind | time: Duration | again: Again {
  unsaved_slot   | not_saved              | :error            | 15s            | :after_its_time
  unsaved_encore | only_for_now           | :info             | 5s             | :next_visit
  no_such_encore | address.no_such_encore | :info             | 15s            | :at_once
}

var held_back = Set<Notice>()

pub action raise(notice: Notice) {
  overlap if running

  if @held_back.has(notice) { return }
  toasts.show(notice.words, kind: notice.kind, duration: notice.time)
  if notice.again != :at_once { @held_back.add(notice) }
  if notice.again == :after_its_time {
    await sleep(notice.time)
    _ = @held_back.swap_remove(notice)
  }
}
