// Which dialogs are open, which of them show, and what they stop meanwhile.
import widgets/dialog
import ../rules/performance { Performance }
import ../rules/routines { Routine }
import ./controls
import ./routes

// A strip is one that the player has asked for, and the curtain call has that of the run just
// ended.
pub type Dialog = curtain_call | encore_list | strip(Performance) | question

// They're in the order that they were opened, so each lies over those before it.
var open: List<Dialog> = []

// The curtain call comes by itself, so it holds back until the player has closed the others.
pub live shown = if @open.size > 1 { @open.filter(it => it is not :curtain_call) } else { @open }

// She waits while any is open.
pub live is_any_open = not @open.is_empty()

// A dialog keeps its keys to itself, but not if the focus has been lost. The list has a box to type
// in, so the page mustn't act on them even then.
pub live takes_every_key = @open.any(it => it is :encore_list)

pub fn open_curtain_call() { put_on_top(:curtain_call) }

pub fn open_encore_list() {
  controls.release_held()
  routes.read_encores()
  put_on_top(:encore_list)
}

pub fn open_strip(done: Performance) {
  controls.release_held()
  put_on_top(:strip(done))
}

// Returns whether the player agrees.
pub fn ask_to_put_props_back(chosen: Routine) -> Bool {
  controls.release_all()
  put_on_top(:question)
  agrees = await dialog.confirm(
    "Put the props back?",
    detail: "{chosen.name()} will start from its beginning.",
    accept: "Put them back",
    decline: "Keep skating",
  )
  close(:question)
  agrees
}

fn put_on_top(opened: Dialog) {
  close(opened)
  @open.push(opened)
}

pub fn close(closed: Dialog) { @open.retain(it => it != closed) }

pub fn close_all() { @open = [] }
