// The page's address, which names the encore that's under way.
import router
import ../rules/address
import ../rules/routines { Routine }
import ./notices

// An address that names no encore asks for Act I.
pub fn requested() -> Routine {
  if address.read(router.fragment()) is :encore(encore) { :encore(encore) } else { :act(:year) }
}

// Whether the address names this encore, or names none during an act.
fn is_address_of(routine: Routine) -> Bool {
  request = address.read(router.fragment())
  if routine is :encore(encore) { request == :encore(encore) } else { request == :nothing }
}

pub fn update(under_way: Routine) {
  if under_way is :encore(encore) {
    router.replace("#encore-{encore}")
  } else if not is_address_of(under_way) {
    router.replace(Href.on_this_site(router.url.cut('#').0) else "/")
  }
}

// Runs `on.request` whenever the address stops fitting the routine that's under way.
pub helper watch(under_way: Routine, on.request: Routine) {
  task follow {
    restart on router.fragment()

    // It may only be spelled differently, as #encore-007 is.
    if is_address_of(under_way) { return update(under_way) }
    if address.read(router.fragment()) == :no_such_encore { notices.raise(:no_such_encore) }
    on.request(requested())
  }
}
