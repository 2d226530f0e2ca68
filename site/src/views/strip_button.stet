// Opens the strip of a routine's latest route. With no route, there's no button.
import ../rules/routines { Routine }
import ../state/dialogs
import ../state/routes

pub view StripButton(routine: Routine, children: view(), ...button) {
  live latest = routes.latest(routine)

  done = @latest.done else return

  <button aria-label="{routine.name()}'s strip" on.click={dialogs.open_strip(done)} ...>
    children()
  </button>
}
