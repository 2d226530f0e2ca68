// Opens the strip of a routine's latest route. With no route, there's no button.
import ../rules/routines { Routine }
import ../state/routes
import ../state/show

pub view StripButton(routine: Routine, children: view(), ...button) {
  live latest = routes.latest(routine)

  done = @latest.done else return

  <button aria-label="{routine.name()}'s strip" on.click={show.recall(done)} ...>children()</button>
}
