// Around the Paper Tree: a skating game in a toy theater.
import widgets/dialog
import ./state/controls
import ./views/playbill { Playbill }
import ./views/theater { Theater }

view Page() {
  <main
    class="house light"
    on.keydown={controls.press_key(event)}
    on.keyup={controls.release_key(event)}
  >
    <h1 class="sr-only">"Around the Paper Tree"</h1>
    <div class="auditorium"><Theater/></div>
    <Playbill/>
    <dialog.ConfirmDialog/>
  </main>
}
