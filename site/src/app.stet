// Around the Paper Tree: a skating game in a toy theater.
import ./state/controls
import ./views/theater { Theater }

view Page() {
  <main class="house" on.keydown={controls.press_key(event)} on.keyup={controls.release_key(event)}>
    <Theater/>
  </main>
}
