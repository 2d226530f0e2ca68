// The toy theater, which is one SVG.
import vectors { vec2 }
import ../rules/rink { Vector }
import ../state/controls
import ../state/hints
import ../state/show
import ./cast
import ./front
import ./hint { HintArrow }
import ./picture
import ./scenery

// The theater's front reaches this far beyond the picture.
const side = 50.0
const top = 70.0
const bottom = 65.0
const full_width: F64 = picture.width + 2.0 * side

fn on_ice(event: PointerEvent) -> Vector {
  drawn = vec2(event.x, event.y) * (full_width / event.width) - vec2(side, top)
  cast.spot_meant_by(drawn, show.panes, show.errand)
}

pub view Theater() {
  <div class="grained">
    <svg
      id="theater"
      viewBox="{-side} {-top} {full_width} {top + picture.height + bottom}"
      role="img"
      aria-label="A paper skater {show.scene.whereabouts}"
      on.pointerdown={if event.button == 0 { controls.press_pointer(event.id, on_ice(event)) }}
      on.pointermove={controls.move_pointer(event.id, on_ice(event))}
      on.pointerup={controls.release_pointer(
        event.id,
        on_ice(event),
        show.script.stage,
        show.place,
      )}
      on.pointercancel={controls.forget_pointer(event.id)}
    >
      <scenery.Sheets/>
      if hints.turn is some(turn) { <HintArrow turn={turn}/> }
      if controls.target is some(target) {
        <ellipse class="target" transform={picture.standing_at(target)} rx="13" ry="8"/>
      }
      <cast.Cast/>
      <scenery.Canopy/>
      <front.Front/>
    </svg>
  </div>
}
