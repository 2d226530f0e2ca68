// What the player is asking for. She follows the keys while any are held, and otherwise the newest
// pointer that's still down. If a pointer was the last thing let go, she skates on to its spot.
import vectors { vec2 }
import ../rules/click { Click }
import ../rules/rink { Vector }
import ../rules/skater { Skater }
import ../rules/stage { Place, Stage }

type Direction = left | right | up | down
data Pointer { id: Int, spot: Vector }

// Keys are known by their place on the keyboard, which Shift and the layout don't change.
var held_keys: List<Text> = []

// These are in the order that they were pressed.
var held_pointers: List<Pointer> = []
var clicked: Click? = none

pub live target = if @held_pointers.last() is some(newest) {
  some(newest.spot)
} else {
  @clicked?.goal.point.units()
}

table direction_of(code: Str) -> Direction? {
  "ArrowLeft" or "KeyA"  => :left
  "ArrowRight" or "KeyD" => :right
  "ArrowUp" or "KeyW"    => :up
  "ArrowDown" or "KeyS"  => :down
  else                   => none
}

// Returns whether the key is one that steers.
pub fn press_key(event: KeyEvent) -> Bool {
  // A Mac doesn't report the keys that are let go while Command is down.
  if event.meta { @held_keys = [] }
  if direction_of(event.code) is none or event.ctrl or event.meta or event.alt { return false }
  event.prevent_default()

  // A key that has been dropped goes on repeating until it's let go.
  if event.repeat { return true }
  if not @held_keys.has(event.code) { @held_keys.push(event.code) }
  @clicked = none
  true
}

pub fn release_key(event: KeyEvent) { @held_keys.retain(code => code != event.code) }

pub fn press_pointer(id: Int, spot: Vector) {
  // A mouse's last release may have gone to a context menu.
  forget_pointer(id)
  @held_pointers.push(Pointer { id, spot })
  @clicked = none
}

pub fn move_pointer(id: Int, spot: Vector) {
  at = @held_pointers.find_where(pointer => pointer.id == id) else return
  @held_pointers[at].spot = spot
}

// A click goes by what's drawn as it's let go. That can differ from what was pressed, since she may
// have moved enough to hide a prop, or to uncover one.
pub fn release_pointer(id: Int, spot: Vector, stage: Stage, from: Place) {
  if @held_keys.is_empty() and @held_pointers is [only] and only.id == id {
    pressed = Click(stage, from, rink.point(only.spot.x, only.spot.y))
    drawn = Click(stage, from, rink.point(spot.x, spot.y))
    @clicked = if pressed.goal.winding == drawn.goal.winding { pressed } else { drawn }
  }

  forget_pointer(id)
}

pub fn forget_pointer(id: Int) { @held_pointers.retain(pointer => pointer.id != id) }

// A click that's under way is left to go on.
pub fn release_held() {
  @held_keys = []
  @held_pointers = []
}

pub fn release_all() {
  release_held()
  @clicked = none
}

pub fn steer(stage: Stage, skater: Skater) -> Vector {
  if edit @clicked is some(click) and click.steer(stage, skater) is some(steering) {
    return steering
  }

  @clicked = none
  if @held_keys.is_empty() and @target is some(goal) { return skater.steering_toward(goal) }
  along(@held_keys)
}

fn along(keys: [Text]) -> Vector {
  // This is what `keys_move_her` requires.
  claim result.x.abs() <= 1.0 and result.y.abs() <= 1.0

  held = keys.filter_map(code => direction_of(code))
  vec2(
    F64(Int(held.has(:right)) - Int(held.has(:left))),
    F64(Int(held.has(:down)) - Int(held.has(:up))),
  )
}

// A key that's let go in another window is never reported.
task release_on_blur {
  loop {
    await Window.wait_for(["blur"])
    release_all()
  }
}
