// What the player is asking for. She follows the keys while any are held, and otherwise skates to
// where the stage was last pressed.
import vectors { vec2 }
import ../rules/rink { Vector }
import ../rules/skater { Skater }

// Once the pointer is let go, she stops steering when she has arrived, or after this long.
const patience: Duration = 8s

// Keys are known by their place on the keyboard, which Shift and the layout don't change.
var held_keys: List<Text> = []
var held_pointer: Int? = none
pub var target: Vector? = none

table direction_of(code: Str) -> Vector? {
  "ArrowLeft" or "KeyA"  => vec2(-1.0, 0.0)
  "ArrowRight" or "KeyD" => vec2(1.0, 0.0)
  "ArrowUp" or "KeyW"    => vec2(0.0, -1.0)
  "ArrowDown" or "KeyS"  => vec2(0.0, 1.0)
  else                   => none
}

// Returns whether the key is one that steers.
pub fn press_key(event: KeyEvent) -> Bool {
  // A Mac doesn't report the keys that are let go while Command is down.
  if event.meta { @held_keys = [] }
  if direction_of(event.code) is none or event.ctrl or event.meta or event.alt { return false }
  event.prevent_default()
  if not @held_keys.has(event.code) { @held_keys.push(event.code) }
  drop_target()
  true
}

pub fn release_key(event: KeyEvent) { @held_keys.retain(code => code != event.code) }

pub fn press_pointer(id: Int, at: Vector) {
  @held_pointer = id
  @target = at
}

pub fn move_pointer(id: Int, at: Vector) {
  if @held_pointer == id { @target = at }
}

pub fn release_pointer(id: Int) {
  if @held_pointer == id { @held_pointer = none }
}

pub fn drop_target() {
  @held_pointer = none
  @target = none
}

pub fn release_all() {
  @held_keys = []
  drop_target()
}

pub fn steer(skater: Skater) -> Vector {
  goal = @target else return along(@held_keys)
  if @held_pointer is none and skater.has_arrived(goal) { drop_target() }
  skater.steering_toward(goal)
}

fn along(keys: [Text]) -> Vector {
  // This is what `keys_move_her` requires.
  claim result.x.abs() <= 1.0 and result.y.abs() <= 1.0

  var total: Vector = vec2(0.0, 0.0)
  for direction in keys.filter_map(code => direction_of(code)) { total += direction }
  total
}

// A target may be somewhere that she can't get to, such as inside a trunk.
task give_up {
  run while @target is not none and @held_pointer is none
  restart on @target

  await sleep(patience)
  drop_target()
}

// A key that's let go in another window is never reported.
task release_on_blur {
  loop {
    await Window.wait_for(["blur"])
    release_all()
  }
}
