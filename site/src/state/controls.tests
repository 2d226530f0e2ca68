import test_tabs { BrowserTab, css, wait }
import ../audience {
  click_through, drawn_y, expect_stands_still, hold, is_near, open_theater, placard, position,
  press_ice, scene_on_placard, skate, theater, turns_in,
}
import ../rules/acts { Act }
import ../rules/scenes { Scene }

with test_tabs

test "the arrow keys and WASD steer her, and she coasts to a stop" {
  (left, down) = each(("left", "down"), ("a", "s"))
  tab = open_theater()
  wait(200ms)
  hold(tab, left, 300ms)
  wait(3s)
  expect is_near(tab, 201, 280, within: 6.0)
  hold(tab, down, 300ms)
  wait(3s)
  expect is_near(tab, 201, 379, within: 8.0)
}

test "a key is let go even if Shift was pressed meanwhile" {
  tab = open_theater()
  tab.key_down("s")
  tab.key_down("shift")
  tab.key_up("s")
  wait(3s)
  expect position(tab).1 < 330.0
}

test "she follows a drag, and not a pointer that only hovers" {
  tab = open_theater()
  press_ice(tab, 300, 400)
  tab.point_at(theater, 600, drawn_y(450))
  wait(4s)
  tab.pointer_up()
  tab.point_at(theater, 100, drawn_y(100))
  wait(2s)
  expect is_near(tab, 600, 450)
}

test "a click sends her there, and a key takes over from it" {
  tab = open_theater()
  press_ice(tab, 400, 450)
  tab.pointer_up()
  wait(3s)
  expect is_near(tab, 400, 450, within: 25.0)
  press_ice(tab, 900, 500)
  tab.pointer_up()
  tab.press("left")
  wait(3s)
  expect position(tab).0 < 450.0
}

test "a click sends her there on glassy ice too, from right across the stage" {
  set_time_limit(120s)
  tab = open_theater()
  skate(tab, [(580, 350), (580, 170), (380, 170), (60, 340)])
  expect placard(tab) == "Winter · glassy ice"
  press_ice(tab, 760, 340)
  tab.pointer_up()
  wait(8s)
  expect is_near(tab, 760, 340, within: 25.0) and tab.count(css(".target")) == 0
}

fn expect_clicks_lead(act: Act, clicks: [(F64, F64)], scene: Scene, turns: [Str]) {
  tab = open_theater()
  tab.click("Act {act.numeral}")
  click_through(tab, clicks)
  (x, y) = clicks[clicks.size - 1]
  expect is_near(tab, x, y, within: 25.0)
  expect scene_on_placard(tab) == scene.title
  expect turns_in(tab, "#winding") == turns.map(turn => Text(turn))
}

test "a click past the willow and the birch ends in the Clouds that were drawn there" {
  set_time_limit(120s)
  expect_clicks_lead(:voyage, [(100, 280), (800, 240)], :clouds, ["Birch clockwise"])
}

test "a click past the oak and the birch ends in the Winter that was drawn there" {
  set_time_limit(120s)
  expect_clicks_lead(:crossing, [(100, 360), (850, 180)], :winter, ["Birch clockwise"])
}

test "a click past three trunks ends on the Moon that was drawn there" {
  set_time_limit(120s)
  expect_clicks_lead(:finale, [(60, 180), (850, 260)], :moon, ["Birch clockwise", "Oak clockwise"])
}

test "she gives up on a click that she can't get to" {
  tab = open_theater()
  press_ice(tab, 480, 260)
  tab.pointer_up()
  wait(7s)
  expect tab.count(css(".target")) == 1
  wait(2s)
  expect tab.count(css(".target")) == 0
}

test "fingers that lift outside the stage are let go" {
  tab = open_theater()
  tab.finger_down(theater, 300, drawn_y(400))
  tab.finger_down(theater, 320, drawn_y(420), finger: 2)
  for finger in [2, 1] {
    tab.finger_move(css("#tally"), 5, 5, finger: finger)
    tab.finger_up(finger: finger)
  }

  expect tab.count(css(".target")) == 1
  tab.press("left")
  expect tab.count(css(".target")) == 0
}

test "a touch that's interrupted stops steering her" {
  tab = open_theater()
  tab.finger_down(theater, 900, drawn_y(500))
  tab.cancel_touch()
  wait(3s)
  expect position(tab).0 < 350.0
}

test "the newest finger steers, even after an older one lifts" {
  tab = open_theater()
  tab.finger_down(theater, 100, drawn_y(300))
  tab.finger_down(theater, 300, drawn_y(450), finger: 2)
  tab.finger_up()
  tab.finger_move(theater, 500, drawn_y(450), finger: 2)
  wait(4s)
  expect is_near(tab, 500, 450)
}

test "she goes as far on a fast screen as on a slow one" {
  set_time_limit(120s)
  tab = open_theater()
  tab.set_frame_rate(each(30, 144))
  wait(200ms)
  hold(tab, "left", 300ms)
  wait(1500ms)
  expect is_near(tab, 201, 280, within: 6.0)
}

test "a held key goes on steering her after a click" {
  tab = open_theater()
  tab.key_down("down")
  press_ice(tab, 300, 100)
  tab.pointer_up()
  wait(1s)
  expect position(tab).1 > 450.0
}

test "a drag goes on leading her after a second finger has brushed the stage" {
  tab = open_theater()
  tab.finger_down(theater, 300, drawn_y(400))
  tab.finger_down(theater, 320, drawn_y(420), finger: 2)
  tab.finger_up(finger: 2)
  tab.finger_move(theater, 600, drawn_y(450))
  wait(4s)
  expect is_near(tab, 600, 450)
}

test "a drag goes on leading her after a key has been tapped" {
  tab = open_theater()
  press_ice(tab, 300, 400)
  tab.press("left")
  tab.point_at(theater, 600, drawn_y(450))
  wait(4s)
  expect is_near(tab, 600, 450)
}

test "two keys for one direction count as one" {
  tab = open_theater()
  for key in ["left", "a", "down"] { tab.key_down(key) }
  wait(600ms)
  (x, y) = position(tab)
  expect x < 250.0 and (300.0 - x).is_near(y - 280.0, 1.0)
}

type Input = key | mouse | finger

// The one that's kept leads her down the stage, and the other leads her up it.
fn Input.press(self, tab: BrowserTab, is_kept: Bool) {
  y = if is_kept { 500.0 } else { 100.0 }
  match self {
    :key => tab.key_down(if is_kept { "down" } else { "up" })
    :mouse => press_ice(tab, 300, y)
    :finger => tab.finger_down(theater, 300, drawn_y(y), finger: if is_kept { 1 } else { 2 })
  }
}

fn Input.let_go_of_other(self, tab: BrowserTab) {
  match self {
    :key => tab.key_up("up")
    :mouse => tab.pointer_up()
    :finger => tab.finger_up(finger: 2)
  }
}

test "whichever input is still held steers her, whatever other has come and gone" {
  set_time_limit(300s)
  (kept, other, is_kept_first) = (each(Input.all), each(Input.all), each(true, false))

  // There's only one mouse.
  if kept == :mouse and other == :mouse { return }
  tab = open_theater()
  if is_kept_first { kept.press(tab, true) }
  other.press(tab, false)
  if not is_kept_first { kept.press(tab, true) }
  other.let_go_of_other(tab)
  wait(1s)
  expect position(tab).1 > 450.0
}

test "a key with Ctrl, Alt or Command doesn't steer, and nor does the right button" {
  tab = open_theater()
  for modifier in ["control", "alt", "meta"] {
    tab.key_down(modifier)
    hold(tab, "s", 500ms)
    tab.key_up(modifier)
  }

  tab.point_at(theater, 700, drawn_y(480))
  tab.right_click(theater)
  expect_stands_still(tab)
  expect is_near(tab, 300, 280, within: 0.1)
}
