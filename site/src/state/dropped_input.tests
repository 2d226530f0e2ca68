// Held keys and fingers are dropped whenever she's put somewhere afresh or has to wait, and when
// the player leaves the window.
import test_tabs { BrowserTab, css, wait }
import ../audience {
  drawn_y, expect_stands_still, hold, is_near, keep_repeating, open_theater, position, press_ice,
  progress, skate, theater,
}
import ../paths { into_summer, to_the_sun_hat }
import ../walkthrough { keep_par_run, play_first_act_to_ending }

with test_tabs

test "taking back drops a held key or finger" {
  tab = open_theater()
  skate(tab, into_summer)
  is_finger = each(false, true)
  if is_finger { tab.finger_down(theater, 600, drawn_y(400)) } else { tab.key_down("down") }
  wait(300ms)
  tab.press("b")
  expect_stands_still(tab)
  if is_finger { tab.finger_up() } else { tab.key_up("down") }
  expect_stands_still(tab)
}

// She's left in Summer, with the key still down.
fn hold_into_summer(tab: BrowserTab, key: Str) {
  skate(tab, [(380, 170)])
  tab.key_down(key)
  wait(500ms)
  keep_repeating(tab, key, 300ms)
  expect progress(tab) == ("Summer", 1.0)
}

test "a key that repeats through taking back doesn't steer until it's pressed anew" {
  set_time_limit(120s)
  key = each("right", "d")
  tab = open_theater()
  hold_into_summer(tab, key)
  tab.click("Take back")
  put = position(tab)
  keep_repeating(tab, key, 2s)
  expect position(tab) == put and 60.0 <= 480.0 - put.0 <= 80.0 and progress(tab).0 == "Spring"
  expect tab.texts(css("#tally")) == ["0 scene changes, par 6 · 0 bumps"]
  tab.key_up(key)
  hold(tab, key, 800ms)
  expect progress(tab) == ("Summer", 1.0)
}

test "a key that repeats through starting over doesn't steer, though another does" {
  set_time_limit(120s)
  tab = open_theater()
  hold_into_summer(tab, "right")
  tab.click("Start over")
  keep_repeating(tab, "right", 2s)
  expect is_near(tab, 300, 280, within: 0.1)
  tab.key_down("up")
  keep_repeating(tab, "right", 600ms)
  expect position(tab).0 == 300.0 and position(tab).1 < 200.0
}

test "a key that was held as a strip or the list of encores opened isn't stuck once it closes" {
  (opener, closer) = each(("Act I's strip", "Fold it up"), ("Encores", "Close"))
  tab = open_theater()
  keep_par_run(tab, :year)
  tab.key_down("down")
  tab.click(opener)
  tab.key_up("down")
  tab.click(closer)
  wait(2s)
  expect position(tab).1 < 330.0
}

// Each way that she's put somewhere afresh, or is left to go on after waiting.
type Restart =
  | take_back
  | take_back_by_key
  | start_over
  | start_over_by_key
  | start_over_when_asked
  | keep_skating
  | another_act
  | encore_from_list
  | encore_by_address
  | close_list
  | skate_again

// This stops just before the last step, so keys can go down in a dialog, where the page can't hear.
fn Restart.prepare(self, tab: BrowserTab) {
  match self {
    :take_back | :take_back_by_key => skate(tab, into_summer)
    :start_over_when_asked | :keep_skating => {
      skate(tab, to_the_sun_hat)
      tab.click("Start over")
    }
    :encore_from_list | :close_list => tab.click("Encores")
    :skate_again => play_first_act_to_ending(tab)
    else => {}
  }
}

fn Restart.finish(self, tab: BrowserTab) {
  match self {
    :take_back => tab.click("Take back")
    :take_back_by_key => tab.press("b")
    :start_over => tab.click("Start over")
    :start_over_by_key => tab.press("r")
    :start_over_when_asked => tab.click("Put them back")
    :keep_skating => tab.click("Keep skating")
    :another_act => tab.click("Act II")
    :encore_from_list => tab.click("Begin Encore 1")
    :encore_by_address => tab.visit("/#encore-37")
    :close_list => tab.click("Close")
    :skate_again => tab.click("Skate it again")
  }
}

const steering_keys: List<Text> = ["left", "right", "up", "down", "a", "d", "w", "s"]

test "however she's restarted, only a new press moves her, and no old key gets in its way" {
  set_time_limit(400s)
  restart = each(Restart.all)
  tab = open_theater()
  restart.prepare(tab)
  for key in steering_keys { tab.key_down(key) }
  restart.finish(tab)
  (x, y) = position(tab)
  for key in steering_keys {
    keep_repeating(tab, key, 200ms)
    expect (key, position(tab)) == (key, (x, y))
  }

  tab.key_up("down")
  tab.key_down("down")
  for key in ["right", "w", "down"] { keep_repeating(tab, key, 100ms) }
  tab.key_up("down")
  expect position(tab).0 == x and position(tab).1 > y + 10.0
}

test "a dropped key that repeats doesn't take over from a new click" {
  tab = open_theater()
  tab.key_down("left")
  tab.click("Start over")
  press_ice(tab, 400, 450)
  tab.pointer_up()
  keep_repeating(tab, "left", 2s)
  expect is_near(tab, 400, 450, within: 25.0)
}

// Hiding the tab takes the focus from the window. It's shown again since it needs frames.
fn leave_window(tab: BrowserTab) {
  tab.hide()
  tab.show()
}

test "leaving the window drops a click, and she coasts to a stop" {
  tab = open_theater()
  press_ice(tab, 800, 500)
  tab.pointer_up()
  wait(250ms)
  expect tab.count(css(".target")) == 1
  leave_window(tab)
  expect tab.count(css(".target")) == 0
  wait(5s)
  expect 300.0 < position(tab).0 < 450.0
  expect_stands_still(tab)
}

test "leaving the window drops a held key, even if it goes on repeating" {
  tab = open_theater()
  wait(200ms)
  tab.key_down("left")
  wait(300ms)
  leave_window(tab)
  if each(true, false) { keep_repeating(tab, "left", 3s) } else { wait(3s) }
  expect is_near(tab, 201, 280, within: 6.0)
}
