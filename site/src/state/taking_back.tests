// Taking back a scene change, on the page.
import test_tabs { BrowserTab, css, wait }
import ../audience {
  arrows_found, arrows_on_map, attribute, expect_stands_still, hold, is_near, numbers_in,
  open_theater, position, press_ice, progress, read_strip, skate, turns_in,
}
import ../paths { circle, into_summer, into_volcano, to_the_sun_hat }
import ../walkthrough { play_first_act_to_ending }

with test_tabs

// The x of each point of the tracks on one scene's ice.
fn tracks_across(tab: BrowserTab, scene: Str) -> List<F64> {
  numbers_in(attribute(tab, "[data-scene={scene}] .tracks", "d")).chunks(2).map(at => at[0])
}

test "B puts her on her track before the turn, and what she took back goes from the ice" {
  tab = open_theater()
  expect tab.is_disabled("Take back")
  entrance = position(tab)
  tab.press("b")
  expect position(tab) == entrance and progress(tab) == ("Spring", 0.0)

  // Nor does it drop a click.
  press_ice(tab, 380, 170)
  tab.pointer_up()
  tab.press("b")
  wait(4s)
  expect is_near(tab, 380, 170, within: 25.0)

  skate(tab, into_summer)
  expect not tab.is_disabled("Take back") and tracks_across(tab, "summer").size > 10
  tab.press("b")
  expect progress(tab) == ("Spring", 0.0) and is_near(tab, 480 - 70, 170, within: 10.0)
  expect_stands_still(tab)
  expect tab.texts(css("#tally")) == ["0 scene changes, par 6 · 0 bumps"]
  expect turns_in(tab, "#winding") == [] and tab.is_disabled("Take back")
  expect tracks_across(tab, "summer") == []
  expect tracks_across(tab, "spring").max() is some(x) and 0.0 <= position(tab).0 - x <= 8.0
}

test "holding B is one press, and each press takes back one more" {
  set_time_limit(120s)
  tab = open_theater()
  skate(tab, circle + circle + circle)
  expect progress(tab) == ("Winter", 3.0)
  tab.key_down("b")
  for _ in 0..20 {
    wait(100ms)
    tab.key_repeat("b")
  }

  tab.key_up("b")
  expect progress(tab) == ("Autumn", 2.0)
  tab.click("Take back")
  expect progress(tab) == ("Summer", 1.0)
  tab.click("Take back")
  expect progress(tab) == ("Spring", 0.0)
}

test "after a short stay, she's put where it began" {
  tab = open_theater()
  skate(tab, [(380, 170), (460, 170), (500, 170), (380, 170)])
  expect progress(tab) == ("Spring", 2.0)
  tab.press("b")
  expect_stands_still(tab)
  expect progress(tab) == ("Summer", 1.0) and is_near(tab, 480, 170)
  expect turns_in(tab, "#winding") == ["Oak clockwise"]
  tab.press("b")
  expect progress(tab) == ("Spring", 0.0)
}

test "a turn round a bare tree goes with the scene change before it" {
  tab = open_theater()
  tab.click("Act II")
  skate(tab, [(180, 350), (180, 170), (780, 140)])
  expect progress(tab) == ("Reef", 1.0) and turns_in(tab, "#winding").size == 2
  tab.press("b")
  expect progress(tab) == ("Harbor", 0.0) and turns_in(tab, "#winding") == []
}

test "her props and her bumps stay, and a click under way is dropped" {
  set_time_limit(120s)
  tab = open_theater()
  skate(tab, to_the_sun_hat + [(580, 350), (380, 350)] + into_summer + [(810, 150)])
  expect tab.texts(css("#tally")) == ["2 scene changes, par 6 · 1 bump"]
  press_ice(tab, 560, 500)
  tab.pointer_up()
  wait(500ms)
  expect tab.count(css(".target")) == 1
  tab.press("b")
  expect progress(tab).0 == "Summer" and tab.texts(css("#props .fetched")) == ["Summer"]
  expect tab.texts(css("#tally")) == ["1 scene change, par 6 · 1 bump"]
  expect_stands_still(tab)

  // The change before that one came before the sun hat.
  before = position(tab)
  tab.press("b")
  expect tab.is_disabled("Take back") and position(tab) == before
  expect progress(tab) == ("Summer", 1.0) and tab.texts(css("#props .fetched")) == ["Summer"]
}

test "a run that takes back a wrong turn wins three roses, and is kept without it" {
  set_time_limit(180s)
  tab = open_theater()
  skate(tab, circle.reversed())
  expect progress(tab) == ("Winter", 1.0)
  tab.press("b")
  skate(tab, [(580, 350), (380, 350)])
  play_first_act_to_ending(tab)
  expect tab.texts(css("#roses .won")) == ["All 4 props", "6 scene changes, par 6", "No bumps"]
  captions = tab.texts(css("#strip .caption"))
  expect tab.count(css("#strip .title")) == 1 and captions.size == 7
  expect captions[..2] == ["Spring", "Summer, for the sun hat"]
  expect turns_in(tab, "#strip li:nth-child(2) .turns") == ["Oak clockwise"]
  ending = read_strip(tab)
  expect ending.tracks.size == 7

  tab.click("Fold it up")
  before = position(tab)
  tab.press("b")
  expect tab.is_disabled("Take back") and position(tab) == before
  expect progress(tab) == ("Spring", 6.0)

  tab.reload()
  tab.click("Act I's strip")
  wait(5s)
  expect read_strip(tab) == ending
}

test "ink stays, and a b in the list of encores is only a letter" {
  set_time_limit(120s)
  tab = open_theater("/#encore-37")
  skate(tab, into_volcano)
  tab.click("Encores")
  tab.press_in("Encore number", "b")
  tab.click("Close")
  expect progress(tab) == ("Volcano", 1.0)
  tab.press("b")
  for _ in 0..2 {
    expect progress(tab) == ("Autumn", 0.0) and arrows_on_map(tab) == ["Willow: Autumn to Volcano"]
    expect arrows_found(tab) == "1 of 15 arrows found"
    tab.reload()
  }
}

test "the keys still steer once a press has disabled the button that has the focus" {
  tab = open_theater()
  skate(tab, into_summer)
  tab.focus("Take back")
  if each(true, false) { tab.click("Take back") } else { tab.press("enter") }
  wait(1s)
  expect tab.is_disabled("Take back")
  hold(tab, "down", 1s)
  expect position(tab).1 > 250.0
}
