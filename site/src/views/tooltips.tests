// A tooltip never gets between the mouse and a button.
import test_tabs { BrowserTab, css, role, wait }
import ../audience { is_near, open_theater, scene_on_placard, skate }
import ../paths { into_summer, into_volcano }
import ../rules/acts { Act }
import ../walkthrough { keep_par_run, play_first_act_to_ending }

with test_tabs

// Those of these buttons that a tooltip lies over.
fn under_tooltip(tab: BrowserTab, buttons: [Text]) -> List<Text> {
  if not tab.is_visible(role(:tooltip)) { return [] }
  tooltip = tab.bounding_box(css(".floating-panel"))
  buttons.filter(button => tab.bounding_box(button).overlaps(tooltip))
}

// Scrolls to a button, and leaves the mouse in the margin beside it. A tooltip comes as the mouse
// arrives, and goes at a scroll.
fn approach(tab: BrowserTab, button: Str) {
  tab.hover(button)
  top = tab.bounding_box(button).y - tab.bounding_box(css("aside")).y
  tab.point_at(css("aside"), 5, top + 12.0)
}

fn rest_on(tab: BrowserTab, button: Str) {
  tab.hover(button)
  wait(1s)
  expect tab.has_text(role(:tooltip), tab.attribute(button, "data-tip") else panic("it has no tip"))
}

fn click_once(tab: BrowserTab, button: Str) {
  tab.hover(button)
  expect under_tooltip(tab, [button]) == []
  tab.pointer_down()
  tab.pointer_up()
}

fn rest_then_click(tab: BrowserTab, first: Str, second: Str) {
  rest_on(tab, first)
  click_once(tab, second)
}

test "the first click takes back or starts over, after resting on the button above" {
  set_time_limit(120s)
  tab = open_theater()
  skate(tab, into_summer)
  rest_then_click(tab, "Hints", "Take back")
  expect scene_on_placard(tab) == "Spring"
  expect tab.texts(css("#tally")) == ["0 scene changes, par 6 · 0 bumps"]
  expect tab.attribute("Hints", "aria-pressed") == "true"

  skate(tab, into_summer)
  rest_then_click(tab, "Music", "Start over")
  expect is_near(tab, 300, 280) and scene_on_placard(tab) == "Spring"
}

test "the first click turns the hints on, or opens a strip or the list of encores" {
  set_time_limit(120s)
  tab = open_theater("/#encore-37")
  keep_par_run(tab, :year)
  keep_par_run(tab, :voyage)
  skate(tab, into_volcano)
  rest_then_click(tab, "Take back", "Hints")
  expect tab.attribute("Hints", "aria-pressed") == "true"
  expect scene_on_placard(tab) == "Volcano"

  rest_then_click(tab, "Act II", "Act II's strip")
  expect tab.is_visible(role(:dialog, "Act II's strip"))
  tab.click("Fold it up")
  rest_then_click(tab, "Act II's strip", "Encores")
  expect tab.is_visible(role(:dialog, "Encores"))
}

test "every button has a tooltip, and none hides the button that the mouse is on" {
  set_time_limit(400s)
  (width, height) = each((1280, 800), (390, 844), (667, 375))
  tab = open_theater()
  tab.resize(width, height)
  for act in Act.all { keep_par_run(tab, act) }
  buttons = Act.all.flat_map(act => ["Act {act.numeral}", "Act {act.numeral}'s strip"])
    + ["Encores", "Hints", "Music", "Take back", "Start over"]
  expect tab.count(css("button")) == buttons.size
  skate(tab, into_summer)
  tab.press("tab")

  for first in buttons {
    approach(tab, first)
    rest_on(tab, first)
    for second in under_tooltip(tab, buttons) {
      rest_on(tab, first)
      tab.hover(second)
      expect under_tooltip(tab, [second]) == []

      // The focus brings a tooltip too.
      for focused in [second, first] { tab.focus(focused) }
      wait(1s)
      expect under_tooltip(tab, [second]) == []
    }
  }
}

test "the keyboard's focus brings a tooltip, which lets a click through" {
  tab = open_theater()
  keep_par_run(tab, :year)
  tab.focus("Act I")
  tab.press("tab")
  wait(1s)
  expect tab.texts(role(:tooltip)) == ["Unfold her latest route through The Turning Year"]
  expect under_tooltip(tab, ["Encores"]) == ["Encores"]
  click_once(tab, "Encores")
  expect tab.is_visible(role(:dialog, "Encores"))
}

fn tooltip_of(tab: BrowserTab, button: Str) -> List<Text> {
  approach(tab, button)
  rest_on(tab, button)
  tab.texts(role(:tooltip))
}

test "an act's tooltip counts its roses, and that of starting over says what it begins again" {
  set_time_limit(180s)
  tab = open_theater()
  expect tooltip_of(tab, "Act I") == ["The Turning Year · 0 of 3 roses"]
  expect tooltip_of(tab, "Start over") == ["Begin this act again R"]
  play_first_act_to_ending(tab)
  tab.click("Fold it up")
  expect tooltip_of(tab, "Act I") == ["The Turning Year · 3 of 3 roses"]
  tab.visit("/#encore-37")
  expect tooltip_of(tab, "Start over") == ["Begin this encore again R"]
}
