// A tooltip never gets between the mouse and a button.
import test_tabs { BrowserTab, css, role, wait }
import ./audience { is_near, open_theater, skate }
import ./walkthrough { keep_par_run }

with test_tabs

const into_summer: List<(F64, F64)> = [(380, 170), (580, 170)]

fn is_hidden_by_tooltip(tab: BrowserTab, button: Str) -> Bool {
  tooltip = css(".floating-panel")
  tab.is_visible(tooltip) and tab.bounding_box(tooltip).overlaps(tab.bounding_box(button))
}

// Rests on one button until its tooltip shows, and then goes to another and clicks just once.
fn rest_then_click(tab: BrowserTab, first: Str, second: Str) {
  tab.hover(first)
  wait(1s)
  expect tab.has_text(role(:tooltip), tab.attribute(first, "data-tip") else "has none")
  tab.hover(second)
  expect not is_hidden_by_tooltip(tab, second)
  tab.pointer_down()
  tab.pointer_up()
}

test "the first click takes back or starts over, after resting on the button above" {
  set_time_limit(120s)
  tab = open_theater()
  skate(tab, into_summer)
  rest_then_click(tab, "Hints", "Take back")
  expect tab.texts(css("#placard tspan, #tally")) == ["Spring", "0 scene changes, par 6 · 0 bumps"]
  expect tab.attribute("Hints", "aria-pressed") == "true"

  skate(tab, into_summer)
  rest_then_click(tab, "Music", "Start over")
  expect is_near(tab, 300, 280) and tab.texts(css("#placard tspan")) == ["Spring"]
}

test "the first click turns the hints on, or opens a strip or the list of encores" {
  set_time_limit(120s)
  tab = open_theater("/#encore-37")
  keep_par_run(tab, :year)
  keep_par_run(tab, :voyage)
  skate(tab, [(400, 180), (580, 180)])
  rest_then_click(tab, "Take back", "Hints")
  expect tab.attribute("Hints", "aria-pressed") == "true"
  expect tab.texts(css("#placard tspan")) == ["Volcano"]

  rest_then_click(tab, "Act II", "Act II's strip")
  expect tab.is_visible(role(:dialog, "Act II's strip"))
  tab.click("Fold it up")
  rest_then_click(tab, "Act II's strip", "Encores")
  expect tab.is_visible(role(:dialog, "Encores"))
}
