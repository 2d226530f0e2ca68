import test_tabs { BrowserTab, css, role, wait }
import ../audience { attribute, is_near, numbers_in, open_theater, position, skate }

with test_tabs

const circle: List<(F64, F64)> = [(380, 170), (580, 170), (580, 350), (380, 350)]
const to_the_sun_hat: List<(F64, F64)> = [(380, 160), (810, 110)]

// The icon begins with a move and an arc, whose sweep flag says which way it goes.
fn is_icon_clockwise(tab: BrowserTab) -> Bool {
  outline = attribute(tab, "#winding li:first-child path:first-of-type", "d")
  numbers_in(outline.replace("-", " -"))[6] == 1.0
}

test "the placard, her turns and the tally follow her round the oak and back" {
  set_time_limit(120s)
  tab = open_theater()
  expect tab.texts(css("#placard")) == ["Spring · smooth ice"]
  skate(tab, circle + circle)
  expect tab.texts(css("#placard")) == ["Autumn · slick ice"]
  expect tab.count(role(:img, "Oak clockwise")) == 2
  expect is_icon_clockwise(tab)

  skate(tab, (circle + circle + circle).reversed())
  expect tab.texts(css("#placard")) == ["Winter · glassy ice"]
  expect tab.name_of(css("#winding .turn")) == "Oak counterclockwise"
  expect not is_icon_clockwise(tab)
  expect tab.texts(css("#tally")) == ["5 scene changes, par 6 · 0 bumps"]
}

test "a long list of turns shows its end, and counts the rest" {
  set_time_limit(120s)
  tab = open_theater()
  tab.click("Act II")

  // Each lap goes behind the willow and then the birch.
  for _ in 0..5 { skate(tab, [(180, 370), (180, 160), (780, 160), (780, 370)]) }
  expect tab.texts(css("#winding .aside")) == ["3 earlier"]
  expect tab.texts(css("#winding .turn"))
    == ["Birch", "Willow", "Birch", "Willow", "Birch", "Willow", "Birch"]
}

test "a fetched prop is ticked off, and a bump is counted" {
  tab = open_theater()
  expect tab.texts(css("#props li")) == ["Summer", "Winter", "Autumn", "Spring"]
  skate(tab, to_the_sun_hat + [(870, 290)])
  expect tab.texts(css("#props .fetched")) == ["Summer"]
  expect tab.texts(css("#props .next")) == ["Winter"]
  expect tab.texts(css("#tally")) == ["1 scene change, par 6 · 1 bump"]
}

test "starting over asks first if she has fetched anything" {
  tab = open_theater()
  skate(tab, to_the_sun_hat)
  tab.click("Start over")
  tab.click("Keep skating")
  expect tab.count(css("#props .fetched")) == 1
  tab.click("Start over")
  tab.click("Put them back")
  expect tab.count(css("#props .fetched")) == 0 and is_near(tab, 300, 280)
}

test "she waits while the question is open" {
  tab = open_theater()
  skate(tab, to_the_sun_hat)
  tab.key_down("left")
  wait(300ms)
  tab.click("Act II")
  before = position(tab)
  wait(2s)
  expect position(tab) == before
}

test "a tree is bare in a scene that it doesn't lead out of" {
  tab = open_theater()
  tab.click("Act II")
  skate(tab, [(480, 160), (180, 190)])
  expect tab.texts(css("#placard")) == ["Deep · slick ice"]
  expect tab.attribute(css("[data-canopy=deep] > g"), "data-crown") == "willow"
  expect tab.count(css("[data-canopy=harbor] > g")) == 2
}

test "a turn round a bare tree is listed, but doesn't count against par" {
  tab = open_theater()
  tab.click("Act II")
  skate(tab, [(180, 350), (180, 170), (800, 140)])
  expect tab.texts(css("#winding .turn")) == ["Willow", "Birch"]
  expect tab.texts(css("#placard")) == ["Reef · slick ice"]
  expect tab.texts(css("#tally")) == ["1 scene change, par 6 · 0 bumps"]
}
