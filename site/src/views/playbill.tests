import test_tabs { BrowserTab, css, role, wait }
import ../audience {
  attribute, is_near, numbers_in, open_theater, placard, position, press_ice, read_strip,
  scene_on_placard, skate,
}
import ../paths { circle, to_the_sun_hat }
import ../saved_as
import ../walkthrough { keep_par_run, play_second_act_to_ending }

with test_tabs

// The icon begins with a move and an arc, whose sweep flag says which way it goes.
fn is_icon_clockwise(tab: BrowserTab) -> Bool {
  outline = attribute(tab, "#winding li:first-child path:first-of-type", "d")
  numbers_in(outline.replace("-", " -"))[6] == 1.0
}

test "the placard, her turns and the tally follow her round the oak and back" {
  set_time_limit(120s)
  tab = open_theater()
  expect placard(tab) == "Spring · smooth ice"
  skate(tab, circle + circle)
  expect placard(tab) == "Autumn · slick ice"
  expect tab.count(role(:img, "Oak clockwise")) == 2
  expect is_icon_clockwise(tab)

  skate(tab, (circle + circle + circle).reversed())
  expect placard(tab) == "Winter · glassy ice"
  expect tab.name_of(css("#winding .turn")) == "Oak counterclockwise"
  expect not is_icon_clockwise(tab)
  expect tab.texts(css("#tally")) == ["5 scene changes, par 6 · 0 bumps"]
}

test "a long list of turns shows its end, and counts the rest" {
  set_time_limit(120s)
  tab = open_theater()
  tab.click("Act II")

  // Each lap goes behind the willow and then the birch.
  for _ in 0..5 { skate(tab, [(180, 370), (180, 160), (780, 160), (780, 370)]) }
  expect tab.texts(css("#winding .aside")) == ["3 earlier"]
  expect tab.texts(css("#winding .turn"))
    == ["Birch", "Willow", "Birch", "Willow", "Birch", "Willow", "Birch"]
}

test "a fetched prop is ticked off, and a bump is counted" {
  tab = open_theater()
  expect tab.texts(css("#props li")) == ["Summer", "Winter", "Autumn", "Spring"]
  skate(tab, to_the_sun_hat + [(870, 290)])
  expect tab.texts(css("#props .fetched")) == ["Summer"]
  expect tab.texts(css("#props .next")) == ["Winter"]
  expect tab.texts(css("#tally")) == ["1 scene change, par 6 · 1 bump"]
}

test "starting over asks first if she has fetched anything" {
  tab = open_theater()
  skate(tab, to_the_sun_hat)
  tab.click("Start over")
  tab.click("Keep skating")
  expect tab.count(css("#props .fetched")) == 1
  tab.click("Start over")
  tab.click("Put them back")
  expect tab.count(css("#props .fetched")) == 0 and is_near(tab, 300, 280)
}

test "she waits while the question is open" {
  tab = open_theater()
  skate(tab, to_the_sun_hat)
  tab.key_down("left")
  wait(300ms)
  tab.click("Act II")
  before = position(tab)
  wait(2s)
  expect position(tab) == before
}

test "a tree is bare in a scene that it doesn't lead out of" {
  tab = open_theater()
  tab.click("Act II")
  skate(tab, [(480, 160), (180, 190)])
  expect placard(tab) == "Deep · slick ice"
  expect tab.attribute(css("[data-canopy=deep] > g"), "data-crown") == "willow"
  expect tab.count(css("[data-canopy=harbor] > g")) == 2
}

test "a turn round a bare tree is listed, but doesn't count against par" {
  tab = open_theater()
  tab.click("Act II")
  skate(tab, [(180, 350), (180, 170), (800, 140)])
  expect tab.texts(css("#winding .turn")) == ["Willow", "Birch"]
  expect placard(tab) == "Reef · slick ice"
  expect tab.texts(css("#tally")) == ["1 scene change, par 6 · 0 bumps"]
}

test "a finished act's strip opens as it was on an earlier visit, unless its route is spoiled" {
  set_time_limit(300s)
  tab = open_theater()
  tab.click("Act II")
  expect tab.count(css("nav .strip")) == 0
  play_second_act_to_ending(tab)
  (ending, roses) = (read_strip(tab), tab.count(css("#roses .won")))
  expect ending.panels.size == 8 and roses >= 2

  tab.reload()
  skate(tab, to_the_sun_hat)
  (place, tally) = (position(tab), tab.texts(css("#tally")))
  expect tab.count(css("nav .strip")) == 1
  tab.click("Act II's strip")
  wait(5s)
  expect read_strip(tab) == ending
  tab.click("Fold it up")
  expect is_near(tab, place.0, place.1) and scene_on_placard(tab) == "Summer"
  expect tab.texts(css("#props .fetched")) == ["Summer"] and tab.texts(css("#tally")) == tally

  tab.store(:local, saved_as.act_route(:voyage), "spoiled", is_heard: false)
  tab.reload()
  expect tab.count(css("nav .strip")) == 0
  expect tab.count(css("[aria-label='Act II'] .rose")) == roses
}

test "she waits while a strip is open, and then goes on to her click" {
  set_time_limit(120s)
  tab = open_theater()
  keep_par_run(tab, :crossing)
  press_ice(tab, 700, 480)
  tab.pointer_up()
  wait(500ms)
  tab.click("Act III's strip")
  before = position(tab)
  for key in ["left", "r"] { tab.press(key) }
  wait(10s)
  expect position(tab) == before and before.0 < 450.0
  tab.press("escape")
  wait(3s)
  expect is_near(tab, 700, 480, within: 25.0)
}

test "a key that was held as a strip opened isn't stuck once it closes" {
  tab = open_theater()
  keep_par_run(tab, :year)
  tab.key_down("down")
  tab.click("Act I's strip")
  tab.key_up("down")
  tab.click("Fold it up")
  wait(2s)
  expect position(tab).1 < 330.0
}

test "a strip has its own run's roses and counts, and not the act's best" {
  tab = open_theater()
  keep_par_run(tab, :year)
  bumpy = (tab.stored(:local, saved_as.act_route(:year)) else "").replace(`"bumps":0`, `"bumps":2`)
  tab.store(:local, saved_as.act_route(:year), bumpy)
  tab.store(:local, saved_as.scrapbook, `{"roses":{"year":3}}`)
  tab.click("Act IV")
  tab.click("Act I's strip")
  expect tab.texts(css("#roses .won")) == ["All 4 props", "6 scene changes, par 6"]
  expect tab.texts(css("#roses li:not(.won)")) == ["2 bumps"]
}
