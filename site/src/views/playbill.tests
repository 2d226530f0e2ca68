import test_tabs { BrowserTab, css, role, wait }
import ../audience {
  attribute, is_near, numbers_in, open_theater, open_theater_after, placard, position, progress,
  read_strip, scene_on_placard, skate,
}
import ../paths { circle, into_volcano, to_the_sun_hat }
import ../saved_as
import ../walkthrough { keep_par_run, play_second_act_to_ending }

with test_tabs

// The icon begins with a move and an arc, whose sweep flag says which way it goes.
fn is_icon_clockwise(tab: BrowserTab) -> Bool {
  outline = attribute(tab, "#winding li:first-child path:first-of-type", "d")
  numbers_in(outline.replace("-", " -"))[6] == 1.0
}

test "the placard, her turns and the tally follow her round the oak and back" {
  set_time_limit(120s)
  tab = open_theater()
  expect placard(tab) == "Spring · smooth ice"
  skate(tab, circle + circle)
  expect placard(tab) == "Autumn · slick ice"
  expect tab.count(role(:img, "Oak clockwise")) == 2
  expect is_icon_clockwise(tab)

  skate(tab, (circle + circle + circle).reversed())
  expect placard(tab) == "Winter · glassy ice"
  expect tab.name_of(css("#winding .turn")) == "Oak counterclockwise"
  expect not is_icon_clockwise(tab)
  expect tab.texts(css("#tally")) == ["5 scene changes, par 6 · 0 bumps"]
}

test "a long list of turns shows its end, and counts the rest" {
  set_time_limit(120s)
  tab = open_theater()
  tab.click("Act II")

  // Each lap goes behind the willow and then the birch.
  for _ in 0..5 { skate(tab, [(180, 370), (180, 160), (780, 160), (780, 370)]) }
  expect tab.texts(css("#winding .aside")) == ["3 earlier"]
  expect tab.texts(css("#winding .turn"))
    == ["Birch", "Willow", "Birch", "Willow", "Birch", "Willow", "Birch"]
}

test "a fetched prop is ticked off, and a bump is counted" {
  tab = open_theater()
  expect tab.texts(css("#props li")) == ["Summer", "Winter", "Autumn", "Spring"]
  skate(tab, to_the_sun_hat + [(870, 290)])
  expect tab.texts(css("#props .fetched")) == ["Summer"]
  expect tab.texts(css("#props .next")) == ["Winter"]
  expect tab.texts(css("#tally")) == ["1 scene change, par 6 · 1 bump"]
}

test "a tree is bare in a scene that it doesn't lead out of" {
  tab = open_theater()
  tab.click("Act II")
  skate(tab, [(480, 160), (180, 190)])
  expect placard(tab) == "Deep · slick ice"
  expect tab.attribute(css("[data-canopy=deep] > g"), "data-crown") == "willow"
  expect tab.count(css("[data-canopy=harbor] > g")) == 2
}

test "a turn round a bare tree is listed, but doesn't count against par" {
  tab = open_theater()
  tab.click("Act II")
  skate(tab, [(180, 350), (180, 170), (800, 140)])
  expect tab.texts(css("#winding .turn")) == ["Willow", "Birch"]
  expect placard(tab) == "Reef · slick ice"
  expect tab.texts(css("#tally")) == ["1 scene change, par 6 · 0 bumps"]
}

test "a finished act's strip opens as it was on an earlier visit, unless its route is spoiled" {
  set_time_limit(300s)
  tab = open_theater()
  tab.click("Act II")
  expect tab.count(css("nav .strip")) == 0
  play_second_act_to_ending(tab)
  (ending, roses) = (read_strip(tab), tab.count(css("#roses .won")))
  expect ending.panels.size == 8 and roses >= 2

  tab.reload()
  skate(tab, to_the_sun_hat)
  (place, tally) = (position(tab), tab.texts(css("#tally")))
  expect tab.count(css("nav .strip")) == 1
  tab.click("Act II's strip")
  wait(5s)
  expect read_strip(tab) == ending
  tab.click("Fold it up")
  expect is_near(tab, place.0, place.1) and scene_on_placard(tab) == "Summer"
  expect tab.texts(css("#props .fetched")) == ["Summer"] and tab.texts(css("#tally")) == tally

  tab.store(:local, saved_as.act_route(:voyage), "spoiled", is_heard: false)
  tab.reload()
  expect tab.count(css("nav .strip")) == 0
  expect tab.count(css("[aria-label='Act II'] .rose")) == roses
}

test "a strip has its own run's roses and counts, and not the act's best" {
  tab = open_theater()
  keep_par_run(tab, :year)
  bumpy = (tab.stored(:local, saved_as.act_route(:year)) else "").replace(`"bumps":0`, `"bumps":2`)
  tab.store(:local, saved_as.act_route(:year), bumpy)
  tab.store(:local, saved_as.scrapbook, `{"roses":{"year":3}}`)
  tab.click("Act IV")
  tab.click("Act I's strip")
  expect tab.texts(css("#roses .won")) == ["All 4 props", "6 scene changes, par 6"]
  expect tab.texts(css("#roses li:not(.won)")) == ["2 bumps"]
}

test "the playbill fits a laptop and a phone, where a tap takes back" {
  set_time_limit(120s)
  tab = open_theater_after(address: "/#encore-37", blank => {
    blank.add_touch_screen()
    for act in Act.all { keep_par_run(blank, act) }
    blank.store(
      :local,
      saved_as.scrapbook,
      `{"roses":{"year":3,"voyage":3,"crossing":3,"finale":3}}`,
    )
  })

  tab.resize(1280, 800)
  playbill = tab.bounding_box(css("aside"))
  expect tab.bounding_box(css("html")).height == 800.0 and playbill.y + playbill.height <= 800.0
  for name in ["Hints", "Music", "Take back", "Start over"] {
    box = tab.bounding_box(name)
    expect playbill.x <= box.x and box.x + box.width <= playbill.x + playbill.width
    expect box.y + box.height <= playbill.y + playbill.height
    expect not tab.overflows_horizontally(name)
  }

  expect tab.bounding_box("Take back").y == tab.bounding_box("Start over").y

  tab.resize(390, 844)
  skate(tab, into_volcano)
  expect not tab.overflows_horizontally(css("html")) and progress(tab) == ("Volcano", 1.0)
  tab.tap("Take back")
  expect progress(tab) == ("Autumn", 0.0) and is_near(tab, 480 - 70, 180, within: 10.0)
}
