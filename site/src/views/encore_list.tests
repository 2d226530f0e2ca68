import test_tabs { BrowserTab, css, role, wait }
import ../audience {
  arrows_found, arrows_on_map, attribute, open_theater, open_theater_after, placard, position,
  scene_on_placard, skate,
}
import ../paths { to_the_sun_hat }
import ../rules/acts { Act }
import ../saved_as
import ../walkthrough { keep_encores, keep_par_run }

with test_tabs

fn type_number(tab: BrowserTab, text: Str) {
  tab.type("Encore number", text)
  tab.press("enter")
}

test "on a first visit the list is empty, and offers Encore 1" {
  tab = open_theater()
  tab.click("Encores")
  expect tab.count(css("tbody tr")) == 0 and tab.is_visible("She hasn't inked or finished any yet.")
  tab.click("Begin Encore 1")
  expect not tab.is_visible(role(:dialog)) and tab.address() == "/#encore-1"
  expect (tab.count(css("#theater .sign")), tab.count(css("#props li"))) == (2, 4)
  expect tab.texts(css("#tally")) == ["0 scene changes, par 6 · 0 bumps"]
  expect tab.count(css("#map .label")) == 6 and arrows_on_map(tab) == []
  expect tab.texts(css("#map .here")) == ["Winter"] and tab.texts(css("#map .goal")) == ["Fair"]
  expect arrows_found(tab) == "0 of 8 arrows found"
  expect tab.attribute("Hints", "aria-pressed") == "false"

  tab.click("Act II")
  expect arrows_on_map(tab).size == 6 and tab.count(css("#found")) == 0 and tab.address() == "/"
}

test "the box refuses anything but an encore, and asks before it leaves a run" {
  set_time_limit(120s)
  tab = open_theater()
  skate(tab, to_the_sun_hat)
  tab.click("Encores")
  before = position(tab)
  for text in ["0", "1000", "2.5", "-3", "warmth", ""] {
    expect tab.count(role(:alert)) == 0
    type_number(tab, text)
    wait(1s)
    expect tab.texts(role(:alert)) == ["Encores go from 1 to 999."] and position(tab) == before
    tab.click("Close")
    expect tab.attribute("Hints", "aria-pressed") == "true"
    expect tab.attribute("Music", "aria-pressed") == "true"
    tab.click("Encores")
  }

  type_number(tab, "007")
  expect tab.is_visible("Put the props back?")
  tab.click("Keep skating")
  expect scene_on_placard(tab) == "Summer" and tab.address() == "/"
  expect tab.texts(css("#props .fetched")) == ["Summer"] and not tab.is_visible(role(:dialog))
  tab.click("Encores")
  type_number(tab, " 007 ")
  tab.click("Put them back")
  expect tab.texts(css("aside h2")) == ["Encore 7"] and tab.address() == "/#encore-7"
}

// How the stage is set, and then where a lap behind all the trees leads.
fn impressions(tab: BrowserTab) -> List<Text> {
  var seen = tab.texts(css("#props li, #tally, #map .label")) + [placard(tab), "{position(tab)}"]
  for tree in ["oak", "birch", "willow"] {
    seen.push(attribute(tab, "#theater g:has(+ .sign.tree-{tree})", "transform"))
  }

  for spot in [(370.0, 160.0), (600.0, 160.0), (780.0, 190.0), (180.0, 160.0)] {
    skate(tab, [spot])
    seen.push(placard(tab))
  }

  seen + arrows_on_map(tab)
}

test "an encore is the same for a newcomer with its address and a regular who types its number" {
  set_time_limit(180s)
  newcomer = open_theater("/#encore-37")
  seen = impressions(newcomer)
  expect arrows_on_map(newcomer).size >= 2
  newcomer.close()

  regular = open_theater(browser: "another")
  for act in Act.all { keep_par_run(regular, act) }
  keep_encores(regular, [36])
  regular.reload()
  regular.click("Encores")
  type_number(regular, "37")
  expect impressions(regular) == seen
}

fn roses_in_list(tab: BrowserTab) -> List<Int> {
  List.filled_by(
    tab.count(css("tbody tr")),
    i => tab.count(css("tbody tr:nth-child({i + 1}) .rose")),
  )
}

test "the list has those with ink or roses, and whatever is spoiled costs nothing else" {
  set_time_limit(120s)
  tab = open_theater()
  keep_encores(tab, [16, 1, 2, 3])
  for (name, text) in [
    (saved_as.encore_roses(1), "2"),
    (saved_as.encore_ink(1), "spoiled"),
    (saved_as.encore_roses(2), "4"),
    (saved_as.encore_route(4, 3), "spoiled"),
    (saved_as.encore_ink(4), `{"arrows":[["oak","winter","fair"]]}`),
  ] {
    tab.store(:local, name, text)
  }

  tab.reload()
  tab.click("Encores")
  expect tab.texts(css("tbody tr")) == [
    "Encore 1 0 of 8 Strip",
    "Encore 2 6 of 6 Strip",
    "Encore 3 3 of 7",
    "Encore 16 12 of 17 Strip",
  ]
  expect roses_in_list(tab) == [2, 0, 3, 3] and tab.is_visible("Begin Encore 2")

  tab.click("Encore 1's strip")
  wait(5s)
  expect tab.texts(css("#strip .title")) == ["Encore 1"] and tab.count(css("#strip .caption")) == 7
  tab.click("Fold it up")

  tab.resize(390, 844)
  for part in ["html", "dialog", "dialog :has(> table)"] {
    expect (part, tab.overflows_horizontally(css(part))) == (part, false)
  }

  table = tab.bounding_box(css("dialog :has(> table)"))
  expect tab.bounding_boxes(css("td button")).all(it => it.x + it.width <= table.x + table.width)

  tab.click("Encore 16")
  expect tab.address() == "/#encore-16" and arrows_on_map(tab).size == 12
}

test "with all 999 finished, the list is in pages, and offers none" {
  set_time_limit(180s)
  tab = open_theater_after(blank => {
    for encore in 1..=999 { blank.store(:local, saved_as.encore_roses(encore), "1") }
  })

  tab.click("Encores")
  expect tab.count(css("tbody tr")) == 25 and tab.count(css(".offers > button")) == 0
  tab.click("Encore")
  expect tab.is_visible("Encore 999")
}
