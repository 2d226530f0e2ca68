import test_tabs { BoundingBox, BrowserTab, becomes_true, css, role, wait }
import ../art/colors
import ../audience { attribute, hold, is_near, numbers_in, open_theater, placard, turns_in }
import ../rules/acts { Act }
import ../rules/scenes { Scene }
import ../walkthrough {
  keep_dizzy_run, keep_encores, keep_par_run, play_encore_to_ending, play_first_act_to_ending,
  play_first_act_to_last_prop, play_last_act_to_ending, play_second_act_to_ending,
}

with test_tabs

// The scene that each of these panels is painted as, going by its sky, and whether it has a prop.
fn pictures(tab: BrowserTab, first: Int, count: Size) -> List<(Scene, Bool)> {
  List.filled_by(count, i => {
    panel = "#strip li:nth-child({first + i})"
    sky = attribute(tab, "{panel} .fold > svg > rect:first-of-type", "fill")
    scene = Scene.all.first_where(it => "{colors.of(it).sky}" == sky) else panic("no sky is {sky}")
    (scene, tab.count(css("{panel} .prize")) == 1)
  })
}

test "the ending unfolds every scene that she passed through, with her turns and her track" {
  set_time_limit(180s)
  tab = open_theater()
  play_first_act_to_ending(tab)
  expect tab.texts(css("#strip .caption")) == [
    "Spring",
    "Summer, for the sun hat",
    "Spring",
    "Winter, for the mitten",
    "Autumn, for the umbrella",
    "Winter",
    "Spring, for the kite",
  ]
  ways = List.filled_by(6, i => attribute(tab, "#strip li:nth-child({i + 2}) .turn", "aria-label"))
  (forward, back) = ("Oak clockwise", "Oak counterclockwise")
  expect ways == [forward, back, back, back, forward, forward]
  expect tab.count(css("#strip .prize")) == 4
  expect pictures(tab, 2, 7) == [
    (:spring, false), (:summer, true), (:spring, false), (:winter, true), (:autumn, true),
    (:winter, false), (:spring, true),
  ]

  // Her first track runs from her entrance to the seam.
  track = numbers_in(attribute(tab, "#strip li:nth-child(2) .thread", "d"))
  expect track[..2] == [300, 473.6] and track[track.size - 2].is_near(480.0, 3.0)

  tab.press("escape")
  expect not tab.is_visible(role(:dialog))
  tab.click("Unfold her route")
  tab.click("On to Act II")
  expect placard(tab) == "Harbor · smooth ice" and is_near(tab, 480, 280)
  hold(tab, "down", 1s)
  expect not is_near(tab, 480, 280)
}

test "a panel has a whole stay in a scene, with her turns round bare trees" {
  set_time_limit(300s)
  tab = open_theater()
  tab.click("Act II")
  play_second_act_to_ending(tab)
  expect tab.texts(css("#strip .caption")) == [
    "Harbor",
    "Reef, for the seashell",
    "Deep, for the crown",
    "Harbor",
    "Clouds, for the feather",
    "Moon, for the star",
    "Harbor, for the anchor",
  ]
  (willow, birch) = ("Willow clockwise", "Birch clockwise")
  expect List.filled_by(7, i => turns_in(tab, "#strip li:nth-child({i + 2}) .turns")) == [
    [willow],
    [birch, "Birch counterclockwise", willow],
    [willow],
    [birch],
    [birch],
    [birch],
    [],
  ]
  expect tab.texts(css("#roses .won")).has("6 scene changes, par 6")
  expect tab.count(css("li:has(.leaving) + li .arriving")) == 6

  // On the Reef she goes from the willow's seam to the seashell, and back round the willow.
  track =
    numbers_in(attribute(tab, "#strip li:nth-child(3) .thread", "d")).chunks(2).map(at => at[0])
  expect track[0].is_near(250.0, 3.0) and track[track.size - 1].is_near(250.0, 3.0)
  expect track.any(x => x > 810.0) and track.any(x => x < 200.0)
}

// Opens an act's strip from the playbill, after the understudy has finished all four.
fn recall_par_run(numeral: Str) -> BrowserTab {
  tab = open_theater()
  for act in Act.all { keep_par_run(tab, act) }
  tab.click("Act {numeral}'s strip")
  tab
}

// The x and y of the first and the last point of a path in one of the panels.
fn ends_of(tab: BrowserTab, panel: Int, path: Str) -> (List<F64>, List<F64>) {
  numbers = numbers_in(attribute(tab, "#strip li:nth-child({panel}) {path}", "d"))
  (numbers[..2], numbers[numbers.size - 2..])
}

// The two halves start at her tracks' ends, and meet at these edges of their pictures.
fn expect_join(tab: BrowserTab, panel: Int, leaves_at: F64, arrives_at: F64) {
  leaving = ends_of(tab, panel, ".leaving .join")
  arriving = ends_of(tab, panel + 1, ".arriving .join")
  expect leaving.0 == ends_of(tab, panel, ".thread").1
  expect arriving.0 == ends_of(tab, panel + 1, ".thread").0
  expect leaving.1[0] == leaves_at and arriving.1 == [arrives_at, leaving.1[1]]
}

test "a line joins her track in each panel to the next, but not from one act to another" {
  set_time_limit(120s)
  tab = recall_par_run("II")
  wait(5s)
  expect tab.count(css("#strip .leaving")) == 6 and tab.count(css("#strip .arriving")) == 6
  for panel in 2..=7 { expect_join(tab, panel, 960, 0) }

  tab.click("Fold it up")
  tab.click("Act IV's strip")
  wait(15s)
  expect tab.count(css("#strip .leaving")) == 35 and tab.count(css("#strip .arriving")) == 35
  expect tab.count(css("li:has(.leaving) + li .arriving")) == 35
}

test "the last act's strip joins on to those before it" {
  set_time_limit(300s)
  tab = open_theater()
  play_first_act_to_ending(tab)
  tab.click("Fold it up")
  tab.click("Act IV")
  play_last_act_to_ending(tab)
  expect tab.is_visible("The End") and tab.is_visible("On to Encore 1")

  // This one is finished in another tab, too late for the strip that's open.
  keep_par_run(tab, :voyage)
  expect tab.texts(css("#strip .title small")) == ["Act I", "Act IV"]
  expect tab.count(css("#strip .caption")) == 7 + 15
  painted = pictures(tab, 10, 15)
  expect painted.map(it => Text(it.0.title)) == tab.texts(css("#strip .caption b"))[7..]
  expect painted.filter(it => it.1).map(it => it.0)
    == [:harbor, :deep, :volcano, :clouds, :autumn, :spring]

  expect tab.overflows_horizontally(css("#strip"))
  tab.click("See it end to end")
  expect not tab.overflows_horizontally(css("#strip"))
}

test "the last act's strip has the acts of earlier visits" {
  set_time_limit(300s)
  tab = open_theater()
  for act in [Act.year, :voyage, :crossing] { keep_par_run(tab, act) }
  tab.reload()
  tab.click("Act IV")
  play_last_act_to_ending(tab)
  expect tab.texts(css("#strip .title small")) == ["Act I", "Act II", "Act III", "Act IV"]
  expect tab.count(css("#strip .caption")) == 7 + 7 + 10 + 15
  expect [1, 9, 17, 28].all(at => tab.count(css("#strip li:nth-child({at}) .title")) == 1)
  expect tab.count(css("#strip .prize")) == 4 + 5 + 5 + 6

  tab.click("See it end to end")
  expect winding_panels(tab).size == 43 and is_all_in_view(tab)
  tab.resize(390, 844)
  expect winding_panels(tab).size == 43 and not is_all_in_view(tab)
}

fn is_inside(inner: BoundingBox, outer: BoundingBox) -> Bool {
  inner.x >= outer.x - 0.5
    and inner.y >= outer.y - 0.5
    and inner.x + inner.width <= outer.x + outer.width + 0.5
    and inner.y + inner.height <= outer.y + outer.height + 0.5
}

fn is_all_in_view(tab: BrowserTab) -> Bool {
  (box, dialog) = (tab.bounding_box(css("#strip")), tab.bounding_box(css(".curtain-call")))
  is_inside(box, dialog) and tab.bounding_boxes(css("#strip li")).all(it => is_inside(it, box))
}

// The panels from end to end, which have to be one readable strip that doesn't scroll sideways.
fn winding_panels(tab: BrowserTab) -> List<BoundingBox> {
  wait(1s)
  for part in ["html", ".curtain-call", "#strip", "#strip .fold", "#strip p", "#strip .turn"] {
    expect (part, tab.overflows_horizontally(css(part))) == (part, false)
  }

  panels = tab.bounding_boxes(css("#strip li"))
  expect panels.all(it => it.width >= 80.0)
  var onward = 1.0, bends = List<(BoundingBox, F64)>()
  for i in 1..panels.size {
    (before, here) = (panels[i - 1], panels[i])
    if here.y == before.y {
      expect here.x.is_near(before.x + onward * here.width, 0.1)
    } else {
      expect here.x == before.x and here.y > before.y + before.height
      bends.push((here, onward))
      onward = -onward
    }

    // That's the way that its arrowhead points.
    expect tab.count(css("#strip li.backward:nth-child({i + 1})")) == Int(onward < 0.0)
  }

  // Paper reaches down to each new row, on the side where the last one ended.
  expect tab.count(css("#strip .bend.down")) == bends.size
  for i, (below, side) in bends {
    paper = tab.bounding_boxes(css("#strip .bend.down"))[i]
    edge = if side > 0.0 { below.x + below.width } else { below.x - paper.width }
    expect paper.x.is_near(edge, 0.1) and paper.y + paper.height >= below.y
  }

  panels
}

test "end to end, the strip winds through any window, with its titles whole and its lines joined" {
  set_time_limit(180s)
  tab = recall_par_run("IV")
  tab.click("See it end to end")
  for (width, height, least_width, fits) in [
    (1920, 1080, 160.0, true), (320, 640, 80.0, false), (667, 375, 80.0, false),
    (1280, 800, 110.0, true),
  ] {
    tab.resize(width, height)
    expect winding_panels(tab)[0].width >= least_width and is_all_in_view(tab) == fits
  }

  expect tab.texts(css("#strip .title")) == Act.all.map(act => "Act {act.numeral} {act.title}")

  // There are eleven in a row, so the line goes round the bend from the eleventh to the twelfth.
  expect_join(tab, 10, 960, 0)
  expect_join(tab, 11, 960, 960)
  expect_join(tab, 12, 0, 960)
}

test "a panel has room for a long list of turns, close up and end to end" {
  set_time_limit(180s)
  tab = open_theater()
  keep_dizzy_run(tab, 14)
  tab.click("Act II's strip")
  wait(5s)
  for button in ["See it end to end", "Look closer"] {
    reef = tab.bounding_box(css("#strip li:nth-child(3)"))
    turns = tab.bounding_boxes(css("#strip li:nth-child(3) .turn"))
    expect turns.size == 17 and turns.all(it => is_inside(it, reef))
    if button == "Look closer" { expect winding_panels(tab).size == 8 and is_all_in_view(tab) }
    tab.click(button)
    wait(1s)
  }
}

test "the ending's buttons keep their size in any window, and work on a phone that's on its side" {
  set_time_limit(180s)
  tab = open_theater()
  play_first_act_to_ending(tab)
  for (width, height) in [
    (1920, 1080), (1366, 650), (1280, 560), (390, 664), (320, 640), (667, 375),
  ] {
    tab.resize(width, height)
    heights = tab.bounding_boxes(css(".curtain-call button")).map(box => box.height)
    expect heights.size == 4 and heights.all(it => it >= 24.0)
    expect not tab.overflows_horizontally(css(".curtain-call"))
  }

  tab.click("See it end to end")
  expect not tab.overflows_horizontally(css("#strip"))
}

test "an encore that's skated by its hints wins three roses, and offers the next" {
  set_time_limit(300s)
  (encore, trees, scenes, props, par, onward) = each(
    (1, 2, 6, 4, 6, "On to Encore 2"),
    (5, 2, 5, 4, 7, "On to Encore 6"),
    (6, 3, 9, 5, 10, "On to Encore 7"),
    (15, 3, 9, 5, 13, "On to Encore 16"),
    (16, 3, 12, 6, 16, "On to Encore 17"),
    (999, 3, 10, 6, 14, "Back to Act I"),
  )
  tab = open_theater("/#encore-{encore}")
  tab.click("Hints")
  expect tab.count(css("#theater .sign")) == trees and tab.count(css("#map .label")) == scenes
  expect tab.count(css("#props li")) == props
  play_encore_to_ending(tab, encore)
  expect tab.texts(css("#roses .won"))
    == ["All {props} props", "{par} scene changes, par {par}", "No bumps"]
  expect tab.texts(css("#strip .title")) == ["Encore {encore}"]
  expect tab.count(css("#strip .caption")) == par + 1 and tab.count(css("#strip .prize")) == props
  expect tab.texts(css(".choices button")) == ["Fold it up", "Skate it again", onward]
  tab.click(onward)
  expect tab.address() == if encore == 999 { "/" } else { "/#encore-{encore + 1}" }
}

test "the ten latest encores have strips, and the last act's strip has none of them" {
  set_time_limit(400s)
  tab = open_theater("/#encore-1")
  keep_par_run(tab, :year)
  keep_encores(tab, List.filled_by(10, i => i + 1))
  play_encore_to_ending(tab, 1)
  tab.visit("/#encore-11")
  play_encore_to_ending(tab, 11)
  tab.reload()

  tab.click("Encores")
  expect tab.count(css("tbody tr")) == 11 and tab.count(css("tbody .rose")) == 33
  expect tab.texts(css("tbody td:nth-child(3)")).all(found => not found.starts_with("0 of"))
  expect List.filled_by(11, i => i + 1).filter(it => not tab.is_visible("Encore {it}'s strip"))
    == [2]
  expect tab.is_visible("Begin Encore 12")
  tab.click("Close")
  expect tab.is_visible("Act I's strip")

  tab.click("Act IV")
  play_last_act_to_ending(tab)
  expect tab.texts(css("#strip .title small")) == ["Act I", "Act IV"]
  tab.click("On to Encore 12")
  expect tab.texts(css("aside h2")) == ["Encore 12"]
}

fn is_on_screen(box: BoundingBox, height: Int) -> Bool {
  box.y >= 0.0 and box.y + box.height <= F64(height)
}

// From the first picture until the last of Act I's has unfolded.
fn expect_unfolds_in_view(tab: BrowserTab, height: Int) {
  for _ in 0..5 {
    wait(1s)
    shown = tab.bounding_boxes(css(".curtain-call h2, #strip .fold > svg"))
    expect shown.size >= 2 and shown.filter(box => not is_on_screen(box, height)) == []
  }
}

test "on a phone that's on its side, the ending unfolds in view, and Enter goes on" {
  set_time_limit(400s)
  (width, height) = each((844, 340), (844, 390), (667, 375))
  tab = open_theater()
  tab.resize(width, height)
  play_first_act_to_last_prop(tab)
  expect becomes_true(5s, () => tab.is_visible("Brava!"))
  expect_unfolds_in_view(tab, height)
  tab.scroll_by(css("#strip"), 0, 1000)
  buttons = tab.bounding_boxes(css(".choices button"))
  expect buttons.size == 3 and buttons.all(box => is_on_screen(box, height))
  tab.press("enter")
  expect tab.texts(css("aside h2")) == ["Sea and Sky"]

  tab.click("Act I's strip")
  expect_unfolds_in_view(tab, height)
}

test "any strip opens at its top, follows its newest panel, and stays where it's scrolled to" {
  set_time_limit(400s)
  (width, height) = each((844, 340), (568, 320), (320, 480), (1366, 650))
  tab = open_theater()
  tab.resize(width, height)
  for act in Act.all { keep_par_run(tab, act) }
  keep_encores(tab, [16])
  for opener in ["Act II's strip", "Act IV's strip", "Encore 16's strip"] {
    if opener.starts_with("Encore") { tab.click("Encores") }
    tab.click(opener)
    expect (opener, is_on_screen(tab.bounding_box(css(".curtain-call h2")), height))
      == (opener, true)

    // A wheel over the strip itself would stop it from following.
    tab.scroll_by(css(".curtain-call h2"), 0, 1000)
    heading = tab.bounding_box(css(".curtain-call h2"))
    expect is_on_screen(tab.bounding_box("Fold it up"), height)
    wait(15s)
    expect tab.bounding_box(css(".curtain-call h2")) == heading
    newest = tab.bounding_box(css("#strip li:last-child"))
    expect newest.x >= 0.0 and newest.x + newest.width <= F64(width)
    tab.press("enter")
  }
}

// Whether the strip's first panel is in view, and whether its last is.
fn ends_in_view(tab: BrowserTab) -> (Bool, Bool) {
  (box, panels) = (tab.bounding_box(css("#strip")), tab.bounding_boxes(css("#strip li")))
  expect panels.size == 8
  (is_inside(panels[0], box), is_inside(panels[7], box))
}

test "a strip that's clicked unfolds where it is, and one that's left alone scrolls to its end" {
  set_time_limit(180s)
  tab = open_theater()
  play_first_act_to_ending(tab)
  tab.click("Fold it up")
  tab.click("Act I's strip")
  tab.click(css("#strip"))
  wait(6s)
  expect ends_in_view(tab) == (true, false)
  expect tab.bounding_box(css("#strip li:first-child")).x.is_near(34.0, 2.0)

  tab.click("Fold it up")
  tab.click("Act I's strip")
  wait(6s)
  expect ends_in_view(tab) == (false, true)
}
