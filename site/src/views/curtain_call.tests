import test_tabs { BrowserTab, css, role, wait }
import ../art/colors
import ../audience { attribute, hold, is_near, numbers_in, open_theater, turns_in }
import ../rules/acts { Act }
import ../rules/scenes { Scene }
import ../walkthrough { keep_par_run, play_first_act, play_last_act, play_second_act }

with test_tabs

// The scene that each of these panels is painted as, going by its sky, and whether it has a prop.
fn pictures(tab: BrowserTab, first: Int, count: Size) -> List<(Scene, Bool)> {
  List.filled_by(count, i => {
    panel = "#strip li:nth-child({first + i})"
    sky = attribute(tab, "{panel} .fold > svg > rect:first-of-type", "fill")
    scene = Scene.all.first_where(it => "{colors.of(it).sky}" == sky) else panic("no sky is {sky}")
    (scene, tab.count(css("{panel} .prize")) == 1)
  })
}

test "the ending unfolds every scene that she passed through, with her turns and her track" {
  set_time_limit(180s)
  tab = open_theater()
  play_first_act(tab)
  expect tab.texts(css("#strip .caption")) == [
    "Spring",
    "Summer, for the sun hat",
    "Spring",
    "Winter, for the mitten",
    "Autumn, for the umbrella",
    "Winter",
    "Spring, for the kite",
  ]
  ways = List.filled_by(6, i => attribute(tab, "#strip li:nth-child({i + 2}) .turn", "aria-label"))
  (forward, back) = ("Oak clockwise", "Oak counterclockwise")
  expect ways == [forward, back, back, back, forward, forward]
  expect tab.count(css("#strip .prize")) == 4
  expect pictures(tab, 2, 7) == [
    (:spring, false), (:summer, true), (:spring, false), (:winter, true), (:autumn, true),
    (:winter, false), (:spring, true),
  ]

  // Her first track runs from her entrance to the seam.
  track = numbers_in(attribute(tab, "#strip li:nth-child(2) .thread", "d"))
  expect track[..2] == [300, 473.6] and track[track.size - 2].is_near(480.0, 3.0)

  tab.press("escape")
  expect not tab.is_visible(role(:dialog))
  tab.click("Unfold her route")
  tab.click("On to Act II")
  expect tab.texts(css("#placard")) == ["Harbor · smooth ice"] and is_near(tab, 480, 280)
  hold(tab, "down", 1s)
  expect not is_near(tab, 480, 280)
}

test "a panel has a whole stay in a scene, with her turns round bare trees" {
  set_time_limit(300s)
  tab = open_theater()
  tab.click("Act II")
  play_second_act(tab)
  expect tab.texts(css("#strip .caption")) == [
    "Harbor",
    "Reef, for the seashell",
    "Deep, for the crown",
    "Harbor",
    "Clouds, for the feather",
    "Moon, for the star",
    "Harbor, for the anchor",
  ]
  (willow, birch) = ("Willow clockwise", "Birch clockwise")
  expect List.filled_by(7, i => turns_in(tab, "#strip li:nth-child({i + 2}) .turns")) == [
    [willow],
    [birch, "Birch counterclockwise", willow],
    [willow],
    [birch],
    [birch],
    [birch],
    [],
  ]
  expect tab.texts(css("#roses .won")).has("6 scene changes, par 6")
  expect tab.count(css("li:has(.leaving) + li .arriving")) == 6

  // On the Reef she goes from the willow's seam to the seashell, and back round the willow.
  track =
    numbers_in(attribute(tab, "#strip li:nth-child(3) .thread", "d")).chunks(2).map(at => at[0])
  expect track[0].is_near(250.0, 3.0) and track[track.size - 1].is_near(250.0, 3.0)
  expect track.any(x => x > 810.0) and track.any(x => x < 200.0)
}

// Opens an act's strip from the playbill, after the understudy has finished all four.
fn recall_par_run(numeral: Str) -> BrowserTab {
  tab = open_theater()
  for act in Act.all { keep_par_run(tab, act) }
  tab.click("Act {numeral}'s strip")
  tab
}

// The x and y of the first and the last point of a path in one of the panels.
fn ends_of(tab: BrowserTab, panel: Int, path: Str) -> (List<F64>, List<F64>) {
  numbers = numbers_in(attribute(tab, "#strip li:nth-child({panel}) {path}", "d"))
  (numbers[..2], numbers[numbers.size - 2..])
}

// The two halves start at her tracks' ends, and meet at these edges of their pictures.
fn expect_join(tab: BrowserTab, panel: Int, leaves_at: F64, arrives_at: F64) {
  leaving = ends_of(tab, panel, ".leaving .join")
  arriving = ends_of(tab, panel + 1, ".arriving .join")
  expect leaving.0 == ends_of(tab, panel, ".thread").1
  expect arriving.0 == ends_of(tab, panel + 1, ".thread").0
  expect leaving.1[0] == leaves_at and arriving.1 == [arrives_at, leaving.1[1]]
}

test "a line joins her track in each panel to the next, but not from one act to another" {
  set_time_limit(120s)
  tab = recall_par_run("II")
  wait(5s)
  expect tab.count(css("#strip .leaving")) == 6 and tab.count(css("#strip .arriving")) == 6
  for panel in 2..=7 { expect_join(tab, panel, 960, 0) }

  tab.click("Fold it up")
  tab.click("Act IV's strip")
  wait(15s)
  expect tab.count(css("#strip .leaving")) == 35 and tab.count(css("#strip .arriving")) == 35
  expect tab.count(css("li:has(.leaving) + li .arriving")) == 35
}

test "the last act's strip joins on to those before it" {
  set_time_limit(300s)
  tab = open_theater()
  play_first_act(tab)
  tab.click("Fold it up")
  tab.click("Act IV")
  play_last_act(tab)
  expect tab.is_visible("The End")
  expect tab.texts(css("#strip .title small")) == ["Act I", "Act IV"]
  expect tab.count(css("#strip .caption")) == 7 + 15
  painted = pictures(tab, 10, 15)
  expect painted.map(it => Text(it.0.title)) == tab.texts(css("#strip .caption b"))[7..]
  expect painted.filter(it => it.1).map(it => it.0)
    == [:harbor, :deep, :volcano, :clouds, :autumn, :spring]

  expect tab.overflows_horizontally(css("#strip"))
  tab.click("See it end to end")
  expect not tab.overflows_horizontally(css("#strip"))
}

test "the last act's strip has the acts of earlier visits" {
  set_time_limit(300s)
  tab = open_theater()
  for act in [Act.year, :voyage, :crossing] { keep_par_run(tab, act) }
  tab.reload()
  tab.click("Act IV")
  play_last_act(tab)
  expect tab.texts(css("#strip .title small")) == ["Act I", "Act II", "Act III", "Act IV"]
  expect tab.count(css("#strip .caption")) == 7 + 7 + 10 + 15
  expect [1, 9, 17, 28].all(at => tab.count(css("#strip li:nth-child({at}) .title")) == 1)
  expect tab.count(css("#strip .prize")) == 4 + 5 + 5 + 6
}

test "the ending's buttons keep their size in any window, and work on a phone that's on its side" {
  set_time_limit(180s)
  tab = open_theater()
  play_first_act(tab)
  for (width, height) in [
    (1920, 1080), (1366, 650), (1280, 560), (390, 664), (320, 640), (667, 375),
  ] {
    tab.resize(width, height)
    heights = tab.bounding_boxes(css(".curtain-call button")).map(box => box.height)
    expect heights.size == 4 and heights.all(it => it >= 24.0)
    expect not tab.overflows_horizontally(css(".curtain-call"))
  }

  tab.click("See it end to end")
  expect not tab.overflows_horizontally(css("#strip"))
}
