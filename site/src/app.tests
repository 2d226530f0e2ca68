import test_tabs { css, wait }
import ./audience { click_through, open_theater, placard, position, progress, skate, whisper }
import ./paths { into_summer }

with test_tabs

test "README.md's example fetches the sun hat" {
  tab = open_theater()
  expect placard(tab) == "Spring · smooth ice"
  expect whisper(tab) == "The sun hat is in Summer. Circle the oak clockwise."

  // The oak's foot is at (480, 260), and the sun hat floats over (810, 50).
  aside = each(50.0, 120.0)
  click_through(tab, [(480.0 - aside, 130), (480.0 + aside, 130)])
  expect placard(tab) == "Summer · rough ice"
  click_through(tab, [(810, 50)])
  expect tab.texts(css("#props .fetched")) == ["Summer"]
  expect whisper(tab) == "The mitten is in Winter. Circle the oak clockwise."
}

test "the music can be turned off, and stays off" {
  tab = open_theater()
  expect tab.attribute("Music", "aria-pressed") == "true"
  tab.press("m")
  tab.reload()
  expect tab.attribute("Music", "aria-pressed") == "false"
  tab.click("Music")
  expect tab.attribute("Music", "aria-pressed") == "true"
}

test "holding a shortcut down runs it once" {
  tab = open_theater()
  tab.key_down("h")
  tab.key_repeat("h")
  expect tab.attribute("Hints", "aria-pressed") == "false"
}

test "the whole theater fits a phone, a laptop and a large screen" {
  tab = open_theater()
  tab.click("Act IV")
  for (width, height) in [
    (320, 640), (390, 844), (667, 375), (844, 390), (1366, 650), (1920, 1080),
  ] {
    tab.resize(width, height)
    expect not tab.overflows_horizontally(css("html"))
    expect tab.bounding_box(css("#theater")).height < F64(height)
  }
}

test "random clicks and keys don't break it" {
  set_time_limit(120s)
  open_theater().run_random_steps(40)
}

test "B takes back only by itself, and not with Ctrl or as a Russian letter" {
  tab = open_theater()
  skate(tab, into_summer)
  wait(2s)
  before = position(tab)
  tab.press(each("ctrl+b", "и"))
  expect position(tab) == before and progress(tab) == ("Summer", 1.0)
  tab.press("b")
  expect progress(tab) == ("Spring", 0.0)
}
