import test_tabs
import ./audience { open_theater }

with test_tabs

test "the music can be turned off, and stays off" {
  tab = open_theater()
  expect tab.attribute("Music", "aria-pressed") == "true"
  tab.press("m")
  tab.reload()
  expect tab.attribute("Music", "aria-pressed") == "false"
  tab.click("Music")
  expect tab.attribute("Music", "aria-pressed") == "true"
}
