import test_tabs { css, wait }
import ../audience { is_near, open_theater, position, press_ice, progress, scene_on_placard, skate }
import ../paths { to_the_sun_hat }
import ../walkthrough { keep_par_run }

with test_tabs

test "starting over asks first if she has fetched anything" {
  tab = open_theater()
  skate(tab, to_the_sun_hat)
  tab.click("Start over")
  tab.click("Keep skating")
  expect tab.count(css("#props .fetched")) == 1
  tab.click("Start over")
  tab.click("Put them back")
  expect tab.count(css("#props .fetched")) == 0 and is_near(tab, 300, 280)
}

test "she waits while the question is open" {
  tab = open_theater()
  skate(tab, to_the_sun_hat)
  tab.key_down("left")
  wait(300ms)
  tab.click("Act II")
  before = position(tab)
  wait(2s)
  expect position(tab) == before
}

test "she waits while a strip or the list of encores is open, and then goes on to her click" {
  set_time_limit(120s)
  tab = open_theater()
  keep_par_run(tab, :crossing)
  press_ice(tab, 700, 480)
  tab.pointer_up()
  wait(500ms)
  tab.click(each("Act III's strip", "Encores"))
  before = position(tab)
  for key in ["left", "r"] { tab.press(key) }
  wait(10s)
  expect position(tab) == before and before.0 < 450.0
  tab.press("escape")
  wait(3s)
  expect is_near(tab, 700, 480, within: 25.0)
}

test "B does nothing while a strip, a question or the list of encores is open" {
  set_time_limit(120s)
  tab = open_theater()
  keep_par_run(tab, :voyage)
  skate(tab, to_the_sun_hat + [(380, 170)])
  for opener in ["Act II's strip", "Start over", "Encores"] {
    tab.click(opener)
    tab.press("b")
    tab.press("escape")
    expect progress(tab) == ("Spring", 2.0)
  }

  tab.press("b")
  expect progress(tab) == ("Summer", 1.0)
}

test "the button of the act under way does nothing, and another's asks by that act's name" {
  tab = open_theater()
  skate(tab, to_the_sun_hat)
  tab.click("Act I")
  expect not tab.is_visible(css("dialog")) and scene_on_placard(tab) == "Summer"
  expect tab.texts(css("#props .fetched")) == ["Summer"]
  tab.click("Act III")
  (question, detail) = ("Put the props back?", "Act III will start from its beginning.")
  expect tab.is_visible(css("dialog")) and tab.is_visible(question) and tab.is_visible(detail)
  expect tab.bounding_box(css("dialog *", text: question)).y
    < tab.bounding_box(css("dialog *", text: detail)).y
}
