import test_tabs { BrowserTab, css, wait }
import ../audience { is_near, open_theater, position, press_ice, progress, scene_on_placard, skate }
import ../paths { to_the_sun_hat }
import ../walkthrough { keep_encores, keep_par_run, play_first_act_to_last_prop }

with test_tabs

test "starting over asks first if she has fetched anything" {
  tab = open_theater()
  skate(tab, to_the_sun_hat)
  tab.click("Start over")
  tab.click("Keep skating")
  expect tab.count(css("#props .fetched")) == 1
  tab.click("Start over")
  tab.click("Put them back")
  expect tab.count(css("#props .fetched")) == 0 and is_near(tab, 300, 280)
}

test "she waits while the question is open" {
  tab = open_theater()
  skate(tab, to_the_sun_hat)
  tab.key_down("left")
  wait(300ms)
  tab.click("Act II")
  before = position(tab)
  wait(2s)
  expect position(tab) == before
}

test "she waits while a strip or the list of encores is open, and then goes on to her click" {
  set_time_limit(120s)
  tab = open_theater()
  keep_par_run(tab, :crossing)
  press_ice(tab, 700, 480)
  tab.pointer_up()
  wait(500ms)
  tab.click(each("Act III's strip", "Encores"))
  before = position(tab)
  for key in ["left", "r"] { tab.press(key) }
  wait(10s)
  expect position(tab) == before and before.0 < 450.0
  tab.press("escape")
  wait(3s)
  expect is_near(tab, 700, 480, within: 25.0)
}

test "B does nothing while a strip, a question or the list of encores is open" {
  set_time_limit(120s)
  tab = open_theater()
  keep_par_run(tab, :voyage)
  skate(tab, to_the_sun_hat + [(380, 170)])
  for opener in ["Act II's strip", "Start over", "Encores"] {
    tab.click(opener)
    tab.press("b")
    tab.press("escape")
    expect progress(tab) == ("Spring", 2.0)
  }

  tab.press("b")
  expect progress(tab) == ("Summer", 1.0)
}

test "the button of the act under way does nothing, and another's asks by that act's name" {
  tab = open_theater()
  skate(tab, to_the_sun_hat)
  tab.click("Act I")
  expect not tab.is_visible(css("dialog")) and scene_on_placard(tab) == "Summer"
  expect tab.texts(css("#props .fetched")) == ["Summer"]
  tab.click("Act III")
  (question, detail) = ("Put the props back?", "Act III will start from its beginning.")
  expect tab.is_visible(css("dialog")) and tab.is_visible(question) and tab.is_visible(detail)
  expect tab.bounding_box(css("dialog *", text: question)).y
    < tab.bounding_box(css("dialog *", text: detail)).y
}

fn open_dialogs(tab: BrowserTab) -> List<Text> {
  names: List<Text> = ["Curtain call", "Encores", "Encore 1's strip", "Act I's strip"]
  names.filter(name => tab.count(css("dialog[open][aria-label=\"{name}\"]")) == 1)
}

test "a strip opens over the list of encores, and the curtain call waits for both to close" {
  set_time_limit(180s)
  tab = open_theater()
  keep_encores(tab, [1])
  play_first_act_to_last_prop(tab)
  tab.click("Encores")
  tab.type("Encore number", "12")
  wait(3s)
  expect open_dialogs(tab) == ["Encores"]
  tab.click("Encore 1's strip")
  expect open_dialogs(tab) == ["Encores", "Encore 1's strip"]
  tab.click("Fold it up")
  expect open_dialogs(tab) == ["Encores"] and tab.value("Encore number") == "12"
  tab.click("Close")
  expect open_dialogs(tab) == ["Curtain call"]
  tab.click("Fold it up")
  expect open_dialogs(tab) == []
}

test "a question opens over the other dialogs, which close only if a routine is begun" {
  set_time_limit(120s)
  tab = open_theater()
  keep_encores(tab, [1])
  skate(tab, to_the_sun_hat)
  tab.click("Encores")
  tab.click("Encore 1's strip")
  tab.visit("/#encore-5")
  tab.click("Keep skating")
  expect open_dialogs(tab) == ["Encores", "Encore 1's strip"]
  tab.visit("/#encore-5")
  tab.click("Put them back")
  expect open_dialogs(tab) == [] and tab.texts(css("aside h2")) == ["Encore 5"]
}
