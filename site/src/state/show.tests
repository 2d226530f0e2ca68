import test_tabs { becomes_true, css, role, wait }
import ../audience { fetch_at, open_theater, press_ice, skate, whisper }
import ../paths { into_summer }
import ../walkthrough { play_first_act_to_last_prop }

with test_tabs

test "the prompter steadies her after a bump, and then goes back to the errand" {
  tab = open_theater()
  press_ice(tab, 130, 440)
  expect becomes_true(3s, () => tab.has_text(css("#tally"), "1 bump"))
  expect whisper(tab) == "Oof! Steady now."
  tab.pointer_up()
  tab.press("right")
  wait(1s)
  expect whisper(tab) == "The sun hat is in Summer. Circle the oak clockwise."
}

test "she holds a prop aloft for 1.3 seconds" {
  tab = open_theater()
  skate(tab, into_summer)
  expect tab.count(css(".trophy")) == 0
  fetch_at(tab, 810, 110)
  wait(1190ms)
  expect tab.count(css(".trophy")) == 1
  wait(120ms)
  expect tab.count(css(".trophy")) == 0
}

test "the prompter cheers the last prop before the ending opens" {
  set_time_limit(180s)
  tab = open_theater()
  play_first_act_to_last_prop(tab)
  expect whisper(tab) == "Brava! That's every prop." and not tab.is_visible(role(:dialog))
  expect not tab.is_visible("Unfold her route")
  wait(2s)
  expect tab.is_visible(role(:dialog, "Curtain call"))
}
