import test_tabs { BrowserTab, css }
import ../audience { open_theater, skate }
import ../walkthrough { play_first_act }

with test_tabs

fn roses_on_playbill(tab: BrowserTab) -> List<Int> {
  Act.all.map(act => tab.count(css("[aria-label='Act {act.numeral}'] .rose")))
}

test "a bump costs a rose, and the others are still there after a reload" {
  set_time_limit(180s)
  tab = open_theater()
  skate(tab, [(130, 440)])
  play_first_act(tab)
  expect tab.texts(css("#roses .won")) == ["All 4 props", "6 scene changes, par 6"]
  expect tab.count(css("#roses li")) == 3
  tab.reload()
  expect roses_on_playbill(tab) == [2, 0, 0, 0]
}

test "a worse performance doesn't replace a better one from another tab" {
  set_time_limit(180s)
  tab = open_theater()
  skate(tab, [(380, 170), (580, 170)])
  tab.store(:local, "scrapbook", `{"roses":{"year":3,"crossing":1}}`, is_heard: false)
  play_first_act(tab)
  expect tab.texts(css("#roses li:not(.won)")).has("8 scene changes, par 6")
  tab.click("Skate it again")
  expect roses_on_playbill(tab) == [3, 0, 1, 0]
  expect tab.texts(css("#tally")) == ["0 scene changes, par 6 · 0 bumps"]
}

test "a scrapbook that can't be read counts as empty" {
  tab = open_theater()
  tab.store(:local, "scrapbook", `{"roses":{"year":900}}`)
  tab.reload()
  expect roses_on_playbill(tab) == [0, 0, 0, 0]
}
