// An open strip stays as it opened, whatever another tab does.
import test_tabs { BrowserTab, css, wait }
import ./audience { open_theater, skate }
import ./rules/acts { Act }
import ./walkthrough { keep_par_run, play_first_act }

with test_tabs

// How many panels there are, and what the first and the last say.
fn outline(tab: BrowserTab) -> (Int, Text?, Text?) {
  (
    tab.count(css("#strip li")),
    tab.texts(css("#strip .title small")).first(),
    tab.texts(css("#strip .caption")).last(),
  )
}

fn reopen(tab: BrowserTab, strip: Str) {
  tab.click("Fold it up")
  tab.click(strip)
  wait(15s)
}

test "Act IV's open strip keeps its end when another tab finishes Act I" {
  set_time_limit(300s)
  tab = open_theater()
  for act in [Act.voyage, :crossing, :finale] { keep_par_run(tab, act) }
  tab.click("Act IV's strip")
  wait(15s)
  expect outline(tab) == (35, "Act II", "Spring, for the kite")
  other = open_theater()
  play_first_act(other)
  other.close()
  expect outline(tab) == (35, "Act II", "Spring, for the kite")
  tab.click("See it end to end")
  expect outline(tab) == (35, "Act II", "Spring, for the kite")
  reopen(tab, "Act IV's strip")
  expect outline(tab) == (43, "Act I", "Spring, for the kite")
}

test "an open strip keeps its counts when another tab finishes the same act" {
  set_time_limit(300s)
  tab = open_theater()
  keep_par_run(tab, :year)
  tab.click("Act I's strip")
  other = open_theater()
  skate(other, [(380, 170), (580, 170)])
  play_first_act(other)
  other.close()
  expect tab.count(css("#strip li")) == 8 and tab.is_visible("6 scene changes, par 6")
  reopen(tab, "Act I's strip")
  expect tab.count(css("#strip li")) == 10 and tab.is_visible("8 scene changes, par 6")
}
