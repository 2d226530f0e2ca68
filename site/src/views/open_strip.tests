// An open strip stays as it opened, whatever another tab does.
import test_tabs { BrowserTab, css, wait }
import ../audience { open_theater, read_strip, skate }
import ../paths { into_summer }
import ../rules/acts { Act }
import ../saved_as
import ../walkthrough { keep_dizzy_run, keep_par_run, play_first_act_to_ending }

with test_tabs

// How many panels there are, and what the first and the last say.
fn outline(tab: BrowserTab) -> (Int, Text?, Text?) {
  (
    tab.count(css("#strip li")),
    tab.texts(css("#strip .title small")).first(),
    tab.texts(css("#strip .caption")).last(),
  )
}

fn reopen(tab: BrowserTab, strip: Str) {
  tab.click("Fold it up")
  tab.click(strip)
  wait(15s)
}

test "Act IV's open strip keeps its end when another tab finishes Act I" {
  set_time_limit(300s)
  tab = open_theater()
  for act in [Act.voyage, :crossing, :finale] { keep_par_run(tab, act) }
  tab.click("Act IV's strip")
  wait(15s)
  expect outline(tab) == (35, "Act II", "Spring, for the kite")
  other = open_theater()
  play_first_act_to_ending(other)
  other.close()
  expect outline(tab) == (35, "Act II", "Spring, for the kite")
  tab.click("See it end to end")
  expect outline(tab) == (35, "Act II", "Spring, for the kite")
  reopen(tab, "Act IV's strip")
  expect outline(tab) == (43, "Act I", "Spring, for the kite")
}

test "an open strip keeps its counts when another tab finishes the same act" {
  set_time_limit(300s)
  tab = open_theater()
  keep_par_run(tab, :year)
  tab.click("Act I's strip")
  other = open_theater()
  skate(other, into_summer)
  play_first_act_to_ending(other)
  other.close()
  expect tab.count(css("#strip li")) == 8 and tab.is_visible("6 scene changes, par 6")
  reopen(tab, "Act I's strip")
  expect tab.count(css("#strip li")) == 10 and tab.is_visible("8 scene changes, par 6")
}

// What another tab may do to the route of an act that's in the strip, or would be.
type Change = finish_new_act | refinish_earlier | spoil_earlier | refinish_own | erase_own

fn Change.make(self, tab: BrowserTab) {
  match self {
    :finish_new_act => keep_par_run(tab, :year)
    :refinish_earlier => keep_dizzy_run(tab, 2)
    :spoil_earlier => tab.store(:local, saved_as.act_route(:voyage), "spoiled")
    :refinish_own => {
      route = tab.stored(:local, saved_as.act_route(:finale)) else panic("it has been finished")
      tab.store(:local, saved_as.act_route(:finale), route.replace(`"bumps":0`, `"bumps":2`))
    }
    :erase_own => tab.store(:local, saved_as.act_route(:finale), none)
  }
}

test "whatever another tab does, and whenever, a strip ends up as it would have if left alone" {
  set_time_limit(400s)
  (change, delay) = (each(Change.all), each(1s, 15s))
  tab = open_theater()
  for act in [Act.voyage, :finale] { keep_par_run(tab, act) }
  tab.click("Act IV's strip")
  wait(15s)
  left_alone = read_strip(tab)
  expect outline(tab) == (24, "Act II", "Spring, for the kite")

  tab.click("Fold it up")
  tab.click("Act IV's strip")
  wait(delay)
  change.make(tab)
  wait(15s - delay)
  expect read_strip(tab) == left_alone
  tab.click("See it end to end")
  expect read_strip(tab) == left_alone
  tab.click("Look closer")
  expect read_strip(tab) == left_alone

  // The next opening shows what's new.
  if change != :erase_own {
    reopen(tab, "Act IV's strip")
    reopened = read_strip(tab)
    expect (reopened.panels, reopened.roses) != (left_alone.panels, left_alone.roses)
    expect outline(tab).2 == "Spring, for the kite"
  }
}
