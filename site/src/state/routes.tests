import test_tabs { css, wait }
import ../audience { open_theater, read_strip }
import ../saved_as
import ../walkthrough { keep_encores, play_encore_to_ending }

with test_tabs

test "the list of encores has the routes that are saved as it opens, and those saved meanwhile" {
  tab = open_theater()
  keep_encores(tab, [1])
  route = tab.stored(:local, saved_as.encore_route(1, 1))
  tab.store(:local, saved_as.encore_route(1, 1), none, is_heard: false)
  tab.click("Encores")
  expect tab.count(css("tbody tr")) == 1 and not tab.is_visible("Encore 1's strip")
  tab.store(:local, saved_as.encore_route(1, 1), route)
  expect tab.is_visible("Encore 1's strip")
}

test "an encore's route that wasn't kept comes before a saved one, until the next visit" {
  set_time_limit(180s)
  tab = open_theater("/#encore-1")
  tab.store(:local, "clutter", "x".repeat(5_242_000))
  play_encore_to_ending(tab, 1)
  tab.click("Fold it up")

  // Another tab finds room for a run with bumps.
  tab.store(:local, "clutter", none)
  keep_encores(tab, [1])
  route = tab.stored(:local, saved_as.encore_route(1, 1)) else panic("it was just stored")
  tab.store(:local, saved_as.encore_route(1, 1), route.replace(`"bumps":0`, `"bumps":2`))
  for (bumps, warnings) in [("No bumps", 1), ("2 bumps", 0)] {
    tab.click("Encores")
    tab.click("Encore 1's strip")
    expect tab.is_visible(bumps) and tab.count(css("#unkept")) == warnings
    tab.reload()
  }
}

test "an encore's strip is in the list as soon as it's finished" {
  set_time_limit(180s)
  tab = open_theater("/#encore-1")
  play_encore_to_ending(tab, 1)
  ending = read_strip(tab)
  tab.click("Fold it up")
  tab.click("Encores")
  tab.click("Encore 1's strip")
  wait(5s)
  expect read_strip(tab) == ending and ending.tracks.size == 7
}
