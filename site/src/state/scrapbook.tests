import test_tabs { BrowserTab, css, role }
import ../audience { arrows_on_map, open_theater, skate }
import ../paths { into_summer, past_willow }
import ../rules/acts { Act }
import ../rules/keepsake
import ../saved_as
import ../walkthrough {
  keep_encores, keep_par_run, play_encore_to_ending, play_first_act_to_ending,
}

with test_tabs

fn roses_on_playbill(tab: BrowserTab) -> List<Int> {
  Act.all.map(act => tab.count(css("[aria-label='Act {act.numeral}'] .rose")))
}

test "a bump costs a rose, and the others are still there after a reload" {
  set_time_limit(180s)
  tab = open_theater()
  skate(tab, [(130, 440)])
  play_first_act_to_ending(tab)
  expect tab.texts(css("#roses .won")) == ["All 4 props", "6 scene changes, par 6"]
  expect tab.count(css("#roses li")) == 3
  expect tab.count(css("#unkept")) == 0
  tab.reload()
  expect roses_on_playbill(tab) == [2, 0, 0, 0]

  // With an entry for each act, later roses need no more room.
  expect tab.stored(:local, saved_as.scrapbook)
    == `{"roses":{"year":2,"voyage":0,"crossing":0,"finale":0}}`
  kept = keepsake.from_text(:act(:year), tab.stored(:local, saved_as.act_route(:year)) else "")
  expect kept?.bumps == 1
}

test "a worse performance doesn't replace a better one from another tab" {
  set_time_limit(180s)
  tab = open_theater()
  skate(tab, into_summer)
  tab.store(:local, saved_as.scrapbook, `{"roses":{"year":3,"crossing":1}}`, is_heard: false)
  play_first_act_to_ending(tab)
  expect tab.texts(css("#roses li:not(.won)")).has("8 scene changes, par 6")

  // Nor does that tab's route replace the one that this ending shows.
  keep_par_run(tab, :year)
  expect tab.count(css("#strip .caption")) == 9
  tab.click("Skate it again")
  expect roses_on_playbill(tab) == [3, 0, 1, 0]
  expect tab.texts(css("#tally")) == ["0 scene changes, par 6 · 0 bumps"]
}

test "a scrapbook that can't be read counts as empty" {
  tab = open_theater()
  tab.store(:local, saved_as.scrapbook, `{"roses":{"year":900}}`)
  tab.reload()
  expect roses_on_playbill(tab) == [0, 0, 0, 0]
}

test "with no room for a route, the ending shows it and says so, and no roses are lost" {
  set_time_limit(180s)
  tab = open_theater()
  tab.store(:local, saved_as.scrapbook, `{"roses":{"year":1,"crossing":3}}`)
  tab.set_storage_full(true)
  play_first_act_to_ending(tab)
  expect tab.count(css("#strip .caption")) == 7 and tab.count(css("#roses .won")) == 3
  expect tab.texts(css("#unkept")) == ["There was no room to save this route, so it wasn't kept."]
  expect tab.texts(css(".toast span")) == ["Your changes couldn't be saved on this device."]

  // It lasts for this visit, whatever another tab saves.
  tab.set_storage_full(false)
  keep_par_run(tab, :voyage)
  expect tab.count(css("#unkept")) == 1 and tab.count(css("nav .strip")) == 2
  tab.reload()
  expect roses_on_playbill(tab) == [1, 0, 3, 0] and tab.count(css("nav .strip")) == 1
}

test "a route that's too large for the room that's left doesn't cost the roses that it won" {
  set_time_limit(180s)
  tab = open_theater()

  // Chromium has room for 5,242,880 characters.
  tab.store(:local, "clutter", "x".repeat(5_242_000))
  play_first_act_to_ending(tab)
  expect tab.count(css("#unkept")) == 1 and tab.stored(:local, saved_as.act_route(:year)) is none
  tab.reload()
  expect roses_on_playbill(tab) == [3, 0, 0, 0]
}

// Fills Chromium's 5,242,880 characters to the last one.
fn fill_storage(tab: BrowserTab) {
  used = tab.stored_keys(:local).sum(key => key.size + (tab.stored(:local, key)?.size else 0))
  tab.store(:local, "clutter", "x".repeat(5_242_880 - used - "clutter".size))
}

fn encores_with_routes(tab: BrowserTab) -> List<Text> {
  tab.stored_keys(:local)
    .filter(key => key.starts_with(saved_as.any_encore_route))
    .map(key => Text(key.cut_last('/').1 else ""))
}

test "encores' routes give way to an act's roses and route, oldest first" {
  set_time_limit(180s)
  tab = open_theater()
  keep_encores(tab, [1, 2, 3])
  books = [1, 2, 3].flat_map(it => [saved_as.encore_roses(it), saved_as.encore_ink(it)])
  before = books.map(key => tab.stored(:local, key))
  oldest = tab.stored(:local, saved_as.encore_route(1, 1)) else panic("it was just stored")
  fill_storage(tab)
  play_first_act_to_ending(tab)
  expect tab.count(css("#unkept")) == 0 and tab.count(role(:alert)) == 0
  expect tab.count(css(".toast")) == 0
  tab.reload()
  expect roses_on_playbill(tab) == [3, 0, 0, 0] and tab.is_visible("Act I's strip")
  expect books.map(key => tab.stored(:local, key)) == before

  // The oldest leaves room enough, so no more go.
  expect (tab.stored(:local, saved_as.act_route(:year))?.size else 0) + 100 < oldest.size
  expect encores_with_routes(tab) == ["2", "3"]
}

test "they give way to ink too" {
  set_time_limit(120s)
  tab = open_theater("/#encore-1")
  keep_encores(tab, [3, 2])
  fill_storage(tab)
  skate(tab, past_willow)
  tab.reload()
  expect arrows_on_map(tab) == ["Willow: Winter to Summer"] and encores_with_routes(tab) == ["2"]
}

test "an encore with no room for its route says so, and keeps its roses" {
  set_time_limit(180s)
  tab = open_theater("/#encore-1")
  tab.store(:local, "clutter", "x".repeat(5_242_000))
  play_encore_to_ending(tab, 1)
  expect tab.count(css("#unkept")) == 1 and tab.count(css("#strip .caption")) == 7
  expect tab.stored(:local, saved_as.encore_roses(1)) == "3" and encores_with_routes(tab) == []
}
