// The player is told what goes wrong, and the notice never gets in a button's way.
import test_tabs { BrowserTab, css, wait }
import ../audience { arrows_found, open_theater, open_theater_after, scene_on_placard, skate }
import ../paths { past_willow, round_willow }
import ../walkthrough { keep_encores, keep_par_run, play_first_act_to_ending }

with test_tabs

const unsaved = "Your changes couldn't be saved on this device."
const no_room = "There's no room to save new ink or roses, so they only last for this visit."

// The page's toasts, and any notice of Stet's own.
const notice = css(".toast, #notices")

fn is_under_notice(tab: BrowserTab, button: Str) -> Bool {
  tab.bounding_boxes(notice).any(box => box.overlaps(tab.bounding_box(button)))
}

test "with storage full from the start, the ending says so, and its buttons are clear" {
  set_time_limit(300s)
  (width, height) = each((1280, 800), (390, 844))
  tab = open_theater_after(blank => {
    blank.set_storage_full(true)
    blank.resize(width, height)
  })

  play_first_act_to_ending(tab)
  expect tab.texts(css("#unkept")) == ["There was no room to save this route, so it wasn't kept."]
  expect tab.is_visible(unsaved)
  for button in ["Fold it up", "Skate it again", "On to Act II"] {
    box = tab.bounding_box(button)
    expect box.y + box.height <= F64(height) and not is_under_notice(tab, button)
  }

  tab.click("On to Act II")
  expect tab.texts(css("aside h2")) == ["Sea and Sky"]
}

// Each thing that brings a notice, apart from finishing an act.
table Cause   | words: Str {
  hints       | unsaved
  music       | unsaved
  ink         | no_room
  bad_address | "Encores go from 1 to 999."
}

fn Cause.bring_about(self, tab: BrowserTab) {
  match self {
    :hints => tab.press("h")
    :music => tab.press("m")
    :ink => skate(tab, past_willow)
    :bad_address => tab.visit("/#encore-1000")
  }
}

test "a choice that's saved brings no notice, and several that aren't bring just one" {
  tab = open_theater()
  for key in ["h", "m"] { tab.press(key) }
  expect tab.count(notice) == 0
  tab.set_storage_full(true)
  for key in ["h", "m"] { tab.press(key) }
  expect tab.count(notice) == 1 and tab.is_visible(unsaved)
  wait(16s)
  expect tab.count(notice) == 0

  // The first press goes back to the choice that's saved.
  for _ in 0..2 { tab.press("m") }
  expect tab.is_visible(unsaved)
}

test "the notice about ink goes by itself, and comes just once in a visit" {
  set_time_limit(120s)
  tab = open_theater_after(address: "/#encore-1", blank => blank.set_storage_full(true))
  skate(tab, past_willow)
  expect arrows_found(tab) == "1 of 8 arrows found" and tab.is_visible(no_room)
  wait(5s)
  expect tab.count(notice) == 0

  for spot in round_willow[2..] + past_willow {
    skate(tab, [spot])
    expect tab.count(notice) == 0
  }

  expect scene_on_placard(tab) == "Autumn" and arrows_found(tab) == "2 of 8 arrows found"
  tab.reload()
  expect arrows_found(tab) == "0 of 8 arrows found"
}

test "a notice of an unsaved choice or a bad address stays for 15 seconds" {
  cause = each(Cause.hints, Cause.music, Cause.bad_address)
  tab = open_theater()
  tab.set_storage_full(true)
  cause.bring_about(tab)
  wait(14s)
  expect tab.is_visible(cause.words)
  wait(2s)
  expect tab.count(notice) == 0
}

test "each bad address brings a notice of its own" {
  tab = open_theater("/#encore-0")
  wait(10s)
  tab.visit("/#encore-1000")
  wait(10s)
  expect tab.is_visible(Cause.bad_address.words)
}

// This points by way of what's round the button, since a step that names it would scroll it clear.
fn expect_clicks_reach(tab: BrowserTab, button: Str, within: Str) {
  (box, frame) = (tab.bounding_box(button), tab.bounding_box(css(within)))
  for across in [1.0, box.width / 2.0, box.width - 1.0] {
    tab.point_at(css(within), box.x + across - frame.x, box.y + box.height / 2.0 - frame.y)
    expect (button, tab.count(css("button:hover"))) == (button, 1)
    expect tab.name_of(css("button:hover")) == button
  }
}

// So low a window lets the playbill scroll under a notice that's at its top or at its foot.
test "no notice takes a click for a button that's scrolled under it, and each can be dismissed" {
  set_time_limit(400s)
  cause = each(Cause.all)
  tab = open_theater("/#encore-1")
  tab.resize(320, 330)
  keep_par_run(tab, :year)
  tab.set_storage_full(true)
  cause.bring_about(tab)
  expect tab.is_visible(cause.words)

  over = tab.bounding_box(notice)
  tab.scroll_by(css("#prompter"), 0, tab.bounding_box("Act I").y - over.y - 10.0)
  expect is_under_notice(tab, "Act I")
  for button in ["Act I", "Act I's strip", "Act II", "Act III", "Act IV", "Encores"] {
    expect_clicks_reach(tab, button, "html")
  }

  tab.click("Dismiss")
  expect not tab.is_visible(cause.words)
}

test "in any window, a notice leaves a dialog's buttons their clicks, and a strip's in view" {
  set_time_limit(400s)
  (width, height) = each((1280, 800), (390, 844), (320, 480), (844, 340), (667, 375))
  tab = open_theater_after(address: "/#encore-1000", blank => {
    keep_encores(blank, List.filled_by(10, i => i + 1))
    blank.resize(width, height)
  })

  tab.click("Encores")
  for button in ["Close", "Begin Encore 11", "Begin"] { expect_clicks_reach(tab, button, "dialog") }
  tab.click("Encore 1's strip")
  wait(5s)
  tab.scroll_by(css(".curtain-call"), 0, 1000)
  expect_clicks_reach(tab, "Fold it up", ".curtain-call")
  expect not is_under_notice(tab, "Fold it up")
}
