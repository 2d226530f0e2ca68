import test_tabs { css, wait }
import ../audience { arrows_found, arrows_on_map, open_theater, skate }
import ../paths { past_oak, past_willow, round_willow }
import ../saved_as

with test_tabs

test "each turn inks its arrow, which stays through undoing, starting over and a reload" {
  set_time_limit(180s)
  tab = open_theater("/#encore-1")
  tab.click("Hints")
  expect arrows_on_map(tab) == [] and arrows_found(tab) == "0 of 8 arrows found"
  expect tab.count(css("#hint")) == 1 and tab.count(css(".sheet")) > 1

  skate(tab, round_willow)
  expect tab.texts(css("#map .here")) == ["Summer"]
  expect arrows_on_map(tab) == ["Willow: Winter to Summer"]
    and arrows_found(tab) == "1 of 8 arrows found"

  // The oak is bare in Summer.
  skate(tab, past_oak + [(330, 180), (390, 350)])
  skate(tab, round_willow.reversed())
  expect tab.texts(css("#map .here")) == ["Winter"]
  expect arrows_on_map(tab) == ["Willow: Winter to Summer"]

  skate(tab, round_willow.reversed())
  both: List<Text> = ["Willow: Autumn to Winter", "Willow: Winter to Summer"]
  expect tab.texts(css("#map .here")) == ["Autumn"] and arrows_on_map(tab) == both
  tab.click("Start over")
  expect arrows_on_map(tab) == both
  tab.reload()
  expect arrows_on_map(tab) == both and arrows_found(tab) == "2 of 8 arrows found"
  tab.visit("/#encore-2")
  expect arrows_on_map(tab) == [] and arrows_found(tab) == "0 of 6 arrows found"
}

test "two tabs that ink one encore at the same time both keep all of it" {
  set_time_limit(120s)
  (one, other) = (open_theater("/#encore-1"), open_theater("/#encore-1"))
  for tab in [one, other] { tab.key_down("up") }
  wait(1s)
  for tab in [one, other] { tab.key_up("up") }
  one.key_down("right")
  other.key_down("left")
  wait(3s)
  both: List<Text> = ["Oak: Fair to Winter", "Willow: Winter to Summer"]
  expect arrows_on_map(one) == both and arrows_on_map(other) == both
  one.reload()
  expect arrows_on_map(one) == both
}

test "ink that another tab saved unheard isn't written over" {
  tab = open_theater("/#encore-1")
  tab.store(:local, saved_as.encore_ink(1), `{"arrows":[["oak","winter","fair"]]}`, is_heard: false)
  skate(tab, past_willow)
  tab.reload()
  expect arrows_on_map(tab) == ["Oak: Winter to Fair", "Willow: Winter to Summer"]
}

test "spoiled ink is left out, and so is an arrow that isn't true" {
  tab = open_theater("/#encore-1")
  tab.store(:local, saved_as.encore_ink(2), "spoiled")
  tab.store(
    :local,
    saved_as.encore_ink(1),
    `{"arrows":[["oak","winter","fair"],["oak","winter","fair"],["willow","summer","winter"],["birch","winter","fair"],["oak","summer","summer"],["oak","moon","reef"]]}`,
  )
  tab.reload()
  expect arrows_on_map(tab) == ["Oak: Winter to Fair"]
    and arrows_found(tab) == "1 of 8 arrows found"
  tab.visit("/#encore-2")
  expect arrows_found(tab) == "0 of 6 arrows found"
}

test "with no room at all, ink lasts for the visit, and is saved once there's room" {
  set_time_limit(120s)
  tab = open_theater("/#encore-1")
  tab.set_storage_full(true)
  skate(tab, past_willow)
  expect tab.is_visible(
    "There's no room to save new ink or roses, so they only last for this visit."
  )
  tab.click("Start over")
  tab.set_storage_full(false)
  expect arrows_on_map(tab) == ["Willow: Winter to Summer"]
  skate(tab, past_oak)
  tab.reload()
  expect arrows_on_map(tab) == ["Oak: Fair to Winter", "Willow: Winter to Summer"]
}
