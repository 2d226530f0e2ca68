import test_tabs { BrowserTab, css }
import ../audience { attribute, numbers_in, open_theater, skate, whisper }
import ../paths { to_the_sun_hat }

with test_tabs

test "the prompter talks her through the first act" {
  tab = open_theater()
  expect whisper(tab) == "The sun hat is in Summer. Circle the oak clockwise."
  skate(tab, [(120, 190)])
  expect whisper(tab) == "Not yet! The sun hat comes before the kite."
  skate(tab, [(600, 160)])
  expect whisper(tab) == "This is the place. Fetch the sun hat!"
  expect tab.count(css("#hint")) == 0
  skate(tab, [(810, 110)])
  expect whisper(tab) == "The mitten is in Winter. Circle the oak clockwise."
}

test "the arrow turns round when the other way is shorter" {
  tab = open_theater()
  expect numbers_in(attribute(tab, "#hint", "transform")) == [480, 461.2, 1, 0.62]
  skate(tab, to_the_sun_hat + [(380, 160)])
  expect whisper(tab) == "The mitten is in Winter. Circle the oak counterclockwise."
  expect numbers_in(attribute(tab, "#hint", "transform")) == [480, 461.2, -1, 0.62]
}

test "later acts give hints only when asked" {
  tab = open_theater()
  tab.click("Act II")
  expect whisper(tab) == "The seashell is on the Reef."
  tab.click("Hints")
  expect whisper(tab) == "The seashell is on the Reef. Circle the willow clockwise."
  expect numbers_in(attribute(tab, "#hint", "transform"))[0] == 250.0
  tab.press("h")
  expect tab.count(css("#hint")) == 0
}

fn has_hints_in(tab: BrowserTab, numeral: Str) -> Bool {
  tab.click("Act {numeral}")
  is_drawn = tab.count(css("#hint")) == 1
  expect tab.attribute("Hints", "aria-pressed") == "{is_drawn}"
  is_drawn
}

test "until the player chooses, hints are on in the first act alone" {
  tab = open_theater()
  expect ["II", "I", "III", "IV"].map(act => has_hints_in(tab, act)) == [false, true, false, false]
  tab.reload()
  expect has_hints_in(tab, "I")
}

test "the choice of hints lasts through acts and visits" {
  tab = open_theater()
  tab.click("Act II")
  tab.click("Hints")
  expect has_hints_in(tab, "III")
  tab.reload()
  expect has_hints_in(tab, "IV")
  tab.click("Hints")
  expect not has_hints_in(tab, "I")
  tab.reload()
  expect not has_hints_in(tab, "I")
}

test "hints can be turned off with no room to save that" {
  tab = open_theater()
  tab.set_storage_full(true)
  tab.click("Hints")
  expect not has_hints_in(tab, "I")
}
