import test_tabs { BrowserTab, css }
import ../audience { open_theater, skate }
import ../paths { to_the_sun_hat }

with test_tabs

const refusal = "Encores go from 1 to 999."

fn playing(tab: BrowserTab) -> (Text, Text) { (tab.texts(css("aside h2")).join(""), tab.address()) }

test "an encore's address begins it, and lasts until an act is begun" {
  tab = open_theater(each("/#encore-37", "/#encore-037"))
  expect playing(tab) == ("Encore 37", "/#encore-37") and not tab.is_visible(refusal)
  tab.click("Start over")
  tab.reload()
  expect playing(tab) == ("Encore 37", "/#encore-37")
  tab.click("Act II")
  expect playing(tab) == ("Sea and Sky", "/")
}

test "an address with no such encore begins Act I, and says why" {
  tab = open_theater("/#encore-{each("0", "1000", "x")}")
  expect playing(tab) == ("The Turning Year", "/") and tab.is_visible(refusal)
}

test "the rest of the address is left alone" {
  tab = open_theater("/?from=ann#top")
  tab.click("Act II")
  expect playing(tab) == ("Sea and Sky", "/?from=ann#top") and not tab.is_visible(refusal)
  tab.visit("/?from=ann#encore-2")
  expect playing(tab) == ("Encore 2", "/?from=ann#encore-2")
  tab.click("Act II")
  expect playing(tab) == ("Sea and Sky", "/?from=ann")
}

test "changing the address during a visit asks first if she has fetched anything" {
  set_time_limit(120s)
  tab = open_theater()
  skate(tab, to_the_sun_hat)
  tab.visit("/#encore-5")
  tab.click("Keep skating")
  expect playing(tab) == ("The Turning Year", "/") and tab.count(css("#props .fetched")) == 1
  tab.visit("/#encore-5")
  tab.click("Put them back")
  expect playing(tab) == ("Encore 5", "/#encore-5")
  tab.visit("/#encore-6")
  tab.back()
  expect playing(tab) == ("Encore 5", "/#encore-5")
  tab.visit("/#encore-1000")
  expect playing(tab) == ("The Turning Year", "/") and tab.is_visible(refusal)
}
