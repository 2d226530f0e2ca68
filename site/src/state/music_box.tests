import test_tabs { BrowserTab, css }
import ../audience { open_theater, skate }
import ../paths { circle, into_summer }

type Listener {}

Listener is Speaker {
  fn play(self, _hertz: F64, _loudness: F64, _delay: F64, _seconds: F64) {}
}

with test_tabs, Speaker = Listener {}

// She circles the oak, bumps a beehive and fetches the sun hat.
fn make_every_sound(tab: BrowserTab) {
  skate(tab, circle + [(110, 260), (580, 350), (810, 110)])
  expect tab.texts(css("#props .fetched")) == ["Summer"]
  expect tab.texts(css("#tally")) == ["1 scene change, par 6 · 1 bump"]
}

test "with the music off nothing sounds, until it's turned on again" {
  set_time_limit(120s)
  tab = open_theater()
  tab.click("Music")
  make_every_sound(tab)
  expect Speaker.play.calls.size == 0

  tab.click("Music")
  skate(tab, [(580, 350), (380, 350)] + into_summer)
  expect Speaker.play.calls.size >= 10
}

test "with the music on, her circle, her bump and the prop each sound" {
  set_time_limit(120s)
  make_every_sound(open_theater())
  loudnesses = Speaker.play.calls.map(call => call.args.loudness)
  (pins, thuds, fanfare) = (0.06, 0.3, 0.12)
  expect loudnesses.count(it => it == pins) >= 12
  expect loudnesses.count(it => it == thuds) == 1 and loudnesses.count(it => it == fanfare) == 4
}
