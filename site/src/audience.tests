// What the page tests do and see, in terms of places on the ice.
import test_tabs { BrowserTab, becomes_true, css, wait }

pub const theater = css("#theater")

// Tabs share their storage, unless they name different browsers.
pub fn open_theater(address: Str = "/", browser: Str = "tab") -> BrowserTab {
  open_theater_after(_ => {}, address: address, browser: browser)
}

// For a device or a storage that has to be set up before the page loads.
pub fn open_theater_after(
  prepare: fn(BrowserTab),
  address: Str = "/",
  browser: Str = "tab",
) -> BrowserTab {
  tab = test_tabs.open_blank_tab(browser: browser)
  prepare(tab)
  tab.visit(address)
  tab.set_frame_rate(10)
  tab
}

pub fn drawn_y(y: F64) -> F64 { 300.0 + y * 0.62 }

pub fn press_ice(tab: BrowserTab, x: F64, y: F64) {
  tab.point_at(theater, x, drawn_y(y))
  tab.pointer_down()
}

// Leads her to each place in turn, and lets her settle there.
pub fn skate(tab: BrowserTab, path: [(F64, F64)]) {
  for (x, y) in path {
    press_ice(tab, x, y)
    wait(3s)
    tab.pointer_up()
  }
}

// Leads her toward a prop, and returns at the frame in which she fetches it.
pub fn fetch_at(tab: BrowserTab, x: F64, y: F64) {
  fetched = tab.count(css("#props .fetched"))
  press_ice(tab, x, y)
  for _ in 0..50 {
    wait(100ms)
    if tab.count(css("#props .fetched")) > fetched { return tab.pointer_up() }
  }

  panic("she never fetched it")
}

// Clicks each place in turn, and lets her settle there.
pub fn click_through(tab: BrowserTab, path: [(F64, F64)]) {
  for (x, y) in path {
    press_ice(tab, x, y)
    tab.pointer_up()
    expect becomes_true(9s, () => tab.count(css(".target")) == 0)
    wait(2s)
  }
}

// Her scene and its ice, as in "Spring · smooth ice".
pub fn placard(tab: BrowserTab) -> Text { only_text(tab, "#placard") }

pub fn scene_on_placard(tab: BrowserTab) -> Text { only_text(tab, "#placard tspan") }

pub fn whisper(tab: BrowserTab) -> Text { only_text(tab, "#prompter") }

pub fn arrows_found(tab: BrowserTab) -> Text { only_text(tab, "#found") }

fn only_text(tab: BrowserTab, selector: Str) -> Text {
  [text] = tab.texts(css(selector)) else panic("there should be just one {selector}")
  text
}

// All that an open strip says and draws of her route.
pub data StripReading {
  panels: List<Text>,
  tracks: List<Text>,
  roses: List<Text>,
  roses_won: List<Text>,
}

pub fn read_strip(tab: BrowserTab) -> StripReading {
  panels = tab.texts(css("#strip li"))
  threads = List.filled_by(panels.size, i => "#strip li:nth-child({i + 1}) .thread")
  StripReading {
    panels,
    // A title has no track.
    tracks: threads.filter(it => tab.count(css(it)) > 0).map(it => attribute(tab, it, "d")),
    roses: tab.texts(css("#roses li")),
    roses_won: tab.texts(css("#roses .won")),
  }
}

// The names of the turns that are listed in an element, in order.
pub fn turns_in(tab: BrowserTab, list: Str) -> List<Text> {
  List.filled_by(
    tab.count(css("{list} .turn")),
    i => attribute(tab, "{list} > :nth-child({i + 1}) .turn", "aria-label"),
  )
}

// What a screen reader is told of the map's arrows, in order of their names.
pub fn arrows_on_map(tab: BrowserTab) -> List<Text> {
  List
    .filled_by(
      tab.count(css("#map .arrow")),
      i => attribute(tab, "#map .arrow:nth-child({i + 1})", "aria-label"),
    )
    .sorted()
}

pub fn hold(tab: BrowserTab, key: Str, time: Duration) {
  tab.key_down(key)
  wait(time)
  tab.key_up(key)
}

// Lets time pass while a key that's down repeats, once for each of `open_theater`'s frames.
pub fn keep_repeating(tab: BrowserTab, key: Str, time: Duration) {
  for _ in 0..time.ms() / 100 {
    tab.key_repeat(key)
    wait(100ms)
  }
}

pub fn attribute(tab: BrowserTab, selector: Str, name: Str) -> Text {
  tab.attribute(css(selector), name) else panic("{selector} has no {name}")
}

pub fn numbers_in(text: Str) -> List<F64> {
  var spaced = ""
  for c in text.chars {
    spaced.push_char(if c.is_digit() or c is '.' | '-' { c } else { ' ' })
  }

  spaced.words().list().filter_map(word => word.to_float())
}

// Where she's drawn, turned back into a place on the ice.
pub fn position(tab: BrowserTab) -> (F64, F64) {
  drawn = numbers_in(attribute(tab, "#skater", "transform"))
  (drawn[0], (drawn[1] - 300.0) / 0.62)
}

pub fn is_near(tab: BrowserTab, x: F64, y: F64, within: F64 = 3.0) -> Bool {
  (actual_x, actual_y) = position(tab)
  (actual_x - x).hypot(actual_y - y) < within
}

// Her scene, and the tally's count of scene changes.
pub fn progress(tab: BrowserTab) -> (Text, F64) {
  (scene_on_placard(tab), numbers_in(tab.texts(css("#tally")).join(""))[0])
}

pub fn expect_stands_still(tab: BrowserTab) {
  before = position(tab)
  wait(2s)
  expect position(tab) == before and tab.count(css(".target, .wobbling")) == 0
}
