// Whole acts, skated by hand in the fewest turns. Each `skate` is one errand. Playing "to the
// ending" also waits for the strip to open and unfold.
import test_tabs { BrowserTab, wait }
import ./audience { drawn_y, fetch_at, skate, theater, whisper }
import ./rules/acts { Act }
import ./rules/coach { skate_through }
import ./rules/encores { Encore }
import ./rules/ink
import ./rules/keepsake
import ./rules/performance { Performance }
import ./rules/understudy
import ./saved_as

// Leaves the understudy's run of an act in the browser, as an earlier visit would have.
pub fn keep_par_run(tab: BrowserTab, act: Act) {
  tab.store(:local, saved_as.act_route(act), keepsake.to_text(understudy.perform(:act(act))))
}

// Leaves the understudy's roses, ink and route of each of these encores, finished in this order.
pub fn keep_encores(tab: BrowserTab, finished: [Encore]) {
  for i, encore in finished {
    done = understudy.perform(:encore(encore))
    tab.store(:local, saved_as.encore_roses(encore), "3")
    tab.store(:local, saved_as.encore_ink(encore), ink.to_text(ink.skated(done)))
    tab.store(:local, saved_as.encore_route(i + 1, encore), keepsake.to_text(done))
  }
}

// Drags her through an encore by the turns that are hinted. If the hints are on, it reads them.
pub fn play_encore_to_ending(tab: BrowserTab, encore: Encore) {
  has_hints = tab.attribute("Hints", "aria-pressed") == "true"
  for i, lead in understudy.leads(:encore(encore)) {
    tab.point_at(theater, lead.spot.x, drawn_y(lead.spot.y))
    if i == 0 { tab.pointer_down() }
    wait(100ms * lead.tenths)
    if has_hints { expect whisper(tab) == lead.prompt }
  }

  tab.pointer_up()
  wait(15s)
}

pub fn play_first_act_to_ending(tab: BrowserTab) {
  play_first_act_to_last_prop(tab)
  wait(12s)
}

// She goes clockwise for the first prop and the last, and counterclockwise for the others.
pub fn play_first_act_to_last_prop(tab: BrowserTab) {
  skate(tab, [(380, 170), (810, 110)])
  skate(tab, [(380, 170), (380, 350), (580, 350), (580, 170), (380, 170), (400, 340), (850, 370)])
  skate(tab, [(600, 300), (580, 170), (380, 170), (130, 400)])
  skate(tab, [(380, 170), (580, 170), (580, 340), (380, 340), (380, 170), (580, 170), (560, 380)])
  fetch_at(tab, 120, 190)
}

pub fn play_last_act_to_ending(tab: BrowserTab) {
  round_birch: List<(F64, F64)> = [(185, 370), (180, 150), (350, 150)]
  round_oak: List<(F64, F64)> = [(380, 370), (380, 180), (580, 180), (580, 370)]
  skate(tab, [(380, 180), (780, 140), (780, 300), (620, 300), (600, 80)])
  skate(tab, [(780, 140), (780, 380)] + round_birch + [(340, 340), (110, 420)])
  skate(tab, round_birch + [(780, 150), (780, 380), (180, 380), (170, 150), (110, 110)])
  skate(
    tab,
    [(200, 380), (620, 380), (620, 150), (780, 150), (780, 370)]
      + round_birch
      + [(380, 380), (850, 420)],
  )
  skate(tab, round_birch + [(580, 180), (580, 370)] + round_oak + [(130, 380)])
  skate(tab, round_oak + round_oak + [(180, 380), (120, 190)])
  wait(20s)
}

// On the Reef, this goes round the bare birch and back.
const second_act: List<(F64, F64)> = [
  (320, 370), (180, 370), (180, 170), (600, 160), (780, 160), (850, 190),
  (600, 160), (340, 200), (320, 370), (180, 370), (180, 170), (340, 170), (330, 370), (110, 420),
  (190, 340), (190, 170), (600, 170), (780, 160), (780, 340), (850, 420),
  (630, 340), (630, 170), (780, 200), (780, 340), (620, 340), (370, 80),
  (630, 170), (780, 200), (780, 340), (620, 340), (600, 80),
]

pub fn play_second_act_to_ending(tab: BrowserTab) {
  skate(tab, second_act)
  wait(10s)
}

// Leaves the same run in the browser, with this many more circles round that birch.
pub fn keep_dizzy_run(tab: BrowserTab, circles: Size) {
  round_birch: List<(F64, F64)> = [(780, 160), (780, 340), (630, 340), (630, 160)]
  detour = List.filled(circles, round_birch).flat_map(it => it)
  var show = Performance(:act(:voyage))
  skate_through(edit show, second_act[..4] + detour + second_act[4..], ticks: 360)
  tab.store(:local, saved_as.act_route(:voyage), keepsake.to_text(show))
}
