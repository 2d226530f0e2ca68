// The performance that's on the stage, and the clock that runs it.
import ../rules/directions
import ../rules/ink
import ../rules/performance { Cue, Performance }
import ../rules/routines { Routine }
import ../rules/scenes { Scene }
import ../rules/sight
import ../rules/skater { tick_seconds }
import ../rules/tune
import ./address_bar
import ./controls
import ./dialogs
import ./encore_book
import ./music_box
import ./scrapbook

// A hidden tab gets no frames, so a longer gap than this counts as this.
const longest_frame_seconds = 0.1

const time_aloft: Duration = 1300ms
const time_for_curtains: Duration = 1800ms

pub var now = Performance(address_bar.requested())

// How many times a routine has been begun. The curtains open afresh for each.
pub var takes = 0

// The prop that she has only just fetched, and is holding aloft.
pub var trophy: Scene? = none

// A view that reads one of these is left alone until that part changes.
pub live routine = @now.routine
pub live script = @routine.script()
pub live place = @now.skater.place
pub live scene = @now.scene()
pub live panes = sight.panes(@script.stage, @place)
pub live scenes_in_sight = Scene.all.filter(it => @panes.any(pane => pane.scene == it))
pub live obstacles_in_sight = @script.stage.obstacles.filter(it => @scenes_in_sight.has(it.scene))
pub live fresh_tracks = @now.route.latest(130)
live pin = tune.pin_at(@script.stage.grove, @place.point)
pub live is_over = @now.is_over()
pub live errand = @now.errand()
pub live errands_left = @now.errands_left()
pub live scene_changes = @now.route.scene_changes()
pub live can_take_back = @now.can_take_back()
pub live par = directions.fewest_turns(@script)

// The run is over, and the curtains have had time to close.
pub live has_bowed = @is_over and not take_a_bow.running

live changes_of_address = address_bar.watch(@routine, on.request: ask_to_begin(value))

pub fn take_back() {
  if not @can_take_back or dialogs.is_any_open { return }
  @now.take_back()
  controls.release_all()
}

pub fn begin(chosen: Routine) {
  @now = Performance(chosen)
  @takes += 1
  @trophy = none
  take_a_bow.stop()
  dialogs.close_all()
  controls.release_all()
  address_bar.update(@routine)
}

pub action ask_to_begin(chosen: Routine) {
  skip if running

  if not @now.basket.is_empty() and not @is_over {
    agrees = await dialogs.ask_to_put_props_back(chosen)

    // The question may have come from a change of address.
    if not agrees { return address_bar.update(@routine) }
  }

  begin(chosen)
}

task run_clock {
  run while not @is_over and not dialogs.is_any_open

  var last_frame = await Window.next_frame(), seconds_due = 0.0
  loop {
    frame = await Window.next_frame()
    seconds_due += min((frame - last_frame) / 1000.0, longest_frame_seconds)
    last_frame = frame
    while seconds_due >= tick_seconds and not @now.is_over() {
      seconds_due -= tick_seconds
      tick()
    }
  }
}

fn tick() {
  turns_before = @now.route.turns.size
  cues = @now.tick(controls.steer(@now.script.stage, @now.skater))
  if @now.route.turns.size > turns_before and @now.routine is :encore(encore) {
    encore_book.add_ink(encore, ink.skated(@now))
  }

  for cue in cues { react_to(cue) }
}

task crank_music_box {
  restart on @pin

  music_box.play_pin(@scene, @pin else return)
}

fn react_to(cue: Cue) {
  match cue {
    :bumped => music_box.play_thud()
    :fetched(found) => {
      music_box.play_fanfare(found)
      hold_aloft(found)
      if @is_over { take_a_bow() }
    }
  }
}

action hold_aloft(found: Scene) {
  restart if running

  @trophy = found
  await sleep(time_aloft)
  @trophy = none
}

action take_a_bow() {
  restart if running

  scrapbook.record(@now)
  controls.release_all()
  await sleep(time_for_curtains)
  dialogs.open_curtain_call()
}
