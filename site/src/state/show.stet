// The performance that's on the stage, and the clock that runs it.
import widgets/dialog
import ../rules/acts { Act }
import ../rules/directions
import ../rules/performance { Performance }
import ../rules/prompter
import ../rules/scenes { Scene }
import ../rules/sight
import ../rules/skater { tick_seconds }
import ./controls

// A hidden tab gets no frames, so a longer gap than this counts as this.
const longest_frame_seconds = 0.1

pub var now = Performance(Act.year)

// How many times an act has been begun. The curtains open afresh for each.
pub var takes = 0
pub var wants_hints = true

// A view that reads one of these is left alone until that part changes.
pub live act = @now.act
pub live script = @act.script()
pub live place = @now.skater.place
pub live scene = @now.scene()
pub live panes = sight.panes(@script.stage, @place)
pub live scenes_in_sight = Scene.all.filter(it => @panes.any(pane => pane.scene == it))
pub live obstacles_in_sight = @script.stage.obstacles.filter(it => @scenes_in_sight.has(it.scene))
pub live fresh_tracks = @now.route.latest(130)
pub live errand = @now.errand()
pub live errands_left = @now.errands_left()
pub live turn_count = @now.route.turns.size
pub live par = directions.fewest_turns(@script)
pub live hint = if @wants_hints { prompter.hint(@now) } else { none }
pub live prompt = prompter.line(@now, @hint)

pub fn toggle_hints() { @wants_hints = not @wants_hints }

pub fn begin(chosen: Act) {
  if chosen != @act { @wants_hints = chosen == :year }
  @now = Performance(chosen)
  @takes += 1
  controls.release_all()
}

pub action ask_to_begin(chosen: Act) {
  skip if running

  if not @now.basket.is_empty() and not @now.is_over() {
    controls.release_all()
    agrees = await dialog.confirm(
      "Put the props back?",
      detail: "Act {chosen.numeral} will start from its beginning.",
      accept: "Put them back",
      decline: "Keep skating",
    )
    if not agrees { return }
  }

  begin(chosen)
}

task run_clock {
  run while not @now.is_over() and not ask_to_begin.running

  var last_frame = await Window.next_frame(), seconds_due = 0.0
  loop {
    frame = await Window.next_frame()
    seconds_due += min((frame - last_frame) / 1000.0, longest_frame_seconds)
    last_frame = frame
    while seconds_due >= tick_seconds and not @now.is_over() {
      seconds_due -= tick_seconds
      steering = controls.steer(@now.skater)
      _ = @now.tick(steering)
    }
  }
}
