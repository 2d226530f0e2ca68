// A finished performance, as it's saved.
import json { Json }
import ./performance { Performance }
import ./rink { Across, Down, Point }
import ./routines { Routine }

// Her turns, her scenes and her props aren't saved, so they can't disagree with her path. They're
// worked out from it again.
data Keepsake { path: List<(Across, Down)>, bumps: Int }
Keepsake is Json { is_saved = true }

pub fn to_text(done: Performance) -> Text {
  json.encode(Keepsake { path: done.route.path().map(it => (it.x, it.y)), bumps: done.bumps })
}

// This is none if the text is unreadable, or isn't a whole run of the routine by the game's rules.
pub fn from_text(routine: Routine, text: Str) -> Performance? {
  claim if result is some(done) {
    done.routine == routine and done.route.props() == routine.script().errands
  }

  saved = try json.try_decode<Keepsake>(text)
  Performance.retraced(routine, saved.path.map(((x, y)) => Point { x, y }), saved.bumps)
}
