// A finished performance, as it's saved.
import json { Json }
import ./acts { Act }
import ./performance { Performance }
import ./rink { Across, Down, Point }

// Her turns, her scenes and her props aren't saved, so they can't disagree with her path. They're
// worked out from it again.
data Keepsake { path: List<(Across, Down)>, bumps: Int }
Keepsake is Json { is_saved = true }

pub fn to_text(done: Performance) -> Text {
  json.encode(Keepsake { path: done.route.path().map(it => (it.x, it.y)), bumps: done.bumps })
}

// This is none if the text is unreadable, or isn't a whole run of the act by the game's rules.
pub fn from_text(act: Act, text: Str) -> Performance? {
  claim if result is some(done) {
    done.act == act and done.route.props() == act.script().errands
  }

  saved = try json.try_decode<Keepsake>(text)
  Performance.retraced(act, saved.path.map(((x, y)) => Point { x, y }), saved.bumps)
}
