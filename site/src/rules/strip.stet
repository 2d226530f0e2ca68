// The panels of the paper strip, in the order that she skated them.
import ./acts { Act }
import ./performance { Performance }
import ./route { Leg }
import ./stage { led_to }
import ./turns { Turn }

// A leg's `exit` is the turn that she left it by, which an act's last leg doesn't have.
pub type Panel = title(Act) | leg(act: Act, leg: Leg, exit: Turn?)

fn panels(performance: Performance) -> List<Panel> {
  claim result.size == performance.route.legs.size + 1 and result[0] == Panel.title(performance.act)
  claim every i, leg in performance.route.legs {
    result[i + 1] == Panel.leg(performance.act, leg, performance.route.turns.get(i))
  }

  // Each panel has the scene that the turns before it lead to.
  claim every i in 1..result.size {
    result[i] is :leg(_, leg, _)
      and leg.scene == led_to(performance.script.stage, performance.route.turns[..i - 1])
  }

  var strip: List<Panel> = [:title(performance.act)]
  for i, leg in performance.route.legs {
    strip.push(:leg(performance.act, leg, performance.route.turns.get(i)))
  }

  strip
}

// The strip that ends an act. The last act's has the whole play, or as much as has been finished.
pub fn ending(act: Act, finished: Map<Act, Performance>) -> List<Panel> {
  claim if act != :finale { result == part_for(act, finished) }
  claim if act == :finale {
    result
      == part_for(:year, finished)
        + part_for(:voyage, finished)
        + part_for(:crossing, finished)
        + part_for(:finale, finished)
  }

  if act.next() is not none { return part_for(act, finished) }
  Act.all.flat_map(it => part_for(it, finished))
}

fn part_for(act: Act, finished: Map<Act, Performance>) -> List<Panel> {
  claim if finished.get(act) is some(done) { result == panels(done) } else { result.is_empty() }

  panels(finished.get(act) else return [])
}
