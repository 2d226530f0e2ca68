// The panels of the paper strip, in the order that she skated them.
import ./acts { Act }
import ./performance { Performance }
import ./route { Leg }
import ./turns { Turn }

// A leg's `exit` is the turn that she left it by, which an act's last leg doesn't have.
pub type Panel = title(Act) | leg(act: Act, leg: Leg, exit: Turn?)

pub fn panels(performance: Performance) -> List<Panel> {
  claim result.size == performance.route.legs.size + 1
  claim every i, leg in performance.route.legs {
    result[i + 1] == Panel.leg(performance.act, leg, performance.route.turns.get(i))
  }

  var strip: List<Panel> = [:title(performance.act)]
  for i, leg in performance.route.legs {
    strip.push(:leg(performance.act, leg, performance.route.turns.get(i)))
  }

  strip
}
