import random
import vectors { vec2 }
import ./acts { Act }
import ./grove { Grove, Trunk }
import ./rink { point }
import ./routines { Routine }
import ./turns { Turn, Winding }
import ./understudy

fn panes_from(act: Act, x: F64, y: F64) -> List<Pane> {
  panes(act.script().stage, Place { point: point(x, y), winding: Winding() })
}

test "summer wipes across the backdrop as she rounds the oak" {
  expect spans(panes_from(:year, 480, 400), :summer, 0.0) == []
  expect spans(panes_from(:year, 380, 360), :summer, 0.0) == [Span { left: 480, right: 740 }]
  expect spans(panes_from(:year, 380, 260), :summer, 0.0) == [Span { left: 480, right: 960 }]
}

test "winter shows on the oak's other side" {
  seen = panes_from(:year, 580, 360)
  expect spans(seen, :winter, 0.0) == [Span { left: 220, right: 480 }]
  expect spans(seen, :spring, 0.0) == [Span { left: 0, right: 220 }, Span { left: 480, right: 960 }]
  expect spans(seen, :spring, 400.0) == [Span { left: 0, right: 960 }]
}

test "summer's border is her line of sight past the trunk" {
  ends = borders(panes_from(:year, 380, 360))
    .map(((from, to)) => (point(from.x, from.y), point(to.x, to.y)))
  expect ends == [(point(480, 260), point(740, 0))]
}

// The bounds are proved not to overlap. So if the outlines keep within them, and add up to the
// whole ice, then each fills its own region.
fn expect_outline_within_bounds(region: Region) {
  for half in region.bounds {
    inward = vec2(F64(half.across), F64(half.down)).normalize_or_zero()
    expect region.outline.corners.all(corner => (corner - half.origin.units()).dot(inward) > -1e-6)
  }
}

fn expect_panes_match_skating(stage: Stage, place: Place) {
  seen = panes(stage, place)
  for pane in seen { expect_outline_within_bounds(pane.region) }
  expect seen.sum(pane => pane.region.outline.area()).is_near(960.0 * 540.0, 0.01)

  var rng = random.new(place.point.x)
  for _ in 0..40 {
    target = point(rng.float() * 959.0, rng.float() * 539.0)
    (x, y) = (target.units().x, target.units().y)
    met = stage.scene_at(stage.reach(place, target))
    expect spans(seen, met, y).any(span => span.left - 1e-6 <= x <= span.right + 1e-6)

    // No other scene shows there as well.
    for other in Scene.all.filter(scene => scene != met) {
      expect not spans(seen, other, y).any(span => span.left + 1e-6 < x < span.right - 1e-6)
    }
  }
}

test "the panes cover the ice, and each shows what she'd meet there" (
  routine: Routine,
  eye: Point,
  turns: List<Turn>,
) {
  stage = routine.script().stage
  place = Place { point: eye, winding: Winding().after(turns) }
  if stage.solid_at(place) is none { expect_panes_match_skating(stage, place) }
}

test "that holds on a seam, and in line with two trunks" {
  eye = each(point(480, 100), point(479.99, 100), point(250, 400), point(100, 220), point(20, 140))
  expect_panes_match_skating(Act.finale.script().stage, Place { point: eye, winding: Winding() })
}

test "and with all three trunks in a row" {
  var stage = Act.finale.script().stage
  stage.grove = Grove {
    trunks: stage.grove.trunks.map(it => Trunk { ..it, foot: point(it.foot.units().x, 220) }),
  }

  eye = point(each(20.0, 360.0, 600.0, 940.0), each(219.99, 220.0, 220.01))
  expect_panes_match_skating(stage, Place { point: eye, winding: Winding() })
}

// Generated points lean toward the corner of the ice, from where little is behind a trunk.
test "that holds from all over the ice" {
  stage = each(understudy.repertoire).script().stage
  for x in 20..=940 by 115 {
    for y in 20..=520 by 40 {
      place = Place { point: point(F64(x), F64(y)), winding: Winding() }
      if stage.solid_at(place) is none { expect_panes_match_skating(stage, place) }
    }
  }
}
