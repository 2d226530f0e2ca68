// What she sees: a pane for each region of the ice, which shows a single scene.
import ./polygon
import ./regions { Region }
import ./rink { Point, Vector }
import ./scenes { Scene }
import ./stage { Place, Stage }

pub data Pane { scene: Scene, region: Region }

// A stretch of a line that runs across the stage.
pub data Span { left: F64, right: F64 }

// The part of it that's within `reach` of x.
pub fn Span.near(self, x: F64, reach: F64) -> Span? {
  (left, right) = (max(@left, x - reach), min(@right, x + reach))
  if left < right { Span { left, right } } else { none }
}

pub fn panes(stage: Stage, place: Place) -> List<Pane> {
  // Each pane shows the scene that she'd be in if she skated straight to any point of its region.
  claim every pane in result {
    every point: Point {
      if pane.region.has(point) { pane.scene == stage.scene_at(stage.reach(place, point)) }
    }
  }

  // Each region has one pane, unless its outline is empty.
  claim identical(
    result.map(pane => pane.region),
    regions.seen_from(stage.grove, place.point).filter(region => not region.outline.is_empty()),
  )

  regions.seen_from(stage.grove, place.point)
    .filter(region => not region.outline.is_empty())
    .map(region => Pane {
      scene: stage.scene_at(Place { ..place, winding: place.winding.after(region.turns) }),
      region,
    })
}

// Where a scene shows at one depth. Anything upright, even the backdrop, shows just above the
// stretch of ice that it stands on.
pub fn spans(panes: [Pane], scene: Scene, y: F64) -> List<Span> {
  pieces = panes
    .filter(pane => pane.scene == scene)
    .filter_map(pane => pane.region.outline.extent_at(y))
    .sorted_by(((left, _)) => left)

  var joined = List<Span>()
  for (left, right) in pieces {
    if joined.last() is some(last) and left - last.right < polygon.sliver {
      joined[joined.size - 1].right = right
    } else {
      joined.push(Span { left, right })
    }
  }

  joined
}

// The edges that two panes of different scenes share. Each runs toward the backdrop.
pub fn borders(panes: [Pane]) -> List<(Vector, Vector)> {
  var found = List<(Vector, Vector)>()
  for i, pane in panes {
    for other in panes[..i] {
      if pane.scene != other.scene
          and pane.region.outline.edge_with(other.region.outline) is some((a, b)) {
        found.push(if a.y > b.y { (a, b) } else { (b, a) })
      }
    }
  }

  found
}
