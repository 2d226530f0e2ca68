// Where things go in the picture. The backdrop hangs above the horizon, and the ice lies below it,
// foreshortened. Nothing converges, so a seam stays exactly behind its upright trunk.
import vectors { vec2 }
import ../art/shapes { block, horizon }
import ../rules/rink { Point, Vector }
import ../rules/scenes { Scene }
import ../rules/sight { Pane, Span }

pub const foreshortening = 0.62
pub const width: F64 = rink.width
pub const height: F64 = horizon + rink.depth * foreshortening

pub fn project(on_ice: Vector) -> Vector { vec2(on_ice.x, horizon + on_ice.y * foreshortening) }

pub fn unproject(drawn: Vector) -> Vector { vec2(drawn.x, (drawn.y - horizon) / foreshortening) }

fn coordinates(on_ice: Vector) -> Text {
  drawn = project(on_ice)
  "{drawn.x.round_to(1)} {drawn.y.round_to(1)}"
}

// The transform that stands a cutout on the ice.
pub fn standing_at(on_ice: Vector) -> Text { "translate({coordinates(on_ice)})" }

pub fn line_through(on_ice: [Vector]) -> Text {
  if on_ice.is_empty() { "" } else { "M" + on_ice.map(coordinates).join("L") }
}

pub fn track(points: [Point]) -> Text { line_through(points.map(point => point.units())) }

// The cut edge between two scenes, which goes on up the backdrop if it gets that far.
pub fn wipe(from: Vector, to: Vector) -> Text {
  line_through([from, to]) + if to.y < 0.01 { "V0" } else { "" }
}

// The cut edges of something that stands at this depth. No obstacle or prop is taller than they
// are.
pub fn uprights(cuts: [F64], depth: F64) -> Text {
  foot = project(vec2(0.0, depth)).y.round()
  cuts.map(x => "M{x.round_to(1)} {foot - 100.0}V{foot + 40.0}").join("")
}

// Bands that run down from the top of the picture.
pub fn columns(spans: [Span], bottom: F64 = height) -> Text {
  spans.map(span => block(span.left, 0, span.right - span.left, bottom)).join("")
}

// The outline of all the ice and backdrop on which a scene shows.
pub fn window(panes: [Pane], scene: Scene) -> Text {
  ice = panes
    .filter(pane => pane.scene == scene)
    .map(pane => line_through(pane.region.outline.corners) + "Z")
  ice.join("") + columns(sight.spans(panes, scene, 0.0), bottom: horizon)
}
