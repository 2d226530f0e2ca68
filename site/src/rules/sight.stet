// What she sees. The seams, and her lines of sight past the trunks, cut the ice into panes. She
// would make the same turns on her way to any point of a pane, so each shows a single scene.
import vectors { vec2 }
import ./polygon { Polygon }
import ./rink { Vector }
import ./scenes { Scene }
import ./stage { Place, Stage }
import ./turns { Turn, Way, Winding }

pub data Pane { scene: Scene, outline: Polygon }

// A stretch of a line that runs across the stage.
pub data Span { left: F64, right: F64 }

// The part of it that's within `reach` of x.
pub fn Span.near(self, x: F64, reach: F64) -> Span? {
  (left, right) = (max(@left, x - reach), min(@right, x + reach))
  if left < right { Span { left, right } } else { none }
}

// A piece of the ice, and her winding if she were to skate straight to it.
data Patch { winding: Winding, outline: Polygon }

pub fn panes(stage: Stage, place: Place) -> List<Pane> {
  eye = place.point.units()
  ice = polygon.rectangle(rink.width, rink.depth)
  var patches: List<Patch> = [Patch { winding: place.winding, outline: ice }]

  // A line of sight passes the nearer trees first.
  for trunk in stage.grove.trunks.sorted_by(trunk => (trunk.foot.x - place.point.x).abs()) {
    way: Way = if place.point.x < trunk.foot.x { :clockwise } else { :counterclockwise }
    turn = Turn { tree: trunk.tree, way }
    patches = patches.flat_map(patch => patch.cut_by_tree(eye, trunk.foot.units(), turn))
  }

  patches.map(patch => Pane {
    scene: stage.scene_at(Place { ..place, winding: patch.winding }),
    outline: patch.outline,
  })
}

// Cuts a patch into what's short of the tree, what's seen in front of it and what's seen behind it.
fn Patch.cut_by_tree(self, eye: Vector, foot: Vector, turn: Turn) -> List<Patch> {
  sign = if turn.way == :clockwise { 1.0 } else { -1.0 }
  away = vec2(sign, 0.0)
  downstage = (foot - eye).perpendicular() * sign
  beyond = @outline.part_facing(away, foot)
  pieces = [
    Patch { winding: @winding, outline: @outline.part_facing(-away, foot) },
    Patch { winding: @winding, outline: beyond.part_facing(downstage, foot) },
    Patch { winding: @winding.after([turn]), outline: beyond.part_facing(-downstage, foot) },
  ]
  pieces.filter(piece => not piece.outline.is_empty())
}

// Where a scene shows at one depth. Anything upright, even the backdrop, shows just above the
// stretch of ice that it stands on.
pub fn spans(panes: [Pane], scene: Scene, y: F64) -> List<Span> {
  pieces = panes
    .filter(pane => pane.scene == scene)
    .filter_map(pane => pane.outline.extent_at(y))
    .sorted_by(((left, _)) => left)

  var joined = List<Span>()
  for (left, right) in pieces {
    if joined.last() is some(last) and left - last.right < polygon.sliver {
      joined[joined.size - 1].right = right
    } else {
      joined.push(Span { left, right })
    }
  }

  joined
}

// The edges that two panes of different scenes share. Each runs toward the backdrop.
pub fn borders(panes: [Pane]) -> List<(Vector, Vector)> {
  var found = List<(Vector, Vector)>()
  for i, pane in panes {
    for other in panes[..i] {
      if pane.scene != other.scene and pane.outline.edge_with(other.outline) is some((a, b)) {
        found.push(if a.y > b.y { (a, b) } else { (b, a) })
      }
    }
  }

  found
}
