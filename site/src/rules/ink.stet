// The arrows of a map, and which of them she has found by skating.
import json { Json }
import ./performance { Performance }
import ./route { Route }
import ./scenes { Scene }
import ./stage { Stage }
import ./turns { Tree, Turn }

pub data Arrow { tree: Tree, from: Scene, to: Scene }

// A clockwise turn round its tree really does lead from the one scene to the other.
pub fn Arrow.is_true(self, stage: Stage) -> Bool {
  @from != @to and stage.leads(@from, Turn { tree: @tree, way: :clockwise }) == @to
}

// All that a full map has.
pub fn every_arrow(stage: Stage) -> List<Arrow> {
  stage.rings.flat_map(ring => ring.scenes.map(from => Arrow {
    tree: ring.tree,
    from,
    to: stage.leads(from, Turn { tree: ring.tree, way: :clockwise }),
  }))
}

// The arrows that an encore's map shows, out of those that were skated or saved.
pub fn shown(stage: Stage, inked: Set<Arrow>) -> Set<Arrow> {
  claim every arrow: Arrow {
    result.has(arrow) == (inked.has(arrow) and arrow.is_true(stage))
  }

  var found = copy inked
  found.retain(arrow => arrow.is_true(stage))
  found
}

// The arrows that she has gone along in this performance, either way.
pub fn skated(now: Performance) -> Set<Arrow> {
  claim every arrow: Arrow {
    result.has(arrow) == any i in 0..now.route.turns.size { inks(now.route, i, arrow) }
  }

  // So `shown` never leaves one of them out.
  claim every arrow in result { arrow.is_true(now.script.stage) }

  var found = Set<Arrow>()
  for i, turn in now.route.turns {
    (left, entered) = (now.route.legs[i].scene, now.route.legs[i + 1].scene)
    if left == entered { continue }
    (from, to) = if turn.way == :clockwise { (left, entered) } else { (entered, left) }
    found.add(Arrow { tree: turn.tree, from, to })
  }

  found
}

// Her turn at this index went clockwise along the arrow, or counterclockwise against it.
spec fn inks(route: Route, at: Int, arrow: Arrow) -> Bool {
  change = (route.legs.get(at)?.scene, route.turns.get(at), route.legs.get(at + 1)?.scene)
  along = (some(arrow.from), some(Turn { tree: arrow.tree, way: :clockwise }), some(arrow.to))
  against =
    (some(arrow.to), some(Turn { tree: arrow.tree, way: :counterclockwise }), some(arrow.from))
  arrow.from != arrow.to and (change == along or change == against)
}

data SavedInk { arrows: List<(Tree, Scene, Scene)> }
SavedInk is Json { is_saved = true }

pub fn to_text(inked: Set<Arrow>) -> Text {
  claim from_text(result) is some(again)
    and every arrow: Arrow { again.has(arrow) == inked.has(arrow) }

  json.encode(SavedInk { arrows: inked.map(it => (it.tree, it.from, it.to)) })
}

// This is none if the text is unreadable.
pub fn from_text(text: Str) -> Set<Arrow>? {
  saved = try json.try_decode<SavedInk>(text)
  Set.of(saved.arrows.map(((tree, from, to)) => Arrow { tree, from, to }))
}
