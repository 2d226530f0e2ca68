// There are few enough encores to try them all.
import codec
import sha256
import ./stage { Stage }
import ./turns { Turn }

data Link { tree: Tree, from: Scene, to: Scene }

fn links(stage: Stage) -> List<Link> {
  Tree.all.flat_map(tree => Scene.all.filter_map(from => {
    to = stage.leads(from, Turn { tree, way: :clockwise })
    if to == from { none } else { some(Link { tree, from, to }) }
  }))
}

const far = 1000

// The fewest scene changes from a scene to each of the others. This shares nothing with the search
// that the game uses.
fn distances(usable: [Link], start: Scene) -> List<Int> {
  var found = List.filled(12, far)
  found[Int(start)] = 0
  for _ in 0..12 {
    for link in usable {
      (from, to) = (Int(link.from), Int(link.to))
      found[to] = min(found[to], found[from] + 1)
      found[from] = min(found[from], found[to] + 1)
    }
  }

  found
}

fn par_by(usable: [Link], script: Script) -> Int {
  var here = script.stage.opening, total = 0
  for errand in script.errands {
    total += distances(usable, here)[Int(errand)]
    here = errand
  }

  total
}

test "every encore has the trees, scenes, props and par of its row, and needs each tree" {
  set_time_limit(120s)
  for encore in 1..=999 {
    made = setting(encore)
    (stage, all) = (made.script.stage, links(made.script.stage))
    reached = Scene.all.filter(it => distances(all, stage.opening)[Int(it)] < far)
    trees = Tree.all.filter(tree => stage.grove.trunks.any(it => it.tree == tree))
    (props, par) = (made.script.errands.size, par_by(all, made.script))
    expect (encore, true)
      == (
        encore,
        match (trees.size, reached.size, props, par) {
          (2, 5..=6, 4, 6..=9) => encore <= 5
          (3, 7..=9, 5, 9..=13) => 6 <= encore <= 15
          (3, 10..=12, 6, 14..=20) => 16 <= encore
          else => false
        },
      )

    expect stage.grove.trunks.size == trees.size and directions.fewest_turns(made.script) == par
    expect made.script.errands[0] != stage.opening
    expect trees.all(tree => par_by(all.filter(it => it.tree != tree), made.script) > par)

    // Nothing is out of her reach, and the map has each scene once.
    expect all.all(it => trees.has(it.tree) and reached.has(it.from))
    expect made.grid.flat_map(row => row.filter_map(it => it)).sorted_by(it => Int(it)) == reached
  }
}

test "no two encores have the same arrows" {
  set_time_limit(120s)
  expect Set.of(List.filled_by(999, i => links(setting(i + 1).script.stage))).size == 999
}

fn describe(made: Setting) -> Text {
  stage = made.script.stage
  [
    stage.grove.trunks.map(it => "{it.tree.name} {it.foot.x} {it.foot.y}").join(", "),
    links(stage).map(it => "{it.tree.name} {it.from.name} {it.to.name}").join(", "),
    "{stage.opening.name} {made.script.entrance.x} {made.script.entrance.y}",
    made.script.errands.map(it => it.name).join(" "),
    made.grid.map(row => row.map(it => it?.name else "-").join(" ")).join(", "),
  ].join("; ")
}

// If this fails, players' ink and routes no longer fit. Mend the code, and leave the sum alone.
test "every encore is as it was when it was first given out" {
  set_time_limit(120s)
  all = List.filled_by(999, i => describe(setting(i + 1))).join("\n")
  expect codec.hex(sha256.sha256(all.bytes))
    == "56b47aa939872d9112489a6bc3007f1494f53ec8f9bb76fd6b75ed21f79d4b9a"
}
