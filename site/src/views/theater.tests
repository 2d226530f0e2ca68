// Reads the whole picture back, and compares it with a plain model of what she'd meet.
import test_tabs { BrowserTab, css }
import ../art/colors
import ../audience {
  attribute, drawn_y, is_near, numbers_in, open_theater, position, scene_on_placard, skate,
}
import ../rules/acts { Script }
import ../rules/routines { Routine }
import ../rules/understudy
import ../rules/rink { point }
import ../rules/scenes { Scene }
import ../rules/sight { Pane }
import ../rules/stage { Place, Stage }
import ../rules/turns { Turn, Winding }

with test_tabs

// Where the page says that she is.
data Viewpoint { script: Script, scene: Scene, x: F64, y: F64 }

// Follows a straight line from her, and takes a turn at each trunk that it passes behind.
fn Viewpoint.meets(self, x: F64, y: F64) -> Scene {
  trunks = @script.stage.grove.trunks
  var scene = @scene
  for trunk in if x > @x { trunks } else { trunks.reversed() } {
    foot = trunk.foot.units()
    along = (foot.x - @x) / (x - @x)
    if 0.0 < along < 1.0 and @y + (y - @y) * along < foot.y {
      turn = Turn { tree: trunk.tree, way: if x > @x { :clockwise } else { :counterclockwise } }
      scene = @script.stage.leads(scene, turn)
    }
  }

  scene
}

// The page rounds her position, so this is none for a spot that's within two units of a border.
fn Viewpoint.surely_meets(self, x: F64, y: F64) -> Scene? {
  scene = @meets(x, y)
  corners = [(-2.0, -2.0), (2.0, -2.0), (2.0, 2.0), (-2.0, 2.0)]
  if corners.all(((across, down)) => @meets(x + across, y + down) == scene) { scene } else { none }
}

// One part of an SVG path, in the picture's coordinates.
data Shape { corners: List<(F64, F64)> }

fn shapes_in(path: Str) -> List<Shape> {
  path.split('M').list().filter(part => not part.is_empty()).map(part => {
    numbers = numbers_in(part)
    if part.has('h') and numbers is [x, y, across, down, _] {
      Shape { corners: [(x, y), (x + across, y), (x + across, y + down), (x, y + down)] }
    } else {
      Shape { corners: List.filled_by(numbers.size / 2, i => (numbers[2 * i], numbers[2 * i + 1])) }
    }
  })
}

// The heights at which its outline crosses an upright line.
fn Shape.crossings(self, x: F64) -> List<F64> {
  var heights = List<F64>()
  for i, (from_x, from_y) in @corners {
    (to_x, to_y) = @corners[(i + 1) % @corners.size]
    if (from_x <= x) != (to_x <= x) {
      heights.push(from_y + (to_y - from_y) * (x - from_x) / (to_x - from_x))
    }
  }

  heights
}

fn covers(shapes: [Shape], x: F64, y: F64) -> Bool {
  shapes.any(shape => shape.crossings(x).count(height => height < y) % 2 == 1)
}

// What an element is clipped to, which is nothing if it isn't drawn.
fn clip_of(tab: BrowserTab, selector: Str) -> List<Shape> {
  if tab.count(css(selector)) == 0 { return [] }
  clip = attribute(tab, selector, "clip-path").replace("url(", "").replace(")", "")
  shapes_in(attribute(tab, "{clip} path", "d"))
}

const columns: List<F64> = List.filled_by(48, i => F64(i) * 20.0 + 5.0)
const rows: List<F64> = List.filled_by(36, i => F64(i) * 15.0 + 5.0)

fn expect_sheets(tab: BrowserTab, eye: Viewpoint) {
  windows = Scene.all.map(scene => clip_of(tab, ".sheet[data-scene={scene.name}]"))
  for x in columns {
    // The backdrop shows the scene of the ice at its foot.
    for (y, drawn) in rows.map(y => (y, drawn_y(y))) + [(0.0, 5.0), (0.0, 295.0)] {
      met = eye.surely_meets(x, y) else continue
      shown = Scene.all.filter(scene => covers(windows[Int(scene)], x, drawn))
      expect (x, drawn, shown) == (x, drawn, [met])
    }
  }

  for scene in Scene.all {
    expect clip_of(tab, "[data-canopy={scene.name}]") == windows[Int(scene)]
    if windows[Int(scene)].is_empty() { continue }
    sky = attribute(tab, ".sheet[data-scene={scene.name}] > rect:first-of-type", "fill")
    expect sky == "{colors.of(scene).sky}"
  }
}

// Going down the ice, the scene changes just where a cut edge is drawn.
fn expect_wipes(tab: BrowserTab, eye: Viewpoint) {
  wipes = shapes_in(attribute(tab, "#theater > .wipe", "d"))
  for x in columns {
    cuts = wipes.flat_map(wipe => wipe.crossings(x)).map(drawn => (drawn - 300.0) / 0.62)
    expect cuts.all(y => eye.surely_meets(x, y) is none)
    for i in 1..rows.size {
      above = eye.surely_meets(x, rows[i - 1]) else continue
      below = eye.surely_meets(x, rows[i]) else continue
      if above != below { expect cuts.any(y => rows[i - 1] < y < rows[i]) }
    }
  }
}

fn expect_thing(tab: BrowserTab, eye: Viewpoint, name: Str, scene: Scene, spot: Vector) {
  standing = "translate({spot.x} {drawn_y(spot.y).round_to(1)})"
  clip = clip_of(tab, "[data-thing='{name}'] > g:has(> g[transform='{standing}'])")
  for x in [spot.x - 35.0, spot.x, spot.x + 35.0] {
    met = eye.surely_meets(x, spot.y) else continue
    expect (name, x, covers(clip, x, drawn_y(spot.y))) == (name, x, met == scene)
  }

  // It has a paper edge just where its scene ends, from top to bottom and kept to its own outline.
  cut = "[data-cut='{name}']:has(> mask > g[transform='{standing}'])"
  edges = edges_of(tab, cut, drawn_y(spot.y))
  expect edges.all(x => eye.surely_meets(x, spot.y) is none)
  for across in -40..40 by 10 {
    (left, right) = (spot.x + F64(across), spot.x + F64(across) + 10.0)
    if covers(clip, left, drawn_y(spot.y)) != covers(clip, right, drawn_y(spot.y)) {
      expect (name, left, edges.any(x => left <= x <= right)) == (name, left, true)
    }
  }
}

// The x of each upright edge that's drawn on a thing which stands at this height in the picture.
fn edges_of(tab: BrowserTab, cut: Str, foot: F64) -> List<F64> {
  if tab.count(css("{cut} .wipe")) == 0 { return [] }
  expect attribute(tab, "{cut} > [mask]", "mask") == "url(#{attribute(tab, "{cut} > mask", "id")})"
  lines = numbers_in(attribute(tab, "{cut} > [mask] > .wipe", "d")).chunks(3)
  expect lines.all(line => line[1] <= foot - 90.0 and foot + 30.0 <= line[2])
  lines.map(line => line[0])
}

// Each trunk stands over its seam, and has a crown in just the scenes that are on its rings.
fn expect_trees(tab: BrowserTab, script: Script) {
  for trunk in script.stage.grove.trunks {
    foot = trunk.foot.units()
    standing = numbers_in(attribute(tab, "g:has(+ .sign.tree-{trunk.tree.name})", "transform"))
    expect standing == [foot.x, drawn_y(foot.y).round_to(1)]
    for scene in Scene.all.filter(it => tab.count(css("[data-canopy={it.name}]")) > 0) {
      crown = "[data-canopy={scene.name}] [data-crown={trunk.tree.name}][transform='translate({foot.x} 0)']"
      expect tab.count(css(crown))
        == script.stage.rings.count(ring => ring.tree == trunk.tree and ring.scenes.has(scene))
    }
  }
}

// She mustn't have fetched anything. Returns how many scenes are in sight.
fn expect_true_picture(tab: BrowserTab, routine: Routine, scene: Scene) -> Int {
  expect scene_on_placard(tab) == scene.title
  (x, y) = position(tab)
  eye = Viewpoint { script: routine.script(), scene, x, y }
  expect_sheets(tab, eye)
  expect_wipes(tab, eye)
  expect_trees(tab, eye.script)
  for it in eye.script.stage.obstacles {
    expect_thing(tab, eye, it.scene.obstacle, it.scene, it.spot.units())
  }

  for errand in eye.script.errands {
    expect_thing(tab, eye, errand.prop, errand, errand.prop_spot().units())
  }

  tab.count(css(".sheet"))
}

// Each stop has the scene that she should be in there. Returns the most scenes seen at once.
fn tour(routine: Routine, stops: [(F64, F64, Scene)]) -> Int {
  tab = open_theater()
  match routine {
    :act(act) => tab.click("Act {act.numeral}")
    :encore(encore) => tab.visit("/#encore-{encore}")
  }

  var most = 0
  for (x, y, scene) in stops {
    skate(tab, [(x, y)])
    expect is_near(tab, x, y, within: 25.0)
    most = max(most, expect_true_picture(tab, routine, scene))
  }

  most
}

test "an obstacle or a prop has a paper edge wherever a wipe cuts it" {
  set_time_limit(120s)

  // The wipe cuts a beehive, the sun hat, and then a tub of tulips on its other side.
  stops: List<(F64, F64, Scene)> = [(380, 410, :spring), (315, 338, :spring), (700, 395, :spring)]
  expect tour(:act(:year), stops) == 2
}

test "what's drawn past the willow and the birch is what she'd meet" {
  set_time_limit(120s)
  stops: List<(F64, F64, Scene)> = [
    (480, 160, :harbor), (180, 170, :deep), (180, 340, :deep), (800, 320, :deep),
  ]
  expect tour(:act(:voyage), stops) == 3
}

test "what's drawn past two trunks takes their turns in the order that she'd pass them" {
  set_time_limit(120s)
  stops: List<(F64, F64, Scene)> = [
    (250, 380, :fair), (100, 310, :fair), (120, 220, :fair), (790, 30, :clouds),
    (790, 200, :clouds),
  ]
  expect tour(:act(:crossing), stops) == 3
}

test "what's drawn past three trunks is what she'd meet, from either end and from among them" {
  set_time_limit(120s)
  stops: List<(F64, F64, Scene)> = [
    (60, 300, :spring), (160, 160, :spring), (380, 160, :moon), (600, 160, :moon),
    (790, 150, :desert), (860, 240, :desert),
  ]

  // From the last stop she sees the Desert, the Moon, the Fair, the Deep and Spring.
  expect tour(:act(:finale), stops) == 5
}

test "what's drawn past an encore's trunks is what she'd meet" {
  set_time_limit(120s)
  stops: List<(F64, F64, Scene)> = [(380, 180, :winter), (570, 180, :summer), (190, 190, :fair)]
  expect tour(:encore(1), stops) == 3
}

// Places all over the ice, in each of a script's scenes.
fn viewpoints(script: Script) -> List<Viewpoint> {
  var found = List<Viewpoint>()
  for scene in Scene.all.filter(it => script.stage.rings.any(ring => ring.scenes.has(it))) {
    for x in 33..940 by 70 {
      for y in 27..520 by 40 {
        found.push(Viewpoint { script, scene, x: F64(x), y: F64(y) })
      }
    }
  }

  found
}

fn Viewpoint.panes(self) -> List<Pane> {
  stage = Stage { ..@script.stage, opening: @scene }
  sight.panes(stage, Place { point: point(@x, @y), winding: Winding() })
}

test "from anywhere, a press on the ice or the backdrop aims her into the scene that it shows" {
  for eye in viewpoints(each(understudy.repertoire).script()) {
    panes = eye.panes()
    for x in 5..960 by 95 {
      for y in 5..635 by 70 {
        shown = eye.surely_meets(F64(x), max((F64(y) - 300.0) / 0.62, 0.0)) else continue
        goal = cast.spot_meant_by(vec2(F64(x), F64(y)), panes, none)
        expect eye.meets(goal.x, goal.y) == shown
      }
    }
  }
}

test "from anywhere, a press on any part of a prop that shows aims her where she can fetch it" {
  var presses_on_cut_props = 0
  for eye in viewpoints(each(understudy.repertoire).script()) {
    panes = eye.panes()
    for errand in eye.script.errands {
      spot = errand.prop_spot().units()
      for across in -30..=30 by 10 {
        x = spot.x + F64(across)
        if eye.surely_meets(x, spot.y) != errand { continue }
        goal = cast.spot_meant_by(vec2(x, drawn_y(spot.y) - 38.0), panes, errand)
        expect eye.meets(goal.x, goal.y) == errand and (goal - spot).length() < 36.0
        if eye.meets(spot.x, spot.y) != errand { presses_on_cut_props += 1 }
      }
    }
  }

  expect presses_on_cut_props > 0
}
