// The encores, each of which is made up from its number alone.
//
// Saved ink and routes, and shared addresses, rely on a number always giving the same encore. Any
// change to what's drawn here, or to the order of the draws, would break them. Only `below`,
// `sample` and `shuffle` are used, since `random` keeps those the same from release to release.
import random { Rng }
import ./acts { Script, set_stage }
import ./directions
import ./grove { Trunk }
import ./rink { Point, point }
import ./scenes { Scene }
import ./stage { Ring }
import ./turns { Tree }

pub const last = 999

pub type Encore = Int where 1 <= it <= last

pub fn all() -> List<Encore> { List.filled_by(last, i => i + 1) }

// The grid has the scenes in the map's rows and columns, with none for a gap.
pub data Setting { script: Script, grid: List<List<Scene?>> }

// The least and the most.
type Bounds = (Size, Size)

table Level | trees: Size | scenes: Bounds | props: Size | par: Bounds | columns: Int | rows: Int {
  easy      | 2           | (5, 6)         | 4           | (6, 9)      | 3            | 2
  middling  | 3           | (7, 9)         | 5           | (9, 13)     | 3            | 3
  hard      | 3           | (10, 12)       | 6           | (14, 20)    | 4            | 3
}

table level_of(encore: Encore) -> Level {
  1..=5  => :easy
  6..=15 => :middling
  else   => :hard
}

// Every scene's obstacles keep clear of a seam at any of these.
const trunk_columns: List<Int> = [250, 480, 710]

// How many scenes a ring may have. A large one finds room less often, so it's tried more often.
const ring_sizes: List<Size> = [2, 3, 3, 3, 3, 4, 4, 4]

// A map is begun again if this many rings have been tried, and those that fit haven't filled it.
const ring_tries = 80

pub fn setting(encore: Encore) -> Setting {
  // These have README.md's numbers and not the table's, so that a slip in the table is refused.
  spec par = directions.fewest_turns(result.script)
  spec trees_and_props = (result.script.stage.grove.trunks.size, result.script.errands.size)
  claim if encore <= 5 { trees_and_props == (2, 4) and 6 <= par <= 9 }
  claim if 6 <= encore <= 15 { trees_and_props == (3, 5) and 9 <= par <= 13 }
  claim if 16 <= encore { trees_and_props == (3, 6) and 14 <= par <= 20 }
  claim result.script.errands.first() != result.script.stage.opening

  level = level_of(encore)
  var rng = random.new(encore)
  count = level.scenes.0 + rng.below(level.scenes.1 - level.scenes.0 + 1)
  loop {
    proposed = propose(level, count, edit rng) else continue
    if is_fair(proposed.script, level) { return proposed }
  }
}

fn is_fair(script: Script, level: Level) -> Bool {
  script.errands.first() != script.stage.opening
    and level.par.0 <= directions.fewest_turns(script) <= level.par.1
    and script.stage.grove.trunks.all(trunk => directions.is_needed(script, trunk.tree))
}

// This is none if its rings took in fewer than `count` scenes.
fn propose(level: Level, count: Size, edit rng: Rng) -> Setting? {
  trees = rng.sample(Tree.all, level.trees)
  var sketch = Sketch {}
  for _ in 0..ring_tries {
    sketch.add(trees[rng.below(trees.size)], any_circuit(level, edit rng), count)
    if sketch.cells.size == count { break }
  }

  if sketch.cells.size < count { return none }
  scenes = rng.sample(Scene.all, count)
  var placed = Map<Cell, Scene>()
  for i, cell in sketch.cells { placed[cell] = scenes[i] }

  rings = sketch.circuits.map(((tree, cells)) => Ring {
    tree,
    scenes: cells.filter_map(cell => placed.get(cell)),
  })

  script = Script {
    stage: set_stage(scenes[rng.below(count)], plant(trees, edit rng), rings),
    entrance: any_entrance(edit rng),
    errands: rng.sample(scenes, level.props),
  }

  grid = List.filled_by(level.rows, row => List.filled_by(level.columns, column => placed.get(Cell {
    column,
    row,
  })))

  Setting { script, grid }
}

fn plant(trees: [Tree], edit rng: Rng) -> List<Trunk> {
  var trunks = List<Trunk>()
  for i, x in rng.sample(trunk_columns, trees.size).sorted() {
    trunks.push(Trunk { tree: trees[i], foot: point(F64(x), F64(220 + 10 * rng.below(9))) })
  }

  trunks
}

// It's between two of the places for a trunk, where no scene has an obstacle or a prop.
fn any_entrance(edit rng: Rng) -> Point {
  x = trunk_columns[rng.below(2)] + 90 + 10 * rng.below(6)
  point(F64(x), F64(260 + 10 * rng.below(13)))
}

// A place for a scene on the map.
data Cell { column: Int, row: Int }

// The rings are drawn on the map before any scene is put there, so that it's always readable.
type Sketch {
  circuits: List<(Tree, List<Cell>)> = [],
  cells: List<Cell> = [],
  // Two arrows between neighbors hide or cross each other just when their middles are the same.
  middles: List<(Int, Int)> = [],
}

// Two, three or four corners of one of the grid's squares, in order round it either way.
fn any_circuit(level: Level, edit rng: Rng) -> List<Cell> {
  (left, top) = (rng.below(level.columns - 1), rng.below(level.rows - 1))
  var corners: List<Cell> = [
    Cell { column: left, row: top },
    Cell { column: left + 1, row: top },
    Cell { column: left + 1, row: top + 1 },
    Cell { column: left, row: top + 1 },
  ]
  size = ring_sizes[rng.below(ring_sizes.size)]
  while corners.size > size { _ = corners.remove(rng.below(corners.size)) }
  if rng.below(2) == 0 { corners.reverse() }
  corners
}

// A circuit has to touch one that's already there, so every scene can be reached.
fn Sketch.add(edit self, tree: Tree, circuit: [Cell], most_cells: Int) {
  fresh = circuit.filter(cell => not @cells.has(cell))
  is_apart = fresh.size == circuit.size and not @cells.is_empty()
  if is_apart or @cells.size + fresh.size > most_cells { return }
  if @circuits.any(((other, cells)) => other == tree and cells.any(it => circuit.has(it))) {
    return
  }

  middles = List.filled_by(circuit.size, i => {
    (from, to) = (circuit[i], circuit[(i + 1) % circuit.size])
    (from.column + to.column, from.row + to.row)
  })

  if middles.any(middle => @middles.has(middle)) { return }
  @circuits.push((tree, circuit))
  @cells.append(fresh)
  @middles.append(middles)
}
