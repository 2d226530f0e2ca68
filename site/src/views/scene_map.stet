// A map of a routine's scenes, with an arrow for each clockwise turn. An encore's has just the
// arrows that she has inked.
import vectors { vec2 }
import ../rules/acts { Act }
import ../rules/encores
import ../rules/ink { Arrow }
import ../rules/rink { Vector }
import ../rules/scenes { Scene }
import ../state/encore_book
import ../state/show

const label_width = 54.0
const label_height = 21.0

// An arrow that's longer than this bows out, to get round the label that's in its way.
const longest_straight_arrow = 180.0

// The scenes in rows and columns, with none for a gap.
table grid_of(act: Act) -> List<List<Scene?>> {
  :year     => [[none, :spring, none], [:winter, none, :summer], [none, :autumn, none]]
  :voyage   => [[:deep, none, :clouds], [none, :harbor, none], [:reef, none, :moon]]
  :crossing => [[:winter, :clouds, :moon], [:fair, :desert, :volcano]]
  :finale   => whole_world
}

const whole_world: List<List<Scene?>> = [
  [:clouds, :spring, :summer, :harbor],
  [:moon, :winter, :autumn, :reef],
  [:volcano, :desert, :fair, :deep],
]

live grid = match show.routine {
  :act(act) => grid_of(act)
  :encore(encore) => encores.setting(encore).grid
}

live all_arrows = ink.every_arrow(show.script.stage)

live arrows = match show.routine {
  :act(_) => @all_arrows
  :encore(encore) => ink.shown(show.script.stage, encore_book.inked(encore)).keys()
}

fn position(rows: [List<Scene?>], scene: Scene) -> Vector {
  for down, row in rows {
    if row.find(scene) is some(across) {
      return vec2(
        (F64(across) + 0.5) * 320.0 / F64(row.size),
        (F64(down) + 0.5) * 160.0 / F64(rows.size),
      )
    }
  }

  panic("{scene.title} isn't on the map")
}

pub view SceneMap() {
  <svg
    id="map"
    viewBox="9 4 302 152"
    role="group"
    aria-label="Map of the scenes"
    key={show.routine}
  >
    for arrow in @arrows key arrow { <MapArrow arrow={arrow}/> }
    for scene in @grid.flat_map(row => row.filter_map(cell => cell)) {
      <Label scene={scene}/>
    }
  </svg>
  if show.routine is :encore(_) {
    <p id="found">"{@arrows.size} of {@all_arrows.size} arrows found"</p>
  }
  <p class="legend">
    "Clockwise round"
    for trunk in show.script.stage.grove.trunks key trunk.tree {
      <span class="tree-{trunk.tree.name}">
        {trunk.tree.title}
        <svg viewBox="0 -5 22 10" aria-hidden="true">
          <path class="shaft" d="M0 0H16"/><path class="tip" d="M22 0l-7 -4v8Z"/>
        </svg>
      </span>
    }
  </p>
  <p class="legend">"Counterclockwise goes against an arrow."</p>
}

view Label(scene: Scene) {
  at = position(@grid, scene)

  <g
    class="label"
    class.here={scene == show.scene}
    class.goal={show.errand == scene}
    transform="translate({at.x} {at.y})"
  >
    <rect
      x={-label_width / 2.0}
      y={-label_height / 2.0}
      width={label_width}
      height={label_height}
      rx="4"
    />
    <text y="4">{scene.title}</text>
  </g>
}

view MapArrow(arrow: Arrow) {
  Arrow { tree, from, to } = arrow

  // Two arrows that share a line would fill in each other's dashes, so only one draws it.
  is_second = Int(from) > Int(to) and @arrows.has(Arrow { tree, from: to, to: from })
  (start, bend, end) = curve(position(@grid, from), position(@grid, to))
  heading = (end.y - bend.y).atan2(end.x - bend.x).to_degrees()

  <g
    class="arrow tree-{tree.name}"
    class.second={is_second}
    role="img"
    aria-label="{tree.title}: {from.title} to {to.title}"
  >
    <path class="shaft" d="M{start.x} {start.y}Q{bend.x} {bend.y} {end.x} {end.y}"/>
    <path class="tip" d="M3 0l-8 -4.5v9Z" transform="translate({end.x} {end.y}) rotate({heading})"/>
  </g>
}

// The start, the control point and the end of an arrow between two labels.
fn curve(from: Vector, to: Vector) -> (Vector, Vector, Vector) {
  bow = if (to - from).length() > longest_straight_arrow { 0.22 } else { 0.0 }
  bend = from.mix(to, 0.5) - (to - from).perpendicular() * bow
  (just_outside(from, bend), bend, just_outside(to, bend))
}

fn just_outside(label: Vector, toward: Vector) -> Vector {
  way = toward - label
  label
    + way / max(way.x.abs() / (label_width / 2.0 + 4.0), way.y.abs() / (label_height / 2.0 + 5.0))
}
