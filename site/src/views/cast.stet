// Everything that stands upright on the ice, drawn from the back to the front.
import vectors { vec2 }
import ../art/colors
import ../art/doll { Doll }
import ../art/obstacles
import ../art/paper { Cutout }
import ../art/props
import ../art/shapes
import ../art/trees
import ../rules/grove { Trunk }
import ../rules/rink { Point, Vector }
import ../rules/scenes { Scene }
import ../rules/sight { Pane }
import ../rules/stage { Obstacle }
import ../state/show
import ./picture
import ./scenery { PaperEdge }

// No obstacle or prop is drawn further than this from its middle.
const half_width = 45.0

// The next prop floats this far above its spot, on a round card.
const medal_height = 38.0
const medal_radius = 30.0

// A press this near the card's middle is on it. That's less than her reach.
const medal_touch_radius = 36.0

type Figure = skater | trunk(Trunk) | obstacle(Obstacle) | prop(Scene)

live figures = show.script.stage.grove.trunks.map(trunk => Figure.trunk(trunk))
  + show.obstacles_in_sight.map(obstacle => Figure.obstacle(obstacle))
  + show.errands_left.map(scene => Figure.prop(scene))
  + [Figure.skater]

live back_to_front = @figures.sorted_by(figure => depth_of(figure, show.place.point.y))

fn depth_of(figure: Figure, skater_depth: Int) -> Int {
  match figure {
    :skater => skater_depth
    :trunk(trunk) => trunk.foot.y
    :obstacle(obstacle) => obstacle.spot.y
    :prop(scene) => scene.prop_spot().y
  }
}

pub view Cast() {
  for figure in @back_to_front key figure {
    match figure {
      :skater => <Skater/>
      :trunk(trunk) => <TreeTrunk trunk={trunk}/>
      :obstacle(obstacle) => {
        <InScene scene={obstacle.scene} spot={obstacle.spot} name={obstacle.scene.obstacle}>
          <Cutout pieces={obstacles.of(obstacle.scene)}/>
        </InScene>
      }
      :prop(scene) => {
        <InScene scene={scene} spot={scene.prop_spot()} name={scene.prop}>
          <Prop scene={scene}/>
        </InScene>
      }
    }
  }
}

// Stands its children on the ice, and shows just as much of them as stands in their own scene.
view InScene(scene: Scene, spot: Point, name: Str, children: view()) {
  live at = spot.units()
  live spans = sight.spans(show.panes, scene, @at.y)
  live showing = @spans.filter_map(span => span.near(@at.x, half_width))
  live cuts =
    @spans.flat_map(span => [span.left, span.right]).filter(x => (x - @at.x).abs() < half_width)

  if @showing.is_empty() { return }
  <g data-thing={name}>
    <clipPath id="thing-{Int(scene)}-{spot.x}-{spot.y}">
      <path d={picture.columns(@showing)}/>
    </clipPath>
    <g clip-path="url(#thing-{Int(scene)}-{spot.x}-{spot.y})">
      <g transform={picture.standing_at(@at)}>children()</g>
    </g>
  </g>

  // The mask keeps an edge to the thing's outline. It's there even with no cut, so that it starts
  // bobbing when the prop does.
  <g data-cut={name}>
    <mask id="outline-{Int(scene)}-{spot.x}-{spot.y}" maskUnits="userSpaceOnUse">
      <g transform={picture.standing_at(@at)}>children()</g>
    </mask>
    if not @cuts.is_empty() {
      <g mask="url(#outline-{Int(scene)}-{spot.x}-{spot.y})">
        <PaperEdge path={picture.uprights(@cuts, @at.y)}/>
      </g>
    }
  </g>
}

// Where a press on the picture sends her, which is always in the scene that's drawn there. The next
// prop means the middle of as much of it as shows, and the backdrop means the ice at its foot.
pub fn spot_meant_by(drawn: Vector, panes: [Pane], errand: Scene?) -> Vector {
  if errand is some(scene) {
    spot = scene.prop_spot().units()
    medal = picture.project(spot) - vec2(0.0, medal_height)
    pressed = sight.spans(panes, scene, spot.y)
      .filter_map(span => span.near(spot.x, medal_touch_radius))
      .first_where(span => span.left <= drawn.x <= span.right)
    if pressed is some(part) and (drawn - medal).length() < medal_touch_radius {
      return vec2((part.left + part.right) / 2.0, spot.y)
    }
  }

  under = picture.unproject(drawn)
  rink.point(under.x, under.y).units()
}

view Prop(scene: Scene) {
  number = (show.script.errands.find(scene) else return) + 1

  <g class="prop" class.next={show.errand == scene}>
    <ellipse rx="20" ry="8" fill="#1e0e2830"/>
    <ellipse class="ripple" rx="42" ry="26"/>
    <g
      class="medal"
      transform="scale({if show.errand == scene { 1.0 } else { 0.75 }}) translate(0 {-medal_height})"
    >
      <circle class="backing" r={medal_radius}/>
      <Cutout pieces={props.of(scene)}/>
      <circle class="tag" cx="24" cy="-23" r="11"/>
      <text x="24" y="-17.5">"{number}"</text>
    </g>
  </g>
}

view Skater() {
  <g id="skater" transform={picture.standing_at(show.place.point.units())}>
    <ellipse rx="17" ry="6" fill="#1e0e2830"/>
    <Doll
      velocity={show.now.skater.velocity}
      color={colors.of(show.scene).accent}
      is_wobbling={show.now.is_wobbling()}
    />
    if show.trophy is some(scene) {
      <g class="trophy" transform="translate(0 -126)">
        <path d={shapes.star(0, 0, 40, points: 12, waist: 0.75)} fill="#fff3c4"/>
        <Cutout pieces={props.of(scene)}/>
      </g>
    }
  </g>
}

pub view TreeTrunk(trunk: Trunk) {
  foot = trunk.foot.units()

  <g transform={picture.standing_at(foot)}>
    <Cutout pieces={trees.trunk(trunk.tree, picture.project(foot).y)}/>
  </g>
  <g class="sign tree-{trunk.tree.name}" transform="translate({foot.x} 214) rotate(-3)">
    <rect x="-34" y="-13" width="68" height="26" rx="3"/>
    <text y="6">{trunk.tree.title}</text>
  </g>
}
