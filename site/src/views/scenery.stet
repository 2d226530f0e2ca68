// The backdrops and the ice. Each scene is a whole sheet, of which only its panes are shown.
import ../art/colors
import ../art/paper { Cutout }
import ../art/shapes { horizon }
import ../art/sheets
import ../art/trees
import ../rules/rink { Point }
import ../rules/scenes { Scene }
import ../rules/sight
import ../rules/stage { Stage, obstacle_radius }
import ../state/show
import ./picture

live wipes = sight.borders(show.panes).map(((from, to)) => picture.wipe(from, to)).join("")

pub view Sheets() {
  for scene in show.scenes_in_sight {
    <clipPath id="window-{Int(scene)}"><path d={picture.window(show.panes, scene)}/></clipPath>
    <g class="sheet" data-scene={scene.name} clip-path="url(#window-{Int(scene)})">
      <Sheet scene={scene}/>
      <Tracks scene={scene}/>
      for obstacle in show.obstacles_in_sight key obstacle {
        if obstacle.scene == scene { <Footprint spot={obstacle.spot}/> }
      }
      <Weather scene={scene}/>
    </g>
  }
  <PaperEdge path={@wipes}/>
}

pub view PaperEdge(path: Str) {
  <path class="wipe-shadow" d={path}/>
  <path class="wipe" d={path}/>
}

pub view Sheet(scene: Scene) {
  papers = colors.of(scene)

  <rect width={picture.width} height={horizon} fill={papers.sky}/>
  <Cutout pieces={sheets.backdrop(scene)}/>
  <rect y={horizon} width={picture.width} height={picture.height - horizon} fill={papers.ice}/>
  <rect y={horizon} width={picture.width} height="5" fill="#1e0e2824"/>
  <Cutout pieces={sheets.ice_pattern(scene)}/>
}

view Footprint(spot: Point) {
  <ellipse
    transform={picture.standing_at(spot.units())}
    rx={obstacle_radius}
    ry={obstacle_radius * picture.foreshortening}
    fill="#1e0e2830"
  />
}

// Her blades mark only the scene that she was in.
view Tracks(scene: Scene) {
  live legs = show.fresh_tracks.filter(leg => leg.scene == scene)

  <path class="tracks" d={@legs.map(leg => picture.track(leg.track)).join("")}/>
}

view Weather(scene: Scene) {
  <g class="weather" class.rising={scene is :reef | :deep | :volcano}>
    <Cutout pieces={sheets.weather(scene)}/>
  </g>
}

// The crowns hang in front of the backdrop, and wipe along with it.
pub view Canopy() {
  for scene in show.scenes_in_sight {
    <g data-canopy={scene.name} clip-path="url(#window-{Int(scene)})">
      <Crowns stage={show.script.stage} scene={scene}/>
    </g>
  }
}

pub view Crowns(stage: Stage, scene: Scene) {
  for trunk in stage.grove.trunks key trunk.tree {
    if stage.is_in_leaf(trunk.tree, scene) {
      <g data-crown={trunk.tree.name} transform="translate({trunk.foot.units().x} 0)">
        <Cutout pieces={trees.crown(trunk.tree, colors.of(scene))}/>
      </g>
    }
  }
}
