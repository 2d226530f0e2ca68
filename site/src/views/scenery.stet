// The backdrops and the ice. Each scene is a whole sheet, of which only its panes are shown.
import ../art/colors
import ../art/paper { Cutout }
import ../art/shapes { horizon }
import ../art/sheets
import ../rules/rink { Point }
import ../rules/scenes { Scene }
import ../rules/stage { obstacle_radius }
import ../state/show
import ./picture

pub view Sheets() {
  for scene in show.scenes_in_sight {
    <clipPath id="window-{Int(scene)}"><path d={picture.window(show.panes, scene)}/></clipPath>
    <g class="sheet" data-scene={scene.name} clip-path="url(#window-{Int(scene)})">
      <Sheet scene={scene}/>
      for obstacle in show.obstacles_in_sight key obstacle {
        if obstacle.scene == scene { <Footprint spot={obstacle.spot}/> }
      }
    </g>
  }
}

pub view Sheet(scene: Scene) {
  papers = colors.of(scene)

  <rect width={picture.width} height={horizon} fill={papers.sky}/>
  <Cutout pieces={sheets.backdrop(scene)}/>
  <rect y={horizon} width={picture.width} height={picture.height - horizon} fill={papers.ice}/>
  <rect y={horizon} width={picture.width} height="5" fill="#1e0e2824"/>
  <Cutout pieces={sheets.ice_pattern(scene)}/>
}

view Footprint(spot: Point) {
  <ellipse
    transform={picture.standing_at(spot.units())}
    rx={obstacle_radius}
    ry={obstacle_radius * picture.foreshortening}
    fill="#1e0e2830"
  />
}
