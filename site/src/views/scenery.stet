// The backdrops and the ice. Each scene is a whole sheet, of which only its panes are shown.
import ../art/colors
import ../rules/scenes { Scene }
import ../state/show
import ./picture

pub live in_sight = Scene.all.filter(scene => show.panes.any(pane => pane.scene == scene))

pub view Sheets() {
  for scene in @in_sight {
    <clipPath id="window-{Int(scene)}"><path d={picture.window(show.panes, scene)}/></clipPath>
    <g class="sheet" data-scene={scene.name} clip-path="url(#window-{Int(scene)})">
      <Sheet scene={scene}/>
    </g>
  }
}

pub view Sheet(scene: Scene) {
  <rect width={picture.width} height={picture.height} fill={colors.of(scene).sky}/>
  <rect
    y={picture.horizon}
    width={picture.width}
    height={picture.height - picture.horizon}
    fill={colors.of(scene).ice}
  />
}
