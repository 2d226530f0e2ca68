// The theater's front, with its curtains and its two signs.
import ../art/paper { Cutout }
import ../art/proscenium
import ../state/show
import ./picture

pub view Front() {
  <Wing/>
  <g transform="translate({picture.width} 0) scale(-1 1)"><Wing/></g>
  <Cutout pieces={proscenium.pediment}/>
  <text class="title" x="480" y="-19">"Around the Paper Tree"</text>
  <Cutout pieces={proscenium.apron}/>
  <text id="placard" x="480" y="676">
    <tspan>{show.scene.title}</tspan>
    " · {show.scene.ice.name} ice"
  </text>
}

view Wing() {
  <g class="curtain" class.closed={show.is_over} key={show.takes}>
    <Cutout pieces={proscenium.closed_curtain}/>
  </g>
  <Cutout pieces={proscenium.drape}/>
  <Cutout pieces={proscenium.column}/>
}
