// An arrow on the ice, which shows the way round a tree.
import ../rules/turns { Turn }
import ../state/show
import ./picture

pub view HintArrow(turn: Turn) {
  trunk = show.script.stage.grove.trunks.first_where(it => it.tree == turn.tree) else return
  mirror = if turn.way == :clockwise { 1 } else { -1 }

  // It's drawn clockwise, from in front of the trunk to just past the seam.
  <g
    id="hint"
    transform="{picture.standing_at(trunk.foot.units())} scale({mirror} {picture.foreshortening})"
  >
    <path class="band" d="M60 60A85 85 0 1 1 60 -60"/>
    <path class="dashes" d="M60 60A85 85 0 1 1 60 -60"/>
    <path class="tip" d="M80 -34L72 -76L43 -48Z"/>
  </g>
}
