// Everything that stands upright on the ice, drawn from the back to the front.
import ../art/colors
import ../art/doll { Doll }
import ../art/paper { Cutout }
import ../art/trees
import ../rules/grove { Trunk }
import ../state/show
import ./picture

type Figure = skater | trunk(Trunk)

live figures = show.script.stage.grove.trunks.map(trunk => Figure.trunk(trunk)) + [Figure.skater]
live back_to_front = @figures.sorted_by(figure => depth_of(figure, show.place.point.y))

fn depth_of(figure: Figure, skater_depth: Int) -> Int {
  match figure {
    :skater => skater_depth
    :trunk(trunk) => trunk.foot.y
  }
}

pub view Cast() {
  for figure in @back_to_front key figure {
    match figure {
      :skater => <Skater/>
      :trunk(trunk) => <TreeTrunk trunk={trunk}/>
    }
  }
}

view Skater() {
  <g id="skater" transform={picture.standing_at(show.place.point.units())}>
    <ellipse rx="17" ry="6" fill="#1e0e2830"/>
    <Doll
      velocity={show.now.skater.velocity}
      color={colors.of(show.scene).accent}
      is_wobbling={show.now.is_wobbling()}
    />
  </g>
}

pub view TreeTrunk(trunk: Trunk) {
  foot = trunk.foot.units()

  <g transform={picture.standing_at(foot)}>
    <Cutout pieces={trees.trunk(trunk.tree, picture.project(foot).y)}/>
  </g>
}
