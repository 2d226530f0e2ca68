// Her route as one long strip of paper, which unfolds a panel at a time like an accordion.
import ../art/paper { Cutout }
import ../art/obstacles
import ../art/props
import ../rules/acts { Act }
import ../rules/rink { Point }
import ../rules/strip { Panel, Stay }
import ./cast { TreeTrunk }
import ./picture
import ./playbill { TurnTag }
import ./scenery { Crowns, Sheet }

const time_per_fold: Duration = 520ms
const longest_unfolding: Duration = 14s

// The lines that join the panels cross each fold at this y in the picture, just above the ice.
const join_height = 260.0

pub view PaperStrip(panels: [Panel]) {
  var unfolded = 1
  var is_whole = false

  // The view follows the newest panel, until the player starts to look around.
  var is_following = true

  task unfold {
    while @unfolded < panels.size {
      await sleep(min(time_per_fold, longest_unfolding / panels.size))
      @unfolded += 1
      if @is_following { Window.scroll_into_view("strip-end") }
    }
  }

  <div
    id="strip"
    class.whole={@is_whole}
    role="region"
    aria-label="Her route"
    tabindex="0"
    on.wheel={@is_following = false}
    on.pointerdown={@is_following = false}
    on.focus={@is_following = false}
  >
    <ol>
      for i, panel in panels[..min(@unfolded, panels.size)] key i {
        <li>
          match panel {
            :title(act) => <div class="fold title">
              <small>"Act {act.numeral}"</small>{act.title}
            </div>
            :stay(act, stay) => <StayPanel
              act={act}
              stay={stay}
              is_first={panels[i - 1] is :title(_)}
            />
          }
        </li>
      }
    </ol>
    <div id="strip-end"></div>
  </div>
  <button class="link" on.click={@is_whole = not @is_whole}>
    if @is_whole { "Look closer" } else { "See it end to end" }
  </button>
}

view StayPanel(act: Act, stay: Stay, is_first: Bool) {
  track = stay.track()

  <div class="fold">
    <Miniature act={act} stay={stay}>
      if not is_first and track.first() is some(start) {
        <Join class="arriving" end={start} fold={0.0}/>
      }
      if stay.has_exit() and track.last() is some(end) {
        <Join class="leaving" end={end} fold={picture.width}/>
      }
    </Miniature>
    <p class="caption">
      <b>{stay.scene.title}</b>
      if stay.has_prop() { ", for the {stay.scene.prop}" }
    </p>
    <p class="turns">
      for i, turn in stay.turns key i { <span><TurnTag turn={turn}/></span> }
    </p>
  </div>
}

// Half of the line that joins two panels, from an end of her track to the fold at this x. It's
// dotted and leaves the ice, since she didn't skate it.
view Join(end: Point, fold: F64, ...g) {
  at = picture.project(end.units())
  line = "M{at.x.round_to(1)} {at.y.round_to(1)}Q{((at.x + fold) / 2.0).round()} {join_height} {fold} {join_height}"

  <g ...>
    <path class="join-edge" d={line}/>
    <path class="join" d={line}/>
    <circle class="knot" cx={at.x} cy={at.y}/>
  </g>
}

view Miniature(act: Act, stay: Stay, children: view()) {
  stage = act.script().stage
  track = picture.track(stay.track())

  <svg
    viewBox="0 0 {picture.width} {picture.height}"
    role="img"
    aria-label="Her track {stay.scene.whereabouts}"
  >
    <Sheet scene={stay.scene}/>
    <path class="thread-edge" d={track}/>
    <path class="thread" d={track} pathLength="1"/>
    for spot in stay.scene.obstacle_spots() key spot {
      <g transform={picture.standing_at(spot.units())}>
        <Cutout pieces={obstacles.of(stay.scene)}/>
      </g>
    }
    for trunk in stage.grove.trunks key trunk.tree { <TreeTrunk trunk={trunk}/> }
    <Crowns stage={stage} scene={stay.scene}/>
    if stay.has_prop() {
      <g
        class="prize"
        transform="{picture.standing_at(stay.scene.prop_spot().units())} scale(1.7) translate(0 -22)"
      >
        <circle r="30"/>
        <Cutout pieces={props.of(stay.scene)}/>
      </g>
    }
    children()
  </svg>
}
