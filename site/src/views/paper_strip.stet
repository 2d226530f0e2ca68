// Her route as one long strip of paper, which unfolds a panel at a time like an accordion.
import browser
import ../art/paper { Cutout }
import ../art/obstacles
import ../art/props
import ../rules/rink { Point }
import ../rules/routines { Routine }
import ../rules/rows
import ../rules/stage { Stage }
import ../rules/strip { Panel, Stay }
import ./cast { TreeTrunk }
import ./picture
import ./playbill { TurnTag }
import ./scenery { Crowns, Sheet }

const time_per_fold: Duration = 520ms
const longest_unfolding: Duration = 14s

// The lines that join the panels cross each fold at this y in the picture, just above the ice.
const join_height = 260.0

// A narrower panel than this has room for just the scene's name, and each tree's initial.
const narrowest_for_words = 200

// Scrolling this many pixels for each panel reaches the end, whatever the window and the text size.
const wider_than_any_panel = 2000

// It unfolds just once, so its panels mustn't change while it's drawn.
pub view PaperStrip(panels: [Panel]) {
  var unfolded = 1
  var is_whole = false

  // The view follows the newest panel, until the player starts to look around.
  var is_following = true

  // The width and the height inside the strip's box.
  var room: (Size, Size) = (0, 0)
  live layout = rows.fit(panels.map(turns_listed), @room.0, @room.1)

  // An encore takes too long to make up afresh for each panel.
  live stages = Map.of(panels.filter_map(titled), routine => (routine, routine.script().stage))

  fn measure(box: HTMLElement) {
    ResizeObserver(_ => @room = (box.client_width, box.client_height)).observe(box)
  }

  fn toggle_whole() {
    @is_whole = not @is_whole
    @is_following = false
    @unfolded = panels.size
  }

  task unfold {
    while @unfolded < panels.size {
      await sleep(min(time_per_fold, longest_unfolding / panels.size))
      @unfolded += 1

      // Scrolling the panel into view would also pull the player back up from the buttons.
      if @is_following { Window.scroll("strip", @unfolded * wider_than_any_panel, 0) }
    }
  }

  <div
    id="strip"
    class.whole={@is_whole}
    role="region"
    aria-label="Her route"
    tabindex="0"
    on.mount={measure(element)}
    on.wheel={@is_following = false}
    on.pointerdown={@is_following = false}
    on.focus={@is_following = false}
  >
    <ol
      class.tight={@is_whole and @layout.panel_width < narrowest_for_words}
      style.--columns={@layout.columns}
      style.--column-width="{@layout.panel_width}px"
      style.--line="{@layout.line()}px"
    >
      for i, panel in panels[..min(@unfolded, panels.size)] key i {
        cell = @layout.cell(i)
        is_backward = @is_whole and cell.is_backward
        <li
          class.backward={is_backward}
          style.grid-row={cell.row + 1}
          style.grid-column={cell.column + 1}
        >
          if @is_whole and i > 0 and @layout.cell(i - 1).row != cell.row {
            <div class="bend up"></div>
          }
          if @is_whole and i + 1 < panels.size and @layout.cell(i + 1).row != cell.row {
            <div class="bend down"></div>
          }
          match panel {
            :title(:act(act)) => <div class="fold title">
              <small>"Act {act.numeral}"</small>{act.title}
            </div>
            :title(:encore(encore)) => <div class="fold title">
              <small>"Encore"</small>"{encore}"
            </div>
            :stay(routine, stay) => <StayPanel
              stage={@stages.get(routine) else panic("{routine.name()} has no title")}
              stay={stay}
              is_first={panels[i - 1] is :title(_)}
              is_backward={is_backward}
            />
          }
        </li>
      }
    </ol>
    <div id="strip-end"></div>
  </div>
  <button class="link" on.click={toggle_whole()}>
    if @is_whole { "Look closer" } else { "See it end to end" }
  </button>
}

fn titled(panel: Panel) -> Routine? {
  if panel is :title(routine) { routine } else { none }
}

fn turns_listed(panel: Panel) -> Size {
  if panel is :stay(_, stay) { stay.turns.size } else { 0 }
}

// A backward panel is in a row that runs from right to left.
view StayPanel(stage: Stage, stay: Stay, is_first: Bool, is_backward: Bool) {
  track = stay.track()
  (way_in, way_out) = if is_backward { (picture.width, 0.0) } else { (0.0, picture.width) }

  <div class="fold">
    <Miniature stage={stage} stay={stay}>
      if not is_first and track.first() is some(start) {
        <Join class="arriving" end={start} fold={way_in}/>
      }
      if stay.has_exit() and track.last() is some(end) {
        <Join class="leaving" end={end} fold={way_out}/>
      }
    </Miniature>
    <p class="caption">
      <b>{stay.scene.title}</b>
      if stay.has_prop() { <span>", for the {stay.scene.prop}"</span> }
    </p>
    <p class="turns">
      for i, turn in stay.turns key i { <span><TurnTag turn={turn}/></span> }
    </p>
  </div>
}

// Half of the line that joins two panels, from an end of her track to the fold at this x. It's
// dotted and leaves the ice, since she didn't skate it.
view Join(end: Point, fold: F64, ...g) {
  at = picture.project(end.units())
  line = "M{at.x.round_to(1)} {at.y.round_to(1)}Q{((at.x + fold) / 2.0).round()} {join_height} {fold} {join_height}"

  <g ...>
    <path class="join-edge" d={line}/>
    <path class="join" d={line}/>
    <circle class="knot" cx={at.x} cy={at.y}/>
  </g>
}

view Miniature(stage: Stage, stay: Stay, children: view()) {
  track = picture.track(stay.track())

  <svg
    viewBox="0 0 {picture.width} {picture.height}"
    role="img"
    aria-label="Her track {stay.scene.whereabouts}"
  >
    <Sheet scene={stay.scene}/>
    <path class="thread-edge" d={track}/>
    <path class="thread" d={track} pathLength="1"/>
    for spot in stay.scene.obstacle_spots() key spot {
      <g transform={picture.standing_at(spot.units())}>
        <Cutout pieces={obstacles.of(stay.scene)}/>
      </g>
    }
    for trunk in stage.grove.trunks key trunk.tree { <TreeTrunk trunk={trunk}/> }
    <Crowns stage={stage} scene={stay.scene}/>
    if stay.has_prop() {
      <g
        class="prize"
        transform="{picture.standing_at(stay.scene.prop_spot().units())} scale(1.7) translate(0 -22)"
      >
        <circle r="30"/>
        <Cutout pieces={props.of(stay.scene)}/>
      </g>
    }
    children()
  </svg>
}
