// Her route as one long strip of paper, which unfolds a panel at a time like an accordion.
import browser
import ../art/paper { Cutout }
import ../art/obstacles
import ../art/props
import ../rules/rink { Point }
import ../rules/routines { Routine }
import ../rules/rows { Rows }
import ../rules/stage { Stage }
import ../rules/strip { Panel, Stay }
import ./cast { TreeTrunk }
import ./picture
import ./scenery { Crowns, Sheet }
import ./turn_tag { TagSize, TurnTag }

const time_per_fold: Duration = 520ms
const longest_unfolding: Duration = 14s

// The lines that join the panels cross each fold at this y in the picture, just above the ice.
const join_height = 260.0

// A narrower panel than this has room for just the scene's name, and each tree's initial.
const narrowest_for_words = 200

// Scrolling this many pixels for each panel reaches the end, whatever the window and the text size.
const wider_than_any_panel = 2000

// It unfolds just once, so its panels mustn't change while it's drawn.
pub view PaperStrip(panels: [Panel]) {
  var is_whole = false
  live folds = unfolding(panels.size)
  live room = inner_size()
  live layout = rows.fit(panels.map(turns_listed), @room.size.0, @room.size.1)
  live is_tight = @is_whole and @layout.panel_width < narrowest_for_words
  live tag_size: TagSize = if @is_tight { :initial } else if @is_whole { :compact } else { :full }

  // An encore takes too long to make up afresh for each panel.
  live stages = Map.of(panels.filter_map(titled), routine => (routine, routine.script().stage))

  fn toggle_whole() {
    @is_whole = not @is_whole
    @folds.finish()
  }

  <div
    id="strip"
    class.whole={@is_whole}
    role="region"
    aria-label="Her route"
    tabindex="0"
    on.mount={@room.measure(element)}
    on.wheel={@folds.stop_following()}
    on.pointerdown={@folds.stop_following()}
    on.focus={@folds.stop_following()}
  >
    <ol
      class.tight={@is_tight}
      style.--columns={@layout.columns}
      style.--column-width="{@layout.panel_width}px"
      style.--line="{@layout.line()}px"
      style.--join-height="{F64(@layout.panel_width) * join_height / picture.width}px"
    >
      for i, panel in panels[..min(@folds.unfolded, panels.size)] key i {
        cell = @layout.cell(i)
        is_backward = @is_whole and cell.is_backward
        <li
          class.backward={is_backward}
          style.grid-row={cell.row + 1}
          style.grid-column={cell.column + 1}
        >
          if @is_whole {
            <Bends layout={@layout} panel={i} panel_count={panels.size}/>
          }
          match panel {
            :title(routine) => <TitlePanel routine={routine}/>
            :stay(routine, stay) => <StayPanel
              stage={@stages.get(routine) else panic("{routine.name()} has no title")}
              stay={stay}
              is_first={panels[i - 1] is :title(_)}
              is_backward={is_backward}
              tag_size={@tag_size}
            />
          }
        </li>
      }
    </ol>
  </div>
  <button class="link" on.click={toggle_whole()}>
    if @is_whole { "Look closer" } else { "See it end to end" }
  </button>
}

// Unfolds the panels one by one. The strip follows the newest, until the player looks around.
helper unfolding(panel_count: Size) {
  pub var unfolded = 1
  var is_following = true

  pub fn stop_following() { @is_following = false }

  pub fn finish() {
    stop_following()
    @unfolded = panel_count
  }

  task unfold {
    while @unfolded < panel_count {
      await sleep(min(time_per_fold, longest_unfolding / panel_count))
      @unfolded += 1

      // Scrolling the panel into view would also pull the player back up from the buttons.
      if @is_following { Window.scroll("strip", @unfolded * wider_than_any_panel, 0) }
    }
  }
}

// Keeps up with the width and the height inside a box.
helper inner_size() {
  pub var size: (Size, Size) = (0, 0)

  pub fn measure(box: HTMLElement) {
    ResizeObserver(_ => @size = (box.client_width, box.client_height)).observe(box)
  }
}

fn titled(panel: Panel) -> Routine? {
  if panel is :title(routine) { routine } else { none }
}

fn turns_listed(panel: Panel) -> Size {
  if panel is :stay(_, stay) { stay.turns.size } else { 0 }
}

// The paper that comes down to a row's first panel, and goes on down from its last.
view Bends(layout: Rows, panel: Size, panel_count: Size) {
  row = layout.cell(panel).row

  if panel > 0 and layout.cell(panel - 1).row != row { <div class="bend up"></div> }
  if panel + 1 < panel_count and layout.cell(panel + 1).row != row { <div class="bend down"></div> }
}

view TitlePanel(routine: Routine) {
  <div class="fold title">
    match routine {
      :act(act) => { <small>"Act {act.numeral}"</small>{act.title} }
      :encore(encore) => { <small>"Encore"</small>"{encore}" }
    }
  </div>
}

// A backward panel is in a row that runs from right to left.
view StayPanel(stage: Stage, stay: Stay, is_first: Bool, is_backward: Bool, tag_size: TagSize) {
  <div class="fold">
    <JoinedMiniature stage={stage} stay={stay} is_first={is_first} is_backward={is_backward}/>
    <p class="caption">
      <b>{stay.scene.title}</b>
      if stay.has_prop() { <span>", for the {stay.scene.prop}"</span> }
    </p>
    <p class="turns">
      for i, turn in stay.turns key i { <span><TurnTag turn={turn} size={tag_size}/></span> }
    </p>
  </div>
}

view JoinedMiniature(stage: Stage, stay: Stay, is_first: Bool, is_backward: Bool) {
  track = stay.track()
  (way_in, way_out) = if is_backward { (picture.width, 0.0) } else { (0.0, picture.width) }

  <Miniature stage={stage} stay={stay}>
    if not is_first and track.first() is some(start) {
      <Join class="arriving" end={start} fold={way_in}/>
    }
    if stay.has_exit() and track.last() is some(end) {
      <Join class="leaving" end={end} fold={way_out}/>
    }
  </Miniature>
}

// Half of the line that joins two panels, from an end of her track to the fold at this x. It's
// dotted and leaves the ice, since she didn't skate it.
view Join(end: Point, fold: F64, ...g) {
  at = picture.project(end.units())
  line = "M{at.x.round_to(1)} {at.y.round_to(1)}Q{((at.x + fold) / 2.0).round()} {join_height} {fold} {join_height}"

  <g ...>
    <path class="join-edge" d={line}/>
    <path class="join" d={line}/>
    <circle class="knot" cx={at.x} cy={at.y}/>
  </g>
}

view Miniature(stage: Stage, stay: Stay, children: view()) {
  track = picture.track(stay.track())

  <svg
    viewBox="0 0 {picture.width} {picture.height}"
    role="img"
    aria-label="Her track {stay.scene.whereabouts}"
  >
    <Sheet scene={stay.scene}/>
    <path class="thread-edge" d={track}/>
    <path class="thread" d={track} pathLength="1"/>
    for spot in stay.scene.obstacle_spots() key spot {
      <g transform={picture.standing_at(spot.units())}>
        <Cutout pieces={obstacles.of(stay.scene)}/>
      </g>
    }
    for trunk in stage.grove.trunks key trunk.tree { <TreeTrunk trunk={trunk}/> }
    <Crowns stage={stage} scene={stay.scene}/>
    if stay.has_prop() {
      <g
        class="prize"
        transform="{picture.standing_at(stay.scene.prop_spot().units())} scale(1.7) translate(0 -22)"
      >
        <circle r="30"/>
        <Cutout pieces={props.of(stay.scene)}/>
      </g>
    }
    children()
  </svg>
}
