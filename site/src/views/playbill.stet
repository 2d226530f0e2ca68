// The playbill beside the theater, which has the acts, the props and her turns.
import icons { Icon }
import ../art/paper { Cutout }
import ../art/props
import ../art/rose { PaperRose }
import ../rules/acts { Act }
import ../rules/scenes { Scene }
import ../state/dialogs
import ../state/hints
import ../state/music_box
import ../state/show
import ../state/slots
import ./scene_map { SceneMap }
import ./strip_button { StripButton }
import ./turn_tag { TurnTag }

// There's room for this many of her latest turns.
const turns_listed = 7

pub view Playbill() {
  <aside aria-label="Playbill">
    <nav aria-label="Acts">
      for act in Act.all {
        <div>
          <ActButton act={act}/>
          <StripButton
            routine={:act(act)}
            class="strip"
            data-tip="Unfold her latest route through {act.title}"
          >
            <Icon name={icons.map}/>"Strip"
          </StripButton>
        </div>
      }
      <button
        class="encores"
        class.under-way={show.routine is :encore(_)}
        aria-haspopup="dialog"
        data-tip="New stages, whose maps she draws herself"
        on.click={dialogs.open_encore_list()}
      >
        "Encores"
      </button>
    </nav>
    <hgroup><h2>{show.routine.title()}</h2><p>{show.routine.lesson()}</p></hgroup>
    <section>
      <h3>"Props, in order"</h3>
      <ol id="props">
        for scene in show.script.errands { <PropCard scene={scene}/> }
      </ol>
    </section>
    <section><h3>"Where the trees lead"</h3><SceneMap/></section>
    <section><h3>"Turns she hasn't undone"</h3><TurnList/></section>
    <footer>
      <p id="tally">
        "{show.scene_changes.with_noun("scene change", "scene changes")}, par {show.par}"
        " · {show.now.bumps.with_noun("bump", "bumps")}"
      </p>
      <Buttons/>
    </footer>
  </aside>
}

view Buttons() {
  <div class="row">
    <button
      class="small"
      aria-pressed={hints.are_on}
      data-tip="Show which tree to circle"
      data-tip-keys="H"
      on.click={hints.toggle()}
    >
      <Icon name={icons.lightbulb}/>"Hints"
    </button>
    <button
      class="small"
      aria-pressed={music_box.is_on}
      data-tip="Her circles turn a music box"
      data-tip-keys="M"
      on.click={music_box.toggle()}
    >
      <Icon name={icons.music}/>"Music"
    </button>
  </div>
  <div class="row">
    <button
      class="small"
      disabled={not show.can_take_back}
      data-tip="Undo her latest scene change, unless she has fetched a prop since"
      data-tip-keys="B"
      on.click={show.take_back()}
    >
      "Take back"
    </button>
    <button
      class="small"
      data-tip="Begin this {if show.routine is :act(_) { "act" } else { "encore" }} again"
      data-tip-keys="R"
      on.click={show.ask_to_begin(show.routine)}
    >
      "Start over"
    </button>
  </div>
}

view ActButton(act: Act) {
  live best = slots.best(act)

  <button
    aria-label="Act {act.numeral}"
    data-tip="{act.title} · {@best} of 3 roses"
    aria-pressed={show.routine == :act(act)}
    on.click={if show.routine != :act(act) { show.ask_to_begin(:act(act)) }}
  >
    "Act {act.numeral}"
    <span class="bouquet">
      for _ in 0..@best { <PaperRose/> }
    </span>
  </button>
}

view PropCard(scene: Scene) {
  live is_fetched = not show.errands_left.has(scene)

  <li class.fetched={@is_fetched} class.next={show.errand == scene}>
    <svg viewBox="-30 -30 60 60" role="img" aria-label={scene.prop}>
      <Cutout pieces={props.of(scene)}/>
    </svg>
    {scene.title}
    if @is_fetched {
      <span class="tick" role="img" aria-label="fetched"><Icon name={icons.check}/></span>
    }
  </li>
}

view TurnList() {
  live wound = show.place.winding.turns
  live left_out = max(@wound.size - turns_listed, 0)

  <ol id="winding">
    if @wound.is_empty() {
      <li class="aside">"None, so she's in the scene where she began."</li>
    }
    if @left_out > 0 { <li class="aside">"{@left_out} earlier"</li> }
    for i, turn in @wound[@left_out..] key i { <li><TurnTag turn={turn}/></li> }
  </ol>
}
