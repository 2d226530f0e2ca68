// The end of a routine, and the same strip when it's opened again from the playbill.
import widgets/dialog
import ../art/rose { PaperRose }
import ../rules/performance { Performance }
import ../rules/roses
import ../state/dialogs
import ../state/encore_book
import ../state/routes
import ../state/show
import ./paper_strip { PaperStrip }

pub view CurtainCall() {
  <Ending
    done={show.now}
    label="Curtain call"
    heading={if show.routine == :act(:finale) { "The End" } else { "Brava!" }}
    on.close={dialogs.close(:curtain_call)}
  >
    <button on.click={dialogs.close(:curtain_call)}>"Fold it up"</button>
    <button on.click={show.begin(show.routine)}>"Skate it again"</button>
    if show.routine.next() is some(next) {
      <button class="onward" autofocus on.click={show.begin(next)}>"On to {next.name()}"</button>
    } else {
      <button class="onward" autofocus on.click={show.begin(:act(:year))}>"Back to Act I"</button>
    }
    if show.routine == :act(:finale) and encore_book.lowest_unfinished is some(encore) {
      <button class="onward" on.click={show.begin(:encore(encore))}>"On to Encore {encore}"</button>
    }
  </Ending>
}

pub view RecalledStrip(done: Performance) {
  <Ending
    done={done}
    label="{done.routine.name()}'s strip"
    heading={done.routine.title()}
    on.close={dialogs.close(:strip(done))}
  >
    <button class="onward" autofocus on.click={dialogs.close(:strip(done))}>"Fold it up"</button>
  </Ending>
}

// The children are the buttons that it ends with.
view Ending(done: Performance, label: Str, heading: Str, children: view(), on.close) {
  // It keeps the panels that it opened with, whatever another tab finishes meanwhile.
  var panels = routes.strip_of(done)

  // In a low window, giving a button the focus has scrolled down to it.
  task open_at_top { Window.scroll("ending", 0, 0) }

  <dialog.Dialog id="ending" class="curtain-call" aria-label={label} on.close={on.close()}>
    <hgroup>
      <h2>{heading}</h2>
      <p>"It looked like going in circles. Unfolded, it was one long way."</p>
    </hgroup>
    <PaperStrip panels={@panels}/>
    if routes.is_unkept(done.routine) {
      <p id="unkept" role="status">"There was no room to save this route, so it wasn't kept."</p>
    }
    <ul id="roses">
      for i, award in roses.verdict_on(done) key i {
        <li class.won={award.is_won}>
          <span role="img" aria-label={if award.is_won { "A rose" } else { "No rose" }}>
            <PaperRose/>
          </span>
          {award.reason}
        </li>
      }
    </ul>
    <div class="row choices">children()</div>
  </dialog.Dialog>
}
