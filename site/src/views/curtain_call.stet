// The end of an act.
import widgets/dialog
import ../art/rose { PaperRose }
import ../state/scrapbook
import ../state/show
import ./paper_strip { PaperStrip }

pub view CurtainCall() {
  <dialog.Dialog
    class="curtain-call"
    aria-label="Curtain call"
    on.close={show.close_curtain_call()}
  >
    <hgroup>
      <h2>
        if show.act.next() is none { "The End" } else { "Brava!" }
      </h2>
      <p>"It looked like going in circles. Unfolded, it was one long way."</p>
    </hgroup>
    <PaperStrip panels={show.strip_of(show.now)}/>
    if scrapbook.unkept.has(show.act) {
      <p id="unkept" role="status">"There was no room to save this route, so it wasn't kept."</p>
    }
    <ul id="roses">
      for i, award in show.verdict key i {
        <li class.won={award.is_won}>
          <span role="img" aria-label={if award.is_won { "A rose" } else { "No rose" }}>
            <PaperRose/>
          </span>
          {award.reason}
        </li>
      }
    </ul>
    <div class="row choices">
      <button on.click={show.close_curtain_call()}>"Fold it up"</button>
      <button on.click={show.begin(show.act)}>"Skate it again"</button>
      if show.act.next() is some(next) {
        <button class="onward" autofocus on.click={show.begin(next)}>
          "On to Act {next.numeral}"
        </button>
      } else {
        <button class="onward" autofocus on.click={show.begin(:year)}>"Back to Act I"</button>
      }
    </div>
  </dialog.Dialog>
}
