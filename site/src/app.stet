// Around the Paper Tree: a skating game in a toy theater.
import widgets/dialog
import widgets/shortcuts { Command }
import widgets/toasts
import widgets/tooltips
import ./state/controls
import ./state/dialogs
import ./state/hints
import ./state/music_box
import ./state/show
import ./views/curtain_call { CurtainCall, RecalledStrip }
import ./views/encore_list { EncoreList }
import ./views/playbill { Playbill }
import ./views/theater { Theater }

with music_box.Speaker = music_box.WebAudio {}

type Shortcut = hints | music | take_back | start_over

const commands: List<Command<Shortcut>> = [
  Command { id: Shortcut.hints, label: "Hints", keys: "h" },
  Command { id: Shortcut.music, label: "Music", keys: "m" },
  Command { id: Shortcut.take_back, label: "Take back", keys: "b" },
  Command { id: Shortcut.start_over, label: "Start over", keys: "r" },
]

var listener = shortcuts.Listener()

fn press_key(event: KeyEvent) {
  music_box.wake()
  if dialogs.takes_every_key { return }

  // Steering comes first, since on some keyboards one of its keys has a shortcut's letter.
  if controls.press_key(event) or event.repeat { return }
  shortcut = @listener.press(event, commands) else return
  match shortcut {
    :hints => hints.toggle()
    :music => music_box.toggle()
    :take_back => show.take_back()
    :start_over => show.ask_to_begin(show.routine)
  }
}

view Page() {
  <main
    class="house light"
    on.keydown={press_key(event)}
    on.keyup={controls.release_key(event)}
    on.pointerdown={if not event.touch { music_box.wake() }}
    on.pointerup={music_box.wake()}
  >
    <h1 class="sr-only">"Around the Paper Tree"</h1>
    <div class="auditorium">
      <Theater/>
      if show.has_bowed {
        <button class="unfold" on.click={dialogs.open_curtain_call()}>"Unfold her route"</button>
      }
      <p id="prompter" role="status">{hints.prompt}</p>
      <p class="how-to">"Drag on the ice to lead her, or hold the arrow keys."</p>
    </div>
    <Playbill/>
    for i, shown in dialogs.shown key i {
      match shown {
        :curtain_call => <CurtainCall/>
        :encore_list => <EncoreList/>
        :strip(done) => <RecalledStrip done={done}/>
        :question => {}  // ConfirmDialog draws it.
      }
    }
    <dialog.ConfirmDialog/>
    <toasts.ToastList/>
    <tooltips.Tooltips popup_class="tooltip"/>
  </main>
}
