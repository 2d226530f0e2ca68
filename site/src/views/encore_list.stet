// Choosing an encore, from those that she has begun or by its number.
import fields
import extra/data_table
import widgets/dialog
import ../art/rose { PaperRose }
import ../rules/address
import ../rules/encores { Encore }
import ../rules/ink
import ../rules/roses { RoseCount }
import ../state/dialogs
import ../state/encore_book
import ../state/show
import ./strip_button { StripButton }

pub data Row { encore: Encore, roses: RoseCount }
pub Row is fields.Fields

fn choose(encore: Encore) {
  dialogs.close(:encore_list)
  show.ask_to_begin(:encore(encore))
}

pub view EncoreList() {
  <dialog.Dialog class="encores" aria-label="Encores" on.close={dialogs.close(:encore_list)}>
    <header>
      <h2>"Encores"</h2>
      <button on.click={dialogs.close(:encore_list)}>"Close"</button>
    </header>
    <div class="offers">
      if encore_book.lowest_unfinished is some(encore) {
        <button class="primary" autofocus on.click={choose(encore)}>"Begin Encore {encore}"</button>
      }
      <NumberBox/>
    </div>
    <Begun/>
  </dialog.Dialog>
}

view NumberBox() {
  var typed = ""

  // Each refusal is drawn afresh, so that a screen reader says it again.
  var refusals = 0

  fn submit() {
    if address.read_number(@typed.trim()) is some(encore) { choose(encore) } else { @refusals += 1 }
  }

  <form on.submit={submit()}>
    <label>
      "Encore number"
      <input inputmode="numeric" autocomplete="off" value={edit @typed}/>
    </label>
    <button>"Begin"</button>
  </form>
  if @refusals > 0 {
    <p role="alert" key={@refusals}>{address.no_such_encore}</p>
  }
}

view Begun() {
  live rows = encore_book.begun().map(encore => Row { encore, roses: encore_book.best(encore) })
  live columns = [
    data_table.column("encore", "Encore"),
    data_table.column("roses", "Roses"),
    data_table.column("ink", "Arrows", sortable: false, has_data: false),
    data_table.actions_column("Strip", width: 72),
  ]
  live table = data_table.table(@rows, row => "{row.encore}", @columns, default_sort: "encore")

  if @rows.is_empty() {
    <p class="none-yet">"She hasn't inked or finished any yet."</p>
  } else {
    <data_table.Table table={@table} label="Encores with ink or roses" cards={false}>
      view cell(row, field) {
        match field {
          "encore" => <button class="link" on.click={choose(row.encore)}>
            "Encore {row.encore}"
          </button>
          "roses" => <span class="bouquet" role="img" aria-label="{row.roses} of 3 roses">
            for _ in 0..row.roses { <PaperRose/> }
          </span>
          "ink" => <InkCount encore={row.encore}/>
          else => <StripButton routine={:encore(row.encore)} class="small">"Strip"</StripButton>
        }
      }
    </data_table.Table>
    if @rows.size > (data_table.Query {}).page_size { <data_table.Footer table={@table}/> }
  }
}

view InkCount(encore: Encore) {
  live stage = encores.setting(encore).script.stage

  "{ink.shown(@stage, encore_book.inked(encore)).size} of {ink.every_arrow(@stage).size}"
}
