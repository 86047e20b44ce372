// The dialog that moves a stoppage to another sheet.
import locale
import text_search
import time
import widgets/combobox { Option, SearchableSelect }
import widgets/dialog
import ../../src/overview { ShipRow }
import ../../src/stoppage_rows { StoppageRow }

// `on.move` is given the id of the sheet that was chosen.
pub view MoveDialog(row: StoppageRow, on.move: Text, on.close) {
  live ships = Server.overview.open_ships()
  live others = @ships.map(all => choices(all, row.shown.id, row.shown.day))
  var search = ""

  fn send(to_id: Text) { await on.move(to_id) }

  <dialog.AlertDialog aria-label="Move a stoppage" on.close={on.close()}>
    // allow(unchecked-edit): Its one field begins blank, and the call's Seen has the stoppage.
    <form
      on.submit={
        await send(form)
        on.close()
      }
    >
      <hgroup>
        <h2>"Move #{row.number} {row.entry.cause.label}"</h2>
        <p>{row.times}</p>
      </hgroup>
      <div class="picker">
        <label>
          "To the sheet for"
          <SearchableSelect
            name="to_id"
            options={@others.map(all => all.filter(it => text_search.contains(it.label, @search)))}
            placeholder="Choose a ship and day"
            no_options="No other open sheet matches."
            required
            on.search={@search = value}
          />
        </label>
        if @others?.is_empty() == true { <small class="muted">"No other sheet is open."</small> }
      </div>
      <p class="alert">
        "It's withdrawn here, and awaits an answer there, with its times and its note. The agent's answer and version don't go with it."
      </p>
      <footer>
        <button class="primary">"Move it"</button>
        <button type="button" on.click={on.close()}>"Cancel"</button>
      </footer>
    </form>
  </dialog.AlertDialog>
}

// The other ships that are in on the same day come first.
fn choices(ships: [ShipRow], own_id: Str, own_day: time.Date) -> List<Option> {
  ships
    .filter(it => it.id != own_id)
    .sorted_by(it => (time.days_between(own_day, it.day).abs(), it.name[..]))
    .map(it => Option { value: it.id, label: "{it.name}, {locale.date(it.day)}" })
}
