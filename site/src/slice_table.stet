// The working behind the charge, which either side can check line by line.
import extra/data_table { column, Query }
import ../../share/causes { Party }
import ../../src/charge { Standing }
import ../../src/slices { IdleSlice }

pub view SliceTable(slices: List<IdleSlice>) {
  var query = Query { page_size: 500 }  // A full sheet fits on one page.
  live columns = [
    column("times", "When", sortable: false),
    column("minutes", "Min", numeric: true, has_data: false),
    column("party", "Falls to", sortable: false),
    column("reason", "Why", sortable: false, cell_class: "wrap"),
    column("standing", "Ship's charge", sortable: false),
  ]
  live table = data_table.table(
    slices,
    slice => "{slice.period.from}",
    @columns,
    @query,
    on.query: @query = value,
  )

  <section class="slices">
    <h2>"Minute by minute"</h2>
    <data_table.Table table={@table} label="Minute by minute" empty="There are no idle minutes.">
      view cell(slice, field) {
        match field {
          "minutes" => "{slice.period.length()}"
          "party" => <PartyLabel party={slice.party}/>
          "standing" => <StandingLabel standing={slice.standing}/>
          else => "{@table.cell_text(slice, field)}"
        }
      }
    </data_table.Table>
  </section>
}

view PartyLabel(party: Party?) {
  if party is some(payer) {
    <span class="keyed party-{payer.name}">{payer.label}</span>
  } else {
    <span class="muted">"Not recorded"</span>
  }
}

view StandingLabel(standing: Standing) {
  match standing {
    :agreed => <b>"Agreed"</b>
    :disputed => <span class="danger">"On a dispute"</span>
    :waiting => <span>"Unanswered"</span>
    :not_charged => <span class="muted">"None"</span>
  }
}
