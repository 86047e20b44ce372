// The dialogs that add a ship and change its details.
import editing { Draft }
import locale
import router
import text_search
import widgets/combobox { Option, SelectField }
import widgets/dialog
import ../../src/people
import ../../src/ship { Currency }
import ../../src/ships { Details }
import ./layout { Field }

pub view NewShipDialog(on.close) {
  var today = locale.local_date(Clock.now())
  var zone = locale.zone_name()
  var draft = Draft<Details>.blank().preset((edit new) => {
    if @today is some(today) { new.day.set(today) }
    new.zone.set(@zone)
  })

  <dialog.AlertDialog aria-label="New ship" on.close={on.close()}>
    <form
      edits={edit @draft}
      key={1}
      on.submit={
        id = await Server.ships.add(form)
        router.push("/ships/{id}")
      }
    >
      <h2>"New ship"</h2>
      <ShipFields details={edit @draft}/>
      <footer>
        <button class="primary">"Add the ship"</button>
        <button type="button" on.click={on.close()}>"Cancel"</button>
      </footer>
    </form>
  </dialog.AlertDialog>
}

pub view EditShipDialog(id: Text, details: Details, may_name_agent: Bool, on.close) {
  var draft = Draft.of(details)

  <dialog.AlertDialog aria-label="Edit the ship" on.close={on.close()}>
    <form
      edits={edit @draft}
      key={id}
      on.submit={
        await Server.ships.update(id, form)
        on.close()
      }
    >
      <h2>"Edit the ship"</h2>
      <p class="alert">
        "Changing anything but the berth cancels every acceptance, and the agent's versions that have a cause of the ship's."
      </p>
      <ShipFields
        details={edit @draft}
        fixed_agent_id={if may_name_agent { none } else { details.agent_id }}
      />
      <footer>
        <button class="primary">"Save"</button>
        <button type="button" on.click={on.close()}>"Cancel"</button>
      </footer>
    </form>
  </dialog.AlertDialog>
}

// `fixed_agent_id` is the saved agent, if this person may not replace them.
view ShipFields(edit details: Draft<Details>, fixed_agent_id: Text? = none) {
  live everyone = Server.people.list()
  live zones = Server.ships.time_zones()

  // Anyone can join under any name, so the confirmed address is shown too.
  live agents = (@everyone else [])
    .filter(
      person => (person.role == :agent and not person.is_disabled)
        or person.id == @details.agent_id.text()
        or person.id == fixed_agent_id
    )
    .map(person => Option { value: person.id, label: "{person.name} ({person.email})" })

  // Someone who chose another agent just before it became fixed can put the saved one back.
  live is_agent_locked = fixed_agent_id == @details.agent_id.text()

  <Field label="Ship's name" value={edit @details.name} required autofocus autocomplete="off"/>
  <div class="pair">
    <Field label="Loading day" type="date" value={edit @details.day} required/>
    <Field label="Berth" value={edit @details.berth}/>
  </div>
  <fieldset class="agent-field" disabled={@is_agent_locked}>
    <Picker
      label="Ship's agent"
      placeholder="Nobody yet"
      value={edit @details.agent_id}
      options={@agents}
    />
    if fixed_agent_id is not none {
      <small class="muted">
        "Only a manager can change the agent while there's a stoppage or a report."
      </small>
    }
  </fieldset>
  <div class="pair">
    <Field label="Rate per idle hour" inputmode="decimal" value={edit @details.rate} required/>
    <label>
      "Currency"
      <select value={edit @details.currency}>
        for currency in Currency.all {
          <option value={currency.name}>{currency.name.upper_ascii()}</option>
        }
      </select>
    </label>
  </div>
  <Picker
    label="Quay's time zone"
    placeholder="Type a city"
    value={edit @details.zone}
    options={(@zones else []).map(zone => Option { value: zone, label: zone.replace("_", " ") })}
  />
}

view Picker(label: Str, placeholder: Str, edit value: Draft<Text?>, options: List<Option>) {
  var search = ""

  <div class="picker">
    <label>
      {label}
      <SelectField
        value={edit @value}
        options={options.filter(option => text_search.contains(option.label, @search))}
        saved={options.first_where(option => option.value == @value.text())}
        placeholder={placeholder}
        mode={:auto_highlight}
        on.search={@search = value}
      />
    </label>
  </div>
}
