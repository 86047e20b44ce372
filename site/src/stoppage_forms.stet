// The dialogs that record a stoppage and correct one.
import editing { Draft }
import time
import widgets/dialog
import ../../share/causes { Cause, Party }
import ../../src/entry { Entry }
import ../../src/stoppage_rows { StoppageRow }
import ../../src/stoppages
import ./layout { Field }
import ./words { cause_and_times }

pub view RecordDialog(id: Text, day: time.Date, on.close) {
  var draft = Draft<Entry>.blank().preset((edit new) => new.day.set(day))

  <dialog.AlertDialog aria-label="New stoppage" on.close={on.close()}>
    <form
      edits={edit @draft}
      key={id}
      on.submit={
        await Server.stoppages.record(id, form)
        on.close()
      }
    >
      <h2>"New stoppage"</h2>
      <EntryFields entry={edit @draft}/>
      <footer>
        <button class="primary">"Record"</button>
        <button type="button" on.click={on.close()}>"Cancel"</button>
      </footer>
    </form>
  </dialog.AlertDialog>
}

pub view EditDialog(row: StoppageRow, on.close) {
  var draft = Draft.of(row.entry)

  <dialog.AlertDialog aria-label="Edit a stoppage" on.close={on.close()}>
    <form
      edits={edit @draft}
      key={row.number}
      on.submit={
        await Server.stoppages.correct(row.shown.id, row.number, form)
        on.close()
      }
    >
      <h2>"Edit stoppage #{row.number}"</h2>
      match row.status {
        :accepted => <p class="alert warning">
          "The agent has accepted this. Any change cancels that."
        </p>
        :disputed(reason) => <p class="alert">"The agent says: “{reason}”"</p>
        else => {}
      }
      if row.version is some(version) {
        <p class="alert warning">
          "Any change drops the agent's version: {cause_and_times(version)}."
        </p>
      }
      <EntryFields entry={edit @draft}/>
      <footer>
        <button class="primary">"Save"</button>
        <button type="button" on.click={on.close()}>"Cancel"</button>
      </footer>
    </form>
  </dialog.AlertDialog>
}

view EntryFields(edit entry: Draft<Entry>) {
  <CauseAndTimes entry={edit @entry} parties={Party.all} needs_end={false}/>
  <Field label="Note" value={edit @entry.note} autocomplete="off"/>
}

// Only the causes of `parties` are offered.
pub view CauseAndTimes(edit entry: Draft<Entry>, parties: [Party], needs_end: Bool) {
  <div>
    <label>
      "What stopped the work"
      <select value={edit @entry.cause} required>
        <option value="">"Choose a cause"</option>
        for party in parties {
          <optgroup label={words.whose(party)}>
            for cause in Cause.all if cause.party == party {
              <option value={cause.name}>{cause.label}</option>
            }
          </optgroup>
        }
      </select>
    </label>
  </div>
  <div class="pair">
    <Field label="Start" type="time" value={edit @entry.start} required/>
    <Field label="End" type="time" value={edit @entry.end} required={needs_end}/>
    <Field label="Day" type="date" value={edit @entry.day} required/>
    <Field label="End day, if later" type="date" value={edit @entry.end_day}/>
  </div>
  <small class="muted">
    "Go by the quay's clock."
    if not needs_end { " Leave the end blank if the crew is still stopped." }
  </small>
}
