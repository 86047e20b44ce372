// The dialogs in which an agent disputes a stoppage, and reports a missing one.
import calls
import editing { Draft }
import time
import widgets/dialog
import ../../share/causes { Party }
import ../../src/answers
import ../../src/entry { Entry }
import ../../src/reports
import ../../src/stoppage { Reason }
import ../../src/stoppage_rows { StoppageRow }
import ./stoppage_forms { CauseAndTimes }
import ./words { cause_and_times }

pub view DisputeDialog(row: StoppageRow, on.close) {
  live choice = calls.deciding_on(row.shown)
  live earlier_reason = if row.status is :disputed(reason) { Text(reason) } else { "" }
  var draft = Draft<Entry>.blank().preset((edit new) => new.set(row.version?.entry else row.entry))
  var has_version = row.version is not none

  fn send(reason: Reason) { await Server.answers.dispute(@choice.seen, reason) }

  fn send_with_version(version: Entry, reason: Reason) {
    await Server.answers.dispute(@choice.seen, reason, version)
  }

  <dialog.AlertDialog aria-label="Your dispute" on.close={on.close()}>
    // allow(unchecked-edit): The call's Seen has the saved reason and version.
    <form
      edits={edit @draft}
      key={row.number}
      on.submit={
        if @has_version { await send_with_version(form) } else { await send(form) }
        on.close()
      }
    >
      <hgroup>
        <h2>"Dispute #{row.number} {row.entry.cause.label}"</h2>
        <p>{row.times}</p>
      </hgroup>
      if row.version is some(version) {
        <p class="alert">
          "This {if @has_version { "replaces" } else { "drops" }} your version: {cause_and_times(version)}."
        </p>
      }
      if row.has_covering_version {
        <p class="alert warning">
          "If you drop or alter this version, the minutes that it covers may become agreed."
        </p>
      }
      <div>
        <label>
          "What's wrong with it?"
          <textarea name="reason" value={@earlier_reason} required autofocus></textarea>
        </label>
      </div>
      <label><input type="checkbox" checked={edit @has_version}/>"Give my version of it"</label>
      if @has_version {
        <p class="alert warning">
          "Minutes that are the ship's either way, as recorded and in your version, become agreed."
        </p>
        <CauseAndTimes entry={edit @draft} parties={Party.all} needs_end={true}/>
      }
      <footer>
        <button class="primary">"Send the dispute"</button>
        <button type="button" on.click={on.close()}>"Cancel"</button>
      </footer>
    </form>
  </dialog.AlertDialog>
}

pub view ReportDialog(id: Text, day: time.Date, on.close) {
  var draft = Draft<Entry>.blank().preset((edit new) => new.day.set(day))

  <dialog.AlertDialog aria-label="Your report" on.close={on.close()}>
    <form
      edits={edit @draft}
      key={id}
      on.submit={
        await Server.reports.give(id, form)
        on.close()
      }
    >
      <h2>"A missing stoppage"</h2>
      <CauseAndTimes entry={edit @draft} parties={[:nobody, :terminal]} needs_end={true}/>
      <div>
        <label>"Why should it be on the sheet?" <textarea name="reason" required></textarea></label>
      </div>
      <footer>
        <button class="primary">"Send the report"</button>
        <button type="button" on.click={on.close()}>"Cancel"</button>
      </footer>
    </form>
  </dialog.AlertDialog>
}
