// The people and the ship that most scenes begin with. A scene starts on 2027-03-01, just after
// 09:00 UTC, which is 17:00 on this quay. scenes.tests has sheets that are further along.
import calls { Edit, ExportCall, Seen }
import test_tabs { BrowserTab }
import time
import server/scenarios { TestClient }
import ../share/causes { Cause }
import ./answers
import ./charge { Charge }
import ./decision { Shown }
import ./entry { Entry }
import ./people { invited }
import ./ship { Money, Ship }
import ./ships { Details }
import ./statement { Statement }
import ./stoppage { Status }
import ./stoppages
import ./overview
import ./closing
import ./history { Line }
import ./moves
import ./reports
import ./adoption { Contested }

pub data Quay { foreman: TestClient, agent: TestClient, agent_id: Text, id: Text }

pub fn march(day: Int) -> time.Date { time.Date.of(2027, 3, day) else panic("not in March") }
pub fn january(day: Int) -> time.Date { time.Date.of(2027, 1, day) else panic("not in January") }

// Its idle time costs $10 a minute.
pub fn aurora(agent_id: Text?) -> Details {
  Details {
    name: "Aurora",
    berth: "Berth 2",
    day: march(1),
    zone: "Asia/Singapore",
    agent_id,
    rate: 600,
  }
}

// For tests that have no server. Its idle time costs $1 a minute.
pub fn sample_ship() -> Ship {
  Ship {
    name: "Aurora",
    berth: "",
    day: march(1),
    zone: "UTC",
    agent_id: "ann",
    rate: 60,
    currency: :usd,
  }
}

pub fn Quay.new(day: time.Date = march(1), zone: Str = "Asia/Singapore") -> Quay {
  ((foreman, _), (agent, agent_id)) = (invited("fay", :foreman), invited("ann"))
  id = foreman.send(Server.ships.add(Details { ..aurora(agent_id), day, zone: Text(zone) }))
  Quay { foreman, agent, agent_id, id }
}

pub fn Quay.in_january() -> Quay { Quay(day: january(2), zone: "UTC") }

// Adds another sheet, with the same people and whichever details aren't changed.
pub fn Quay.beside(self, change: fn(edit Details)) -> Quay {
  var details = @sheet().ship
  change(edit details)
  Quay { ..self, id: @foreman.send(Server.ships.add(details)) }
}

pub fn Quay.foremans_tab(self) -> BrowserTab { @foreman.open_tab("/ships/{@id}") }
pub fn Quay.agents_tab(self) -> BrowserTab { @agent.open_tab("/ships/{@id}") }

pub fn clock_time(text: Str) -> time.TimeOfDay {
  time.TimeOfDay.parse(text) else panic("not a time")
}

// With "" for its end, it's still running.
pub fn entry_on(day: time.Date, cause: Cause, start: Str, end: Str) -> Entry {
  Entry { cause, day, start: clock_time(start), end: time.TimeOfDay.parse(end) }
}

// Every helper that takes a cause and times puts them on the sheet's own loading day.
pub fn Quay.entry(self, cause: Cause, start: Str, end: Str) -> Entry {
  entry_on(@sheet().ship.day, cause, start, end)
}

pub fn Quay.recording(self, cause: Cause, start: Str, end: Str) -> ExportCall<()> {
  Server.stoppages.record(@id, @entry(cause, start, end))
}

pub fn Quay.record(self, cause: Cause, start: Str, end: Str) {
  @record_entry(@entry(cause, start, end))
}

pub fn Quay.record_entry(self, entry: Entry) { @foreman.send(Server.stoppages.record(@id, entry)) }
pub fn Quay.record_hatch(self) { @record(:closed_hatch, "10:00", "11:00") }
pub fn Quay.withdraw(self, number: Int) { @foreman.send(Server.stoppages.withdraw(@seen(number))) }

pub fn Quay.sheet(self) -> Statement { @foreman.send(Server.statement.get(@id)) }
pub fn Quay.statuses(self) -> List<Status> { @sheet().rows.map(row => row.status) }
pub fn Quay.seen(self, number: Int) -> Seen<Shown> { Seen.of(@sheet().rows[number - 1].shown) }
pub fn Quay.accept(self, number: Int) { @agent.send(Server.answers.accept(@seen(number))) }

// Accepts it at the agreed charge that the page would ask about.
pub fn Quay.accept_once_asked(self, number: Int) {
  agreed = @agent.send(Server.answers.agreed_if_accepted(@id, number))
  @agent.send(Server.answers.accept(@seen(number), agreed))
}

pub fn Quay.dispute(self, number: Int) {
  @agent.send(Server.answers.dispute(@seen(number), "Not so"))
}

// The call that disputes a stoppage with the agent's version of it.
pub fn Quay.version(self, number: Int, cause: Cause, start: Str, end: Str) -> ExportCall<()> {
  Server.answers.dispute(@seen(number), "Not so", @entry(cause, start, end))
}

pub fn Quay.report(self, cause: Cause, start: Str, end: Str) -> ExportCall<()> {
  Server.reports.give(@id, @entry(cause, start, end), "We saw it")
}

pub fn Quay.taking_back(self, at: Int = 0) -> ExportCall<()> {
  Server.reports.take_back(@id, @sheet().reports[at].id)
}

pub fn Quay.adopting_version(self, number: Int) -> ExportCall<()> {
  Server.adoption.adopt_version(Seen.of(Contested {
    id: @id,
    stoppage: @seen(number).value.stoppage,
  }))
}

pub fn Quay.adopting_report(self) -> ExportCall<()> {
  Server.adoption.adopt_report(@id, @sheet().reports[0].id)
}

pub fn Quay.moving(self, number: Int, to: Quay) -> ExportCall<()> {
  Server.moves.move(@seen(number), to.id)
}

// What's agreed, on disputes, awaiting an answer and at most. The list has to say the same.
pub fn Quay.figures(self) -> List<Money> {
  Charge { agreed, disputed, waiting, at_most } = @sheet().charge
  listed = @foreman.send(Server.overview.open_ships()).first_where(it => it.id == @id)
  expect listed.map(it => (it.agreed, it.disputed, it.waiting))
    == (agreed.amount, disputed.amount, waiting.amount)
  [agreed.amount, disputed.amount, waiting.amount, at_most.amount]
}

pub fn Quay.closing(self) -> ExportCall<()> { Server.closing.close(Seen.of(@sheet().history_mark)) }

pub fn Quay.reopening(self) -> ExportCall<()> {
  Server.closing.reopen(Seen.of(@sheet().history_mark))
}

pub fn Quay.close(self) { @foreman.send(@closing()) }

pub fn Quay.lines_for(self, reader: TestClient) -> List<Line> {
  reader.send(Server.history.lines(@id))
}

pub fn Quay.lines(self) -> List<Line> { @lines_for(@foreman) }
pub fn Quay.last_line(self) -> Text { @lines()[0].description }

// The call that edits a stoppage, beginning from what it is now.
pub fn Quay.correction(self, number: Int, changed: Entry) -> ExportCall<Entry> {
  Server.stoppages.correct(@id, number, Edit.of(@sheet().rows[number - 1].entry, changed))
}

// The call that edits the ship's details, beginning from what they are now.
pub fn Quay.update(self, change: fn(edit Details)) -> ExportCall<Details> {
  was = @sheet().ship
  var changed = copy was
  change(edit changed)
  Server.ships.update(@id, Edit.of(was, changed))
}

pub fn Quay.handover(self, agent_id: Text?) -> ExportCall<Details> {
  @update(it => { it.agent_id = agent_id })
}
