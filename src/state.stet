// What the server saves, and the rules that it follows. Rows are held in memory, and each change is
// synced to a log on disk before the reply is sent.
import time
import server/members
import server/private_rows { Private }
import server/saved_state
import server/store
import ../share/minutes { last_minute, Minute }
import ./quay_clock { current_minute }
import ./roles { Role }
import ./sheet { Sheet }
import ./sheet_rules

// A form shows the message that follows each `where`.
pub type UserName = Text
  where not it.is_blank() and it.char_count() <= 100, "Enter a name of up to 100 characters."

// `description` follows the user's name, as in "opened the sheet."
pub data Event { minute: Minute, user_id: Text, description: Text, trace: Trace? = none }

// A move's other sheet, and a description that names it. The two sheets may have different agents,
// now or later, so src/access.stet gives this only to someone who may see that one too.
pub data Trace { sheet_id: Text, description: Text }

// Disputing and then accepting every stoppage on a full sheet takes 200.
const max_lines_by_agent = 500

// In `closed`, and beside the agent's id, 1 stands for a closed sheet and 0 for an open one.
pub data SheetIndexes {
  closed: store.Index<Int>,
  agent: store.Index<(Text, Int)>,
  call: store.Index<(Text, time.Date)>,
}

pub SheetIndexes is store.Indexes<Text, Private<Sheet>> {
  fn add_keys(edit self, _id: Text, stored: Private<Sheet>) {
    saved = stored.read_for_index(@call)
    @closed.add(Int(saved.is_closed))
    @agent.add((stored.owner, Int(saved.is_closed)))

    // This isn't unique, since earlier releases told apart names that now have one key.
    @call.add((saved.ship.name_key(), saved.ship.day))
  }
}

pub type State {
  // By user id. Show these to others, since only staff may see someone else's email address.
  pub names: store.Table<Text, UserName> = store.Table(),

  // By id. A sheet's owner is its ship's agent, or "" while it has none.
  pub sheets: store.Table<Text, Private<Sheet>, store.InMemory, SheetIndexes> = store.Table(),

  // By the sheet's id and a number that counts from 0. An event's owner is its sheet.
  pub events: store.Table<(Text, Int), Private<Event>> = store.Table(),
}

pub State is store.Tables

pub fn State.has_ships(self, agent_id: Str) -> Bool {
  @sheets.count_by(it => it.agent, (agent_id, 0)) > 0
    or @sheets.count_by(it => it.agent, (agent_id, 1)) > 0
}

// What's saved under a key, for claims to compare with what the code reads and shows.
pub spec fn State.saved_sheet(self, id: Str) -> Sheet? { unwrap(try @sheets.row(id)) }

pub spec fn State.saved_event(self, id: Str, number: Int) -> Event? {
  unwrap(try @events.row((id, number)))
}

pub const database = saved_state.Database<State>.new()

// Users sign in with an email address that they've shown is theirs. Their session is in a cookie.
pub const store_options: saved_state.Options = saved_state.Options {
  members: members.Options {
    token_transport: :cookie,
    names: :confirmed_emails,
    // So that a manager who leaves can be removed by another.
    top_role: Role.manager.rank(),
  },
}

pub State is saved_state.Stored {
  keeps_members = true
  keeps_jobs = true
  staff_role = Role.foreman.rank()  // The lowest rank for an export that takes `Staff`.

  // This runs after every change, whichever mutation, job or sign-up made it. If a rule is broken,
  // nothing is saved.
  fn rules(before: State, after: State, edit tx: saved_state.Tx) {
    State { names, sheets, events } = after
    is_staff = roles.is_staff(tx.role)

    only_own_name = names.all_changes(before.names, (member_id, _, _) => member_id == tx.user_id)
    kept_own_name =
      tx.keeps_rule("only staff can set someone else's name", only_own_name or is_staff)
    proved require kept_own_name

    agents_stay = names.all_changes(
      before.names,
      (member_id, _, name) => name is not none or not after.has_ships(member_id),
    )
    kept_agents_stay = tx.keeps_rule("a ship's agent keeps a name", agents_stay)
    proved require kept_agents_stay

    none_removed = sheets.all_changes(before.sheets, (_, _, stored) => stored is not none)
      and all_sheets(before, after, (was, changed) => changed.stoppages.size >= was.stoppages.size)
    kept_none_removed = tx.keeps_rule("a sheet or a stoppage is never removed", none_removed)
    proved require kept_none_removed

    is_recorded = sheets.all_changes(
      before.sheets,
      (id, _, _) => events.count_under(id) > before.events.count_under(id),
    )
    kept_is_recorded = tx.keeps_rule("every change to a sheet is in its history", is_recorded)
    proved require kept_is_recorded

    history_is_fixed = events.all_old_rows(before.events, _ => false)
    kept_history_is_fixed = tx.keeps_rule("the history is never rewritten", history_is_fixed)
    proved require kept_history_is_fixed

    is_filed_right = sheets.all_changes(before.sheets, (_, _, row) => {
      stored = row else return true
      stored.owner == (unwrap(stored).ship.agent_id else "")
    })

    kept_is_filed_right = tx.keeps_rule("a sheet is filed under its own agent", is_filed_right)
    proved require kept_is_filed_right

    staff_keep_sheets = is_staff
      or (sheets.all_changes(before.sheets, (_, was, _) => was is not none)
        and all_sheets(before, after, sheet_rules.changes_only_answers))
    kept_staff_keep_sheets =
      tx.keeps_rule("only staff change anything but an answer", staff_keep_sheets)
    proved require kept_staff_keep_sheets

    agent_answers = all_sheets(before, after, (was, changed) => {
      (was.ship.agent_id == tx.user_id and not is_staff)
        or sheet_rules.gives_no_answer(was, changed)
    })

    kept_agent_answers = tx.keeps_rule("only the ship's agent accepts or disputes", agent_answers)
    proved require kept_agent_answers

    agent_reports = all_sheets(before, after, (was, changed) => {
      (was.ship.agent_id == tx.user_id and not is_staff)
        or (sheet_rules.gives_no_report(was, changed) and sheet_rules.keeps_reports(was, changed))
    })

    kept_agent_reports =
      tx.keeps_rule("only the ship's agent gives a report or takes it back", agent_reports)
    proved require kept_agent_reports

    agent_is_fixed = roles.is_manager(tx.role) or all_sheets(before, after, sheet_rules.keeps_agent)
    kept_agent_is_fixed = tx.keeps_rule(
      "only a manager replaces the agent of a sheet with a stoppage or a report",
      agent_is_fixed,
    )
    proved require kept_agent_is_fixed

    // Every change to a sheet adds to its history, so this covers the sheet too.
    own_ships_only = is_staff
      or events.all_changes(
        before.events,
        ((id, _), _, _) => before.sheets.get(id)?.owner == tx.user_id,
      )
    kept_own_ships_only = tx.keeps_rule("an agent writes only to their own ships", own_ships_only)
    proved require kept_own_ships_only

    disputes_stand = not is_staff or all_sheets(before, after, sheet_rules.keeps_disputes)
    kept_disputes_stand =
      tx.keeps_rule("the terminal can't drop a dispute without an edit", disputes_stand)
    proved require kept_disputes_stand

    edits_cancel = all_sheets(before, after, sheet_rules.edits_cancel_acceptance)
    kept_edits_cancel = tx.keeps_rule("editing a stoppage cancels its acceptance", edits_cancel)
    proved require kept_edits_cancel

    edits_drop = all_sheets(before, after, sheet_rules.edits_drop_versions)
    kept_edits_drop = tx.keeps_rule("editing a stoppage drops its version", edits_drop)
    proved require kept_edits_drop

    stays_withdrawn = all_sheets(before, after, sheet_rules.keeps_withdrawals)
    kept_stays_withdrawn = tx.keeps_rule("a withdrawn stoppage never changes", stays_withdrawn)
    proved require kept_stays_withdrawn

    terms_cancel = all_sheets(before, after, sheet_rules.new_terms_cancel_concessions)
    kept_terms_cancel = tx.keeps_rule("new terms cancel all that the agent conceded", terms_cancel)
    proved require kept_terms_cancel

    closes_settled =
      all_sheets(before, after, (_, changed) => not changed.is_closed or changed.is_settled())
    kept_closes_settled =
      tx.keeps_rule("a sheet closes only when nothing on it is open", closes_settled)
    proved require kept_closes_settled

    stays_closed = all_sheets(before, after, (was, changed) => {
      not was.is_closed
        or (roles.is_manager(tx.role) and changed == Sheet { ..was, is_closed: false })
    })

    kept_stays_closed =
      tx.keeps_rule("a closed sheet can only be reopened, and by a manager", stays_closed)
    proved require kept_stays_closed

    now = current_minute(tx.now)
    times_are_past = all_sheets(
      before,
      after,
      (was, changed) => sheet_rules.has_no_future_times(was, changed, now),
    )
    kept_times_are_past = tx.keeps_rule("no time is in the future", times_are_past)
    proved require kept_times_are_past

    only_agent_raises = not is_staff or all_sheets(before, after, sheet_rules.agrees_no_more)
    kept_only_agent_raises =
      tx.keeps_rule("the terminal can't raise the agreed charge", only_agent_raises)
    proved require kept_only_agent_raises

    stays_covered = all_sheets(before, after, sheet_rules.uncovers_no_acceptance)
    kept_stays_covered = tx.keeps_rule("an accepted stoppage's stake never grows", stays_covered)
    proved require kept_stays_covered

    // The agent may take away cover that was only their own word.
    keeps_cover = not is_staff or all_sheets(before, after, sheet_rules.uncovers_no_concession)
    kept_keeps_cover =
      tx.keeps_rule("what the terminal uncovers goes back to the agent", keeps_cover)
    proved require kept_keeps_cover

    // This has no proof. A mutation that could break it looks first, and says why.
    tx.guard_rule(
      "a ship gets only one sheet for a day",
      sheets.all_changes(
        before.sheets,
        (_, old_row, new_row) => makes_no_twin(after, old_row, new_row),
      ),
    )

    // This has no proof. A mutation that could break it calls `overlap.check` first.
    tx.guard_rule(
      "a ship's minute is on only one of its sheets",
      sheets.all_changes(
        before.sheets,
        (id, old_row, new_row) => keeps_clear_of_other_sheets(after, id, old_row, new_row),
      ),
    )

    // An honest request can break this, so it has a message and no proof.
    tx.guard_rule(
      "an agent can't fill a sheet's history",
      is_staff
        or events.all_changes(
          before.events,
          ((id, _), _, _) => has_room(before, after, id, tx.user_id),
        ),
      message: "You've added 500 lines to this sheet's history. You can still answer a stoppage that awaits it, accept a disputed one, or take back a report.",
    )
  }

  // A release also tests this on the rows that it starts with, which all count as new. An answer
  // and a count of minutes find their stoppage by its number.
  fn invariants(before: State, after: State, edit checks: saved_state.Checks) {
    is_numbered =
      all_sheets(before, after, (was, changed) => changed.is_numbered() or not was.is_numbered())
    kept_is_numbered = checks.keeps_rule("a sheet's stoppages are numbered in order", is_numbered)
    proved require kept_is_numbered
  }
}

// Tests each sheet that has changed, as it was and as it is.
fn all_sheets(before: State, after: State, test: fn(Sheet, Sheet) -> Bool) -> Bool {
  after.sheets.all_changes(before.sheets, (_, old_row, new_row) => {
    changed = unwrap(new_row else return true)
    test(as_it_was(old_row, changed), changed)
  })
}

// A new sheet is compared with a blank.
fn as_it_was(old_row: Private<Sheet>?, changed: Sheet) -> Sheet {
  if old_row is some(stored) { unwrap(stored) } else { Sheet { ship: changed.ship } }
}

// Twins that an earlier release saved may keep their names and their day.
fn makes_no_twin(db: State, old_row: Private<Sheet>?, new_row: Private<Sheet>?) -> Bool {
  ship = unwrap(new_row else return true).ship
  (old_row is some(stored) and ship.has_exact_name_and_day_of(unwrap(stored).ship))
    or db.sheets.count_by(it => it.call, (ship.name_key(), ship.day)) == 1
}

// Each sheet divides its minutes by itself, and a ship that stays overnight has two.
fn keeps_clear_of_other_sheets(
  db: State,
  id: Str,
  old_row: Private<Sheet>?,
  new_row: Private<Sheet>?,
) -> Bool {
  changed = unwrap(new_row else return true)
  added = sheet_rules.added_periods(as_it_was(old_row, changed), changed)
  if added.is_empty() { return true }

  for other in db.sheets.all_by(it => it.call).under(changed.ship.name_key()) {
    if other.key() == id { continue }
    spans = unwrap(other.value()).spans(last_minute)
    if spans.any(span => added.any(period => span.overlaps(period))) { return false }
  }

  true
}

// The history is never pruned, and is all sent with its sheet. Past the limit, an agent can only
// bring the sheet nearer to settled, which takes at most two lines for each stoppage, and one
// for each report.
fn has_room(before: State, after: State, id: Str, agent_id: Str) -> Bool {
  lines = before.events.all().under(id).values().count(it => unwrap(it).user_id == agent_id)
  lines < max_lines_by_agent or answers_left(after, id) < answers_left(before, id)
}

fn answers_left(db: State, id: Str) -> Int {
  stored = db.sheets.get(id) else return 0
  saved = unwrap(stored)
  saved.reports.size + saved.stoppages.sum(it => match it.status {
    :waiting => 2
    :disputed(_) => 1
    :accepted | :withdrawn => 0
  })
}

fn unwrap<T: Copy>(stored: Private<T>) -> T {
  stored.read(private_rows.read_as(stored.owner)) else panic("a row's owner can read it")
}
