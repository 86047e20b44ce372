// Who may see and do what. Queries and mutations get their rows from these functions, and don't
// test the user themselves.
import calls
import server/backend { User }
import server/private_rows { Private }
import server/store
import ./roles { Role }
import ./sheet { Sheet }
import ./ship { Ship }
import ./state { Event, State }

// To `keep` a sheet is to do the foreman's part, such as recording a stoppage. To `answer` is to do
// the agent's, which includes their reports.
pub type Action = read | remark | keep | name_agent | answer | reopen

// Why someone who can see a sheet may not do this to it, or none if they may.
table refusal(action: Action, role: Role, is_closed: Bool, is_agent_fixed: Bool) -> Str? {
  :read or :remark                | _                    | _     | _    => none
  :keep or :name_agent            | :agent               | _     | _    => "Only the terminal's foremen can do that."
  :answer                         | :foreman or :manager | _     | _    => "Only the ship's agent can answer that."
  :reopen                         | :agent or :foreman   | _     | _    => "Only a manager can reopen a sheet."
  :reopen                         | :manager             | false | _    => "This sheet is already open."
  :reopen                         | :manager             | true  | _    => none
  _                               | _                    | true  | _    => "This sheet has been closed."
  :name_agent                     | :foreman             | false | true => takes_a_manager
  :keep or :name_agent or :answer | _                    | false | _    => none
}

const takes_a_manager =
  "This sheet has a stoppage or a report, so it takes a manager to change its agent."

// The page offers only these, so it doesn't test roles itself.
pub fn allowed(user: User, seen: Sheet) -> List<Action> {
  role = roles.with_rank(user.role)
  Action.all.filter(action => refusal(action, role, seen.is_closed, seen.is_agent_fixed()) is none)
}

// Refuses an action on a sheet that the user has already been given to read.
pub fn check(user: User, seen: Sheet, action: Action) {
  role = roles.with_rank(user.role)
  if refusal(action, role, seen.is_closed, seen.is_agent_fixed()) is some(reason) {
    fail calls.forbidden(reason)
  }
}

// Returns the sheet if the user may do `action` to it. Another agent's looks as if it isn't there.
pub fn sheet(db: State, user: User, id: Str, action: Action) -> Sheet {
  claim if succeeds {
    may_see(db, user, id) and identical(db.saved_sheet(id), some(result))
  }

  claim if succeeds and action == :keep {
    user.role >= Role.foreman.rank() and not result.is_closed
  }

  claim if succeeds and action == :answer {
    user.role < Role.foreman.rank() and result.ship.agent_id == user.id and not result.is_closed
  }

  claim if succeeds and action == :reopen { user.role >= Role.manager.rank() }
  claim if not may_see(db, user, id) { fails e and identical(e, no_such_ship()) }

  // Nobody is refused their own part.
  claim if may_see(db, user, id) and db.saved_sheet(id) is some(saved) {
    succeeds == match action {
      :read | :remark => true
      :keep => user.role >= Role.foreman.rank() and not saved.is_closed
      :name_agent => {
        is_free =
          saved.ship.agent_id is none or (saved.stoppages.is_empty() and saved.reports.is_empty())
        user.role >= (if is_free { Role.foreman } else { Role.manager }).rank()
          and not saved.is_closed
      }
      :answer =>
        user.role < Role.foreman.rank() and saved.ship.agent_id == user.id and not saved.is_closed
      :reopen => user.role >= Role.manager.rank() and saved.is_closed
    }
  }

  stored = db.sheets.get(id) else fail no_such_ship()
  found = read_sheet(user, stored) else fail no_such_ship()
  check(user, found, action)

  // An answer binds the ship, so it doesn't rest on how the sheet was filed.
  if action == :answer and found.ship.agent_id != user.id { fail no_such_ship() }
  found
}

// A sheet's history, oldest first.
pub fn events(db: State, user: User, id: Str) -> List<Event> {
  claim if succeeds { may_see(db, user, id) }
  claim if succeeds {
    identical(result, events_in(db.events, id).map(event => as_told(db, user, event)))
  }

  claim if succeeds {
    every event in result {
      if event.trace is some(trace) { may_see(db, user, trace.sheet_id) }
    }
  }

  _ = sheet(db, user, id, :read)
  events_in(db.events, id).map(event => as_told(db, user, event))
}

// Leaves out a move's trace if the user may not see its other sheet.
fn as_told(db: State, user: User, event: Event) -> Event {
  claim identical(
    result,
    if event.trace is some(trace) and may_see(db, user, trace.sheet_id) {
      event
    } else {
      Event { ..event, trace: none }
    },
  )

  trace = event.trace else return event
  is_visible =
    db.sheets.get(trace.sheet_id) is some(stored) and read_sheet(user, stored) is not none
  if is_visible { event } else { Event { ..event, trace: none } }
}

fn events_in(table: store.Table<(Text, Int), Private<Event>>, id: Str) -> List<Event> {
  reader = private_rows.read_as(id)
  table.all().under(id).values().filter_map(stored => copy stored.read(reader))
}

pub spec fn may_see(db: State, user: User, id: Str) -> Bool {
  db.sheets.get(id) is some(stored)
    and (user.role >= Role.foreman.rank() or stored.owner == user.id)
}

fn no_such_ship() -> calls.CallError { calls.not_found("That ship isn't on your list.") }

// Returns none if the user is an agent, and this isn't their ship.
pub fn read_sheet(user: User, stored: Private<Sheet>) -> Sheet? {
  claim (result is not none) == (roles.is_staff(user.role) or stored.owner == user.id)

  owner = if roles.is_staff(user.role) { stored.owner } else { user.id }
  stored.read(private_rows.read_as(owner))
}

// The open sheets that the user may see, or else the closed ones, with their ids.
pub fn sheets(db: State, user: User, is_closed: Bool) -> List<(Text, Sheet)> {
  claim every (id, found) in result {
    may_see(db, user, id)
      and identical(db.saved_sheet(id), some(found))
      and found.is_closed == is_closed
  }

  claim every id: Text {
    if may_see(db, user, id) and db.saved_sheet(id)?.is_closed == is_closed {
      any (listed, _) in result { listed == id }
    }
  }

  ids = if roles.is_staff(user.role) {
    db.sheets.all_with_key(it => it.closed, Int(is_closed)).keys()
  } else {
    db.sheets.all_with_key(it => it.agent, (user.id, Int(is_closed))).keys()
  }

  prove every id in ids { db.saved_sheet(id)?.is_closed == is_closed }
  prove every id: Text {
    if may_see(db, user, id) and db.saved_sheet(id)?.is_closed == is_closed { ids.has(id) }
  }

  ids.filter_map(id => (id, try read_sheet(user, try db.sheets.get(id))))
}

// The sheets for one ship that the user may see, with their ids, in order of loading day.
pub fn sheets_of_ship(db: State, user: User, ship: Ship) -> List<(Text, Sheet)> {
  claim every (id, found) in result {
    may_see(db, user, id) and identical(db.saved_sheet(id), some(found))
  }

  ids = db.sheets.all_by(it => it.call).under(ship.name_key()).keys()
  ids.filter_map(id => (id, try read_sheet(user, try db.sheets.get(id))))
}
