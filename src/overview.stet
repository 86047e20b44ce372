// The list of ships, with where each one's sheet stands.
import fields
import time
import server/backend { Now, User }
import ../share/minutes { last_minute, Minute }
import ./access
import ./account
import ./charge
import ./quay_clock { current_minute }
import ./sheet { Sheet }
import ./ship { Currency, Money }
import ./state { State }

// How many of a sheet's stoppages are still open, by what each is waiting for, and how many
// reports it has.
pub data Outstanding { running: Int = 0, waiting: Int = 0, disputed: Int = 0, reported: Int = 0 }

pub data ShipRow {
  id: Text,
  name: Text,
  berth: Text,
  day: time.Date,
  agent: Text,
  outstanding: Outstanding,
  currency: Currency,
  agreed: Money,
  disputed: Money,
  waiting: Money,
}

pub ShipRow is fields.Fields

// Whether a row has the figures that its sheet has.
spec fn ShipRow.shows(self, saved: Sheet, now: Minute) -> Bool {
  owed = charge.of(saved.forks(now), saved.ship.rate)
  @name == saved.ship.name
    and @currency == saved.ship.currency
    and @agreed == owed.agreed.amount
    and @disputed == owed.disputed.amount
    and @waiting == owed.waiting.amount
}

export query open_ships(user: User, db: State, now: Now) -> List<ShipRow> {
  claim succeeds
    and result.map(row => row.id) == access.sheets(db, user, is_closed: false).map(it => it.0)
  claim succeeds and every row in result {
    db.saved_sheet(row.id) is some(saved) and row.shows(saved, current_minute(now))
  }

  minute = current_minute(now)
  access.sheets(db, user, is_closed: false).map(((id, sheet)) => summarize(db, id, sheet, minute))
}

// Nothing is running on a closed sheet, so the time makes no difference. Without `now`, this long
// list is only worked out again when something changes.
export query closed_ships(user: User, db: State) -> List<ShipRow> {
  claim succeeds
    and result.map(row => row.id) == access.sheets(db, user, is_closed: true).map(it => it.0)
  claim succeeds and every row in result {
    db.saved_sheet(row.id) is some(saved) and row.shows(saved, last_minute)
  }

  access.sheets(db, user, is_closed: true)
    .map(((id, sheet)) => summarize(db, id, sheet, last_minute))
}

fn summarize(db: State, id: Str, sheet: Sheet, now: Minute) -> ShipRow {
  claim result.id == id and result.shows(sheet, now)

  owed = charge.of(sheet.forks(now), sheet.ship.rate)
  ShipRow {
    id,
    name: sheet.ship.name,
    berth: sheet.ship.berth,
    day: sheet.ship.day,
    agent: account.name_of(db, sheet.ship.agent_id else ""),
    outstanding: outstanding(sheet),
    currency: sheet.ship.currency,
    agreed: owed.agreed.amount,
    disputed: owed.disputed.amount,
    waiting: owed.waiting.amount,
  }
}

fn outstanding(sheet: Sheet) -> Outstanding {
  claim result.running
    == sheet.stoppages.count(it => it.status is :waiting and it.facts.end is none)
  claim result.waiting
    == sheet.stoppages.count(it => it.status is :waiting and it.facts.end is not none)
  claim result.disputed == sheet.stoppages.count(it => it.status is :disputed(_))
  claim result.reported == sheet.reports.size

  var counts = Outstanding { reported: sheet.reports.size }
  for stoppage in sheet.stoppages {
    match stoppage.status {
      :waiting if stoppage.is_running() => counts.running += 1
      :waiting => counts.waiting += 1
      :disputed(_) => counts.disputed += 1
      :accepted | :withdrawn => {}
    }
  }

  counts
}
