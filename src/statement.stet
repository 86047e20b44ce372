// A sheet as both sides are shown it.
import server/backend { Now, User }
import ./access { Action }
import ./account
import ./charge { Charge }
import ./quay_clock { current_minute, QuayClock }
import ./ships { Details }
import ./state { State }
import ./stoppage_rows { StoppageRow }

pub data Statement {
  id: Text,
  ship: Details,
  agent: Text?,
  allowed: List<Action>,
  rows: List<StoppageRow>,
  charge: Charge,
}

export query get(user: User, db: State, now: Now, id: Text) -> Statement {
  sheet = access.sheet(db, user, id, :read)
  (clock, minute) = (QuayClock(sheet.ship), current_minute(now))
  Statement {
    id,
    ship: Details(sheet.ship),
    agent: sheet.ship.agent_id.map(agent_id => account.name_of(db, agent_id)),
    allowed: access.allowed(user),
    rows: stoppage_rows.of(id, sheet, clock, minute),
    charge: charge.of(sheet.spans(minute), sheet.ship.rate),
  }
}
