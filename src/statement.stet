// A sheet as both sides are shown it.
import server/backend { User }
import ./access { Action }
import ./account
import ./ships { Details }
import ./state { State }

pub data Statement { id: Text, ship: Details, agent: Text?, allowed: List<Action> }

export query get(user: User, db: State, id: Text) -> Statement {
  sheet = access.sheet(db, user, id, :read)
  Statement {
    id,
    ship: Details(sheet.ship),
    agent: sheet.ship.agent_id.map(agent_id => account.name_of(db, agent_id)),
    allowed: access.allowed(user),
  }
}
