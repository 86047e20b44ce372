// A sheet's agent, as their account stands now. A query that takes `db` can't read the accounts,
// and a proof can't see through `database.read`. So the page asks for these separately, and the
// queries for a sheet and the open list stay proved.
import server/backend { Request, User }
import server/members { Members }
import server/saved_state { Database }
import ./access
import ./account
import ./roles
import ./sheet { Sheet }
import ./state { database, State }

// Two accounts can have one name, so the address goes beside it. There's none if an earlier release
// let their invitation be deleted.
pub data Agent { name: Text, email: Text?, is_out_of_reach: Bool }

// Gives none if the sheet has no agent yet.
export query get(user: User, id: Text) -> Agent? {
  claim any Database<State>.state(_) returned db { succeeds == access.may_see(db, user, id) }
  claim if succeeds and result?.email is some(shown) {
    any Database<State>.state(_) returned db {
      any Database<State>.members(_) returned accounts { is_agents(shown, db, accounts, id) }
    }
  }

  of(user, database.state(), database.members(), id)
}

spec fn is_agents(email: Str, db: State, accounts: Members, id: Str) -> Bool {
  db.saved_sheet(id)?.ship.agent_id is some(agent_id) and accounts.get(agent_id)?.name == email
}

pub fn of(user: User, db: State, accounts: Members, id: Str) -> Agent? {
  claim succeeds == access.may_see(db, user, id)
  claim if succeeds and result?.email is some(shown) { is_agents(shown, db, accounts, id) }

  sheet = access.sheet(db, user, id, :read)
  agent_id = try sheet.ship.agent_id
  Agent {
    name: account.name_of(db, agent_id),
    email: accounts.get(agent_id)?.name,
    is_out_of_reach: is_out_of_reach(accounts, sheet),
  }
}

// The ids of the open sheets that the user may see, and whose agent can't answer.
export query stranded_sheets(user: User, request: Request) -> List<Text> {
  accounts = database.members()
  database.read(request, db => {
    access.sheets(db, user, is_closed: false)
      .filter(((_, sheet)) => is_out_of_reach(accounts, sheet))
      .map(((id, _)) => Text(id))
  })
}

// Someone who has only been invited can, as soon as they follow their link.
pub fn can_answer(accounts: Members, id: Str) -> Bool {
  accounts.get(id) is some(member) and not roles.is_staff(member.role) and not member.disabled
}

// Whether a sheet is open, and has an agent who can't answer.
fn is_out_of_reach(accounts: Members, sheet: Sheet) -> Bool {
  not sheet.is_closed and sheet.ship.agent_id is some(id) and not can_answer(accounts, id)
}
