// A sheet's agent, as their account stands now.
import server/members { Members }
import ./account
import ./sheet { Sheet }
import ./state { State }

// Two accounts can have one name, so the address goes beside it. There's none if an earlier release
// let their invitation be deleted.
pub data Agent { name: Text, email: Text? }

pub fn of(db: State, accounts: Members, sheet: Sheet) -> Agent? {
  id = try sheet.ship.agent_id
  Agent { name: account.name_of(db, id), email: accounts.get(id)?.name }
}
