// A sheet's agent, as their account stands now.
import server/members { Members }
import ./account
import ./roles
import ./sheet { Sheet }
import ./state { State }

// Two accounts can have one name, so the address goes beside it. There's none if an earlier release
// let their invitation be deleted.
pub data Agent { name: Text, email: Text? }

pub fn of(db: State, accounts: Members, sheet: Sheet) -> Agent? {
  id = try sheet.ship.agent_id
  Agent { name: account.name_of(db, id), email: accounts.get(id)?.name }
}

// Someone who has only been invited can, as soon as they follow their link.
pub fn can_answer(accounts: Members, id: Str) -> Bool {
  accounts.get(id) is some(member) and not roles.is_staff(member.role) and not member.disabled
}

// Whether a sheet is open, and has an agent who can't answer.
pub fn is_out_of_reach(accounts: Members, sheet: Sheet) -> Bool {
  not sheet.is_closed and sheet.ship.agent_id is some(id) and not can_answer(accounts, id)
}
