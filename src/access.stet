// Who may see and do what. Queries and mutations get their rows from these functions, and don't
// test the user themselves.
import server/backend { User }
import server/private_rows { Private }
import ./roles
import ./sheet { Sheet }
import ./state { State }

// Returns none if the user is an agent, and this isn't their ship.
pub fn read_sheet(user: User, stored: Private<Sheet>) -> Sheet? {
  claim (result is not none) == (roles.is_staff(user.role) or stored.owner == user.id)

  owner = if roles.is_staff(user.role) { stored.owner } else { user.id }
  stored.read(private_rows.read_as(owner))
}

// Every sheet that the user may see, with its id.
pub fn sheets(db: State, user: User) -> List<(Text, Sheet)> {
  ids = if roles.is_staff(user.role) {
    db.sheets.all().keys()
  } else {
    db.sheets.all_with_key(it => it.agent, user.id).keys()
  }

  ids.filter_map(id => (id, try read_sheet(user, try db.sheets.get(id))))
}
