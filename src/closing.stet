// Closing a sheet, which makes its charge final, and reopening one.
import calls { Seen }
import server/backend { Tx, User }
import ./access
import ./charge
import ./history
import ./quay_clock { current_minute }
import ./state { State }

// Every change and every remark adds to a sheet's history, so its length shows whether someone has
// seen them all.
pub data Version { id: Text, history_length: Int }

pub fn Version.new(db: State, id: Str) -> Version {
  Version { id, history_length: db.events.count_under(id) }
}

export mutation close(user: User, edit db: State, edit tx: Tx, seen: Seen<Version>) {
  id = seen.value.id
  var sheet = access.sheet(db, user, id, :keep)
  seen.check_unchanged(Version(db, id))
  sheet.close()
  owed = charge.of(sheet.spans(current_minute(tx.now)), sheet.ship.rate).agreed.amount
  description: Text = "closed the sheet at {owed} {sheet.ship.currency.name.upper_ascii()}."
  history.save(edit db, tx, id, sheet, description)
}

export mutation reopen(user: User, edit db: State, edit tx: Tx, seen: Seen<Version>) {
  id = seen.value.id
  var sheet = access.sheet(db, user, id, :reopen)
  seen.check_unchanged(Version(db, id))
  sheet.is_closed = false
  history.save(edit db, tx, id, sheet, "reopened the sheet.")
}
