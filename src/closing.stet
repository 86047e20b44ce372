// Closing a sheet, which makes its charge final, and reopening one.
import calls { Seen }
import server/backend { Tx, User }
import ../share/minutes { Minute }
import ./access
import ./charge
import ./division
import ./history
import ./quay_clock { current_minute }
import ./sheet { settled_charge_is_final, Sheet }
import ./state { State }

// How far someone has seen into a sheet's history. Every change and every remark adds a line, so
// this shows whether they've seen them all.
pub data HistoryMark { id: Text, history_length: Int }

pub fn HistoryMark.new(db: State, id: Str) -> HistoryMark {
  HistoryMark { id, history_length: db.events.count_under(id) }
}

// The price of all the minutes that are the ship's by the brief's rule.
spec fn closing_line(saved: Sheet, now: Minute) -> [u8] {
  bill = charge.price(division.shares(saved.spans(now)).ship, saved.ship.rate)
  "closed the sheet at {bill} {saved.ship.currency.name.upper_ascii()}."
}

export mutation close(user: User, edit db: State, edit tx: Tx, seen: Seen<HistoryMark>) {
  claim if succeeds {
    seen.value.history_length == (old db).events.count_under(seen.value.id)
  }

  claim if succeeds {
    (old db).saved_sheet(seen.value.id) is some(saved)
      and db.saved_sheet(seen.value.id) == Sheet { ..saved, is_closed: true }
      and history.has_new_line(
        old db,
        db,
        tx,
        seen.value.id,
        closing_line(saved, current_minute(tx.now)),
      )
  }

  id = seen.value.id
  saved = access.sheet(db, user, id, :keep)
  seen.check_unchanged(HistoryMark(db, id))
  var sheet = copy saved
  sheet.close()
  proof settled_charge_is_final(sheet, current_minute(tx.now), 0)
  owed = charge.of(sheet.forks(current_minute(tx.now)), sheet.ship.rate).agreed.amount
  description: Text = "closed the sheet at {owed} {sheet.ship.currency.name.upper_ascii()}."
  history.save(edit db, tx, id, saved, sheet, description)
}

export mutation reopen(user: User, edit db: State, edit tx: Tx, seen: Seen<HistoryMark>) {
  claim if succeeds {
    seen.value.history_length == (old db).events.count_under(seen.value.id)
  }

  claim if succeeds { db.saved_sheet(seen.value.id)?.is_closed == false }

  id = seen.value.id
  saved = access.sheet(db, user, id, :reopen)
  seen.check_unchanged(HistoryMark(db, id))
  history.save(edit db, tx, id, saved, Sheet { ..saved, is_closed: false }, "reopened the sheet.")
}
