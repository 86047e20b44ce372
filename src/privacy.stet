// Proves that asking for a sheet tells an agent nothing about anyone else's. Nothing calls this.
import calls { CallError }
import error
import server/backend { Now, User }
import server/members { Members }
import server/private_rows { Private }
import ./access
import ./agent
import ./history
import ./sheet { Sheet }
import ./state { State }
import ./statement

type Outcome<T> = replied(T) | refused(CallError) | failed(error.Error)

fn outcome<T>(ask: fn() -> T fails CallError | error.Error) -> Outcome<T> {
  :replied(ask() catch failure {
    return match failure {
      CallError(refusal) => :refused(refusal)
      error.Error(cause) => :failed(cause)
    }
  })
}

// Adding, changing or removing a sheet that isn't an agent's makes no difference to any sheet,
// agent or history that they're sent, or to how they're refused.
pub fn hidden_sheet_changes_no_reply(
  edit db: State,
  accounts: Members,
  user: User,
  now: Now,
  asked_id: Text,
  hidden_id: Text,
  replacement: Private<Sheet>?,
) -> ProofOnly<Bool> fails nothing {
  claim result

  // This doesn't ask src/access.stet, or a mistake there would change the rule along with the code.
  is_theirs = db.sheets.get(hidden_id)?.owner == user.id or replacement?.owner == user.id
  if user.role > 0 or is_theirs { return proof_only(true) }

  sheet_before = outcome(() => statement.get(user, db, now, asked_id))
  agent_before = outcome(() => agent.of(user, db, accounts, asked_id))
  history_before = outcome(() => history.lines(user, db, asked_id))
  if replacement is some(row) { db.sheets.put(hidden_id, row) } else { db.sheets.remove(hidden_id) }
  sheet_after = outcome(() => statement.get(user, db, now, asked_id))
  agent_after = outcome(() => agent.of(user, db, accounts, asked_id))
  history_after = outcome(() => history.lines(user, db, asked_id))
  prove access.may_see(db, user, asked_id) == access.may_see(old db, user, asked_id)
  prove if access.may_see(db, user, asked_id) {
    identical(db.saved_sheet(asked_id), (old db).saved_sheet(asked_id))
  }

  prove if not access.may_see(db, user, asked_id) { identical(history_before, history_after) }
  prove identical(sheet_before, sheet_after)
  prove identical(agent_before, agent_after)
  proof_only(
    identical(sheet_before, sheet_after)
      and identical(agent_before, agent_after)
      and identical(history_before, history_after)
  )
}
