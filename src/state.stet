// What the server saves, and the rules that it follows. Rows are held in memory, and each change is
// synced to a log on disk before the reply is sent.
import time
import unicode
import server/members
import server/private_rows { Private }
import server/saved_state
import server/store
import ../share/minutes { Minute }
import ./roles { Role }
import ./sheet { Sheet }

// A form shows the message that follows each `where`.
pub type UserName = Text
  where not it.is_blank() and it.char_count() <= 100, "Enter a name of up to 100 characters."

// `description` follows the user's name, as in "opened the sheet."
pub data Event { minute: Minute, user_id: Text, description: Text }

pub data SheetIndexes { agent: store.Index<Text>, call: store.Index<(time.Date, Text)> }

pub SheetIndexes is store.Indexes<Text, Private<Sheet>> {
  fn add_keys(edit self, _id: Text, stored: Private<Sheet>) {
    saved = stored.read_for_index(@call)
    @agent.add(stored.owner)
    @call.add_unique((saved.ship.day, unicode.name_key(saved.ship.name)))
  }
}

pub type State {
  // By user id. Show these to others, and not email addresses.
  pub names: store.Table<Text, UserName> = store.Table(),

  // By id. A sheet's owner is its ship's agent, or "" while it has none.
  pub sheets: store.Table<Text, Private<Sheet>, store.InMemory, SheetIndexes> = store.Table(),

  // By the sheet's id and a number that counts from 0. An event's owner is its sheet.
  pub events: store.Table<(Text, Int), Private<Event>> = store.Table(),
}

pub State is store.Tables

pub const database = saved_state.Database<State>.new()

// Users sign in with an email address that they've shown is theirs. Their session is in a cookie.
pub const store_options: saved_state.Options = saved_state.Options {
  members: members.Options {
    token_transport: :cookie,
    names: :confirmed_emails,
    // So that a manager who leaves can be removed by another.
    top_role: Role.manager.rank(),
  },
}

pub State is saved_state.Stored {
  keeps_members = true
  keeps_jobs = true
  staff_role = Role.foreman.rank()  // The lowest rank for an export that takes `Staff`.

  // This runs after every change, whichever mutation, job or sign-up made it. If a rule is broken,
  // nothing is saved.
  fn rules(before: State, after: State, edit tx: saved_state.Tx) {
    State { names, sheets, events } = after

    only_own_name = names.all_changes(before.names, (member_id, _, _) => member_id == tx.user_id)
    tx.guard_rule(
      "only staff can set someone else's name",
      only_own_name or roles.is_staff(tx.role),
    )

    none_removed = sheets.all_changes(before.sheets, (_, _, stored) => stored is not none)
    tx.guard_rule("a sheet is never removed", none_removed)

    is_recorded = sheets.all_changes(
      before.sheets,
      (id, _, _) => events.count_under(id) > before.events.count_under(id),
    )
    tx.guard_rule("every change to a sheet is in its history", is_recorded)
    tx.guard_rule("the history is never rewritten", events.all_old_rows(before.events, _ => false))
  }
}
