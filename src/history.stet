// Each sheet's record of who did what, which both sides read and can add a remark to.
import server/backend { Tx, User }
import server/private_rows { Private }
import server/store
import ./access
import ./account
import ./quay_clock { current_minute, QuayClock }
import ./roles
import ./sheet { Sheet }
import ./state { Event, State, Trace, UserName }

// Mutations save a sheet only through this, so each change gets its line in the history.
// `description` says what was done, and this adds what that undid of the agent's answers. `adopted`
// is the number of a stoppage whose version has become its record, and so wasn't dropped.
pub fn save(
  edit db: State,
  tx: Tx,
  id: Str,
  was: Sheet,
  take changed: Sheet,
  description: Str,
  trace: Trace? = none,
  adopted: Int? = none,
) {
  // `was` is what's saved, so nothing that the change undid can be left out.
  proved require if db.saved_sheet(id) is some(saved) { identical(saved, was) }
  claim identical(db.saved_sheet(id), some(old changed))
  claim db.sheets.row(id)?.owner == (old changed.ship.agent_id else "")
  claim db.sheets.differs_only_at(old db.sheets, id)
  spec undone = consequences(tx, was, old changed, adopted)
  claim has_new_line(old db, db, tx, id, "{description}{undone}")
  spec length = (old db).events.count_under(id)
  claim db.events.count_under(id) == length + 1
  claim db.events.differs_only_at(old db.events, (id, length))
  claim db.saved_event(id, length)?.trace?.sheet_id == trace?.sheet_id
  claim db.saved_event(id, length)?.trace?.description
    == trace.map(it => "{it.description}{undone}")

  ending = consequences(tx, was, changed, adopted)
  owner: Text = changed.ship.agent_id else ""
  db.sheets.put(id, Private(owner, changed))
  full_trace = trace.map(it => Trace { ..it, description: it.description + ending })
  add_event(edit db, tx, id, "{description}{ending}", full_trace)
}

// Whether the next line of a sheet's history has this text, and the author and time of the change.
pub spec fn has_new_line(before: State, after: State, tx: Tx, id: Str, text: [u8]) -> Bool {
  after.saved_event(id, before.events.count_under(id)) is some(event)
    and event.description == text
    and event.user_id == tx.user_id
    and event.minute == current_minute(tx.now)
}

// Sentences on the version that a change dropped, the acceptances that it canceled and the versions
// that it made lapse, in that order.
fn consequences(tx: Tx, before: Sheet, after: Sheet, adopted: Int?) -> Text {
  // So the line that closes a sheet ends with its amount.
  claim if after.stoppages == before.stoppages { result.is_empty() }

  var drops = "", canceled = List<Text>(), lapses = ""
  for i, changed in after.stoppages {
    was = before.stoppages.get(i) else continue
    if was.status == :accepted and changed.status == :waiting { canceled.push(changed.title()) }

    version = was.version else continue
    if changed.version == version or changed.number == adopted { continue }
    words = version.in_words(QuayClock(after.ship))

    // A lapse leaves the dispute standing. So can the agent, but they drop their version by choice.
    if changed.status == was.status and roles.is_staff(tx.role) {
      lapses.add(" The agent's version of #{changed.number} ({words}) lapsed.")
    } else {
      drops.add(" That dropped the agent's version ({words}).")
    }
  }

  if canceled.is_empty() { return drops + lapses }
  "{drops} That canceled the acceptance of {canceled.join(", ")}.{lapses}"
}

fn add_event(edit db: State, tx: Tx, id: Str, description: Str, trace: Trace? = none) {
  event = Event { minute: current_minute(tx.now), user_id: tx.user_id, description, trace }
  db.events.insert((id, db.events.count_under(id)), Private(id, event))
}

// `other_sheet_id` is where a stoppage was moved to or from, if the reader may see that sheet.
pub data Line {
  key number: Int,
  time: Text,
  person: Text,
  description: Text,
  other_sheet_id: Text?,
}

// Gives the newest first.
export query lines(user: User, db: State, id: Text) -> List<Line> {
  clock = QuayClock(access.sheet(db, user, id, :read).ship)
  in_words(access.events(db, user, id), db.names, clock)
}

// This isn't given the rest of the State, so that src/privacy.stet can prove what it depends on.
fn in_words(events: [Event], names: store.Table<Text, UserName>, clock: QuayClock) -> List<Line> {
  var found = List<Line>()
  for number, event in events {
    person: Text = names.get(event.user_id) else ""
    found.push(Line {
      number,
      time: clock.label(event.minute),
      person,
      description: event.trace?.description else event.description,
      other_sheet_id: event.trace?.sheet_id,
    })
  }

  found.reversed()
}

pub type Remark = Text
  where not it.is_blank() and it.char_count() <= 500, "Write a remark of up to 500 characters."

export mutation remark(user: User, edit db: State, edit tx: Tx, id: Text, text: Remark) {
  _ = access.sheet(db, user, id, :remark)
  add_event(edit db, tx, id, "wrote: “{text}”")
}
