// A stoppage that the agent says is missing from the sheet.
import server/store
import ./fork { Fork }
import ./stoppage { Reason, Testimony }

// A report never changes, and no later one has its id, which is its line in the sheet's history.
pub data Report { id: Int, testimony: Testimony, reason: Reason }
  where testimony.cause.party != :ship

pub Report is store.Row { testimony as "says" }

// It stands or falls, as a disputed stoppage does. It has no number until it's adopted.
pub fn Report.fork(self) -> Fork { Fork { span: @testimony.span(0) } }
