// A stoppage that the agent says is missing from the sheet.
import ./fork { Fork }
import ./stoppage { Reason, Testimony }

// A report never changes, and no later one has its id, which is its line in the sheet's history.
pub data Report { id: Int, says: Testimony, reason: Reason } where says.cause.party != :ship

// It stands or falls, as a disputed stoppage does. It has no number until it's adopted.
pub fn Report.fork(self) -> Fork { Fork { span: @says.span(0) } }
