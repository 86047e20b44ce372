// A stoppage that the agent says is missing from the sheet.
import server/store
import ./division { Span }
import ./fork { Fork }
import ./stoppage { Reason, Testimony }

// A report never changes, and no later one has its id, which is its line in the sheet's history.
pub data Report { id: Int, testimony: Testimony, reason: Reason }
  where testimony.cause.party != :ship

// The field was first saved under another name.
pub Report is store.Row { testimony as "says" }

// It has no number until it's adopted.
pub fn Report.span(self) -> Span {
  claim result.start == @testimony.start and result.end == @testimony.end
  claim result.party == @testimony.cause.party and result.number is none

  @testimony.span(none)
}

// It stands or falls, as a disputed stoppage does.
pub fn Report.fork(self) -> Fork { Fork { span: @span() } }
