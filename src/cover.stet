// What spares the ship its own stoppages' minutes, and whether a change takes any of that away.
import ../share/minutes { last_minute }
import ./division { Span }
import ./fork
import ./sheet { Sheet }
import ./stake
import ./stoppage { Stoppage }

// Cover is judged twice: by the record alone, and by all that either side has said.
pub data Cover { recorded: List<Span>, said: List<Span> }

pub fn Cover.new(sheet: Sheet) -> Cover {
  Cover { recorded: sheet.spans(last_minute), said: fork.readings(sheet.forks(last_minute)) }
}

// Whether a stoppage or its version loses cover in either way. Only the ship's have any to lose.
pub fn is_lost(before: Cover, after: Cover, stoppage: Stoppage) -> Bool {
  own = stoppage.span(last_minute)
  if shrinks(before, after, own) { return true }

  // Only one of the two can stand, so a stoppage is no cover for its own version.
  version = stoppage.version else return false
  shrinks(before.without(own), after.without(own), version.span(stoppage.number))
}

fn shrinks(before: Cover, after: Cover, own: Span) -> Bool {
  stake.loses_cover(before.recorded, after.recorded, own)
    or stake.loses_cover(before.said, after.said, own)
}

fn Cover.without(self, own: Span) -> Cover {
  Cover { recorded: @recorded.filter(it => it != own), said: @said.filter(it => it != own) }
}
