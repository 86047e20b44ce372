// What spares the ship its own stoppages' minutes, and whether a change takes any of that away.
part cover_lemmas

import ../share/minutes { last_minute, Minute }
import ./charge
import ./division { Span }
import ./fork
import ./sheet { Sheet }
import ./sheet_rules
import ./stake
import ./stoppage { Stoppage }

// Cover is judged twice: by the record alone, and by all that either side has said.
pub data Cover { recorded: List<Span>, said: List<Span> }

pub fn Cover.new(sheet: Sheet) -> Cover {
  claim result.is_of(sheet)

  Cover { recorded: sheet.spans(last_minute), said: fork.all_spans(sheet.forks(last_minute)) }
}

// Whether it has just the sheet's stoppages, and then those with its versions and reports.
pub spec fn Cover.is_of(self, sheet: Sheet) -> Bool {
  @recorded.size == sheet.stoppages.size
    and (every i, it in sheet.stoppages { @recorded[i] == it.span(last_minute) })
    and (every it in sheet.stoppages {
      @said.has(it.span(last_minute))
        and if it.version is some(version) { @said.has(version.span(it.number)) }
    })
    and (every it in sheet.reports { @said.has(it.says.span(0)) })
    and every span in @said {
      (any it in sheet.stoppages {
        span == it.span(last_minute) or span == it.version?.span(it.number)
      }) or any it in sheet.reports { span == it.says.span(0) }
    }
}

// Whether a stoppage or its version loses cover in either way. Only the ship's have any to lose.
pub fn is_lost(before: Cover, after: Cover, stoppage: Stoppage) -> Bool {
  own = stoppage.span(last_minute)
  if shrinks(before, after, own) { return true }

  // Only one of the two can stand, so a stoppage is no cover for its own version.
  version = stoppage.version else return false
  shrinks(before.without(own), after.without(own), version.span(stoppage.number))
}

fn shrinks(before: Cover, after: Cover, own: Span) -> Bool {
  stake.loses_cover(before.recorded, after.recorded, own)
    or stake.loses_cover(before.said, after.said, own)
}

fn Cover.without(self, own: Span) -> Cover {
  Cover { recorded: @recorded.filter(it => it != own), said: @said.filter(it => it != own) }
}
