// What spares the ship its own stoppages' minutes, and whether a change takes any of that away.
part cover_lemmas

import ../share/minutes { last_minute, Minute }
import ./charge
import ./division { Span }
import ./fork
import ./sheet { Sheet }
import ./sheet_rules
import ./stake
import ./stoppage { Stoppage }

// Cover is judged twice: by the record alone, and with the agent's testimony too.
pub data Cover { recorded: List<Span>, with_testimony: List<Span> }

pub fn Cover.new(sheet: Sheet) -> Cover {
  claim result.is_of(sheet)

  Cover {
    recorded: sheet.spans(last_minute),
    with_testimony: fork.all_spans(sheet.forks(last_minute)),
  }
}

// Whether it has just the sheet's stoppages, and then those with its versions and reports.
pub spec fn Cover.is_of(self, sheet: Sheet) -> Bool {
  @recorded.size == sheet.stoppages.size
    and (every i, it in sheet.stoppages { @recorded[i] == it.span(last_minute) })
    and (every it in sheet.stoppages {
      @with_testimony.has(it.span(last_minute))
        and if it.version is some(version) { @with_testimony.has(version.span(it.number)) }
    })
    and (every it in sheet.reports { @with_testimony.has(it.span()) })
    and every span in @with_testimony {
      (any it in sheet.stoppages {
        span == it.span(last_minute) or span == it.version?.span(it.number)
      }) or any it in sheet.reports { span == it.span() }
    }
}

// Whether a stoppage or its version loses cover in either way. Only the ship's have any to lose.
pub fn is_lost(before: Cover, after: Cover, stoppage: Stoppage) -> Bool {
  own = stoppage.span(last_minute)
  if shrinks(before, after, own) { return true }

  // Only one of the two can stand, so a stoppage is no cover for its own version.
  version = stoppage.version else return false
  shrinks(before.without(own), after.without(own), version.span(stoppage.number))
}

fn shrinks(before: Cover, after: Cover, own: Span) -> Bool {
  stake.loses_cover(before.recorded, after.recorded, own)
    or stake.loses_cover(before.with_testimony, after.with_testimony, own)
}

fn Cover.without(self, own: Span) -> Cover {
  Cover {
    recorded: @recorded.filter(it => it != own),
    with_testimony: @with_testimony.filter(it => it != own),
  }
}
