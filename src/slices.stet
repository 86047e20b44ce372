// The idle time, as runs of minutes that went the same way, each with its reason.
import fields
import ../share/causes { Party }
import ../share/minutes { Period }
import ./charge { Standing }
import ./division { Span }
import ./quay_clock { QuayClock }

// `number` is the stoppage that these minutes belong to.
pub data IdleSlice {
  period: Period,
  number: Int,
  party: Party,
  standing: Standing,
  times: Text,
  reason: Text,
}

pub IdleSlice is fields.Fields

data Run { period: Period, holder: Span, standing: Standing }

pub fn of(spans: [Span], clock: QuayClock) -> List<IdleSlice> {
  runs(spans).map(run => IdleSlice {
    period: run.period,
    number: run.holder.number,
    party: run.holder.party,
    standing: run.standing,
    times: clock.range(run.period.from, run.period.to),
    reason: explain(run, spans),
  })
}

fn runs(spans: [Span]) -> List<Run> {
  var found = List<Run>()
  for period in division.cut(spans) {
    holder = division.holder(spans, period.from) else continue
    standing = charge.standing(spans, period.from)
    goes_on = found.last() is some(last)
      and last.period.to == period.from
      and last.holder == holder
      and last.standing == standing
    if goes_on {
      found[found.size - 1].period.to = period.to
    } else {
      found.push(Run { period, holder, standing })
    }
  }

  found
}

fn explain(run: Run, spans: [Span]) -> Text {
  holder = run.holder
  if holder.party == :nobody { return "Weather (#{holder.number}) makes it free." }

  others = spans.filter(it => it.number != holder.number and it.overlaps(run.period))
  if others.is_empty() { return "Only #{holder.number} was running." }

  if others.first_where(it => it.start == holder.start and it.party != holder.party) is some(tied) {
    return "#{holder.number} and #{tied.number} began together, and ties fall to the terminal."
  }

  "#{holder.number} was the earliest still running."
}
