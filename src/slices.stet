// The idle time, as runs of minutes that went the same way, each with its reason.
import fields
import ../share/causes { Party }
import ../share/minutes { last_minute, Period }
import ./charge { Standing }
import ./division { belongs_to, count_minutes, Span }
import ./fork { Fork }
import ./quay_clock { QuayClock }

// `number` is the stoppage that these minutes belong to as recorded. There's none, and no party, if
// only the agent says that they were idle.
pub data IdleSlice {
  period: Period,
  number: Int?,
  party: Party?,
  standing: Standing,
  times: Text,
  reason: Text,
}

pub IdleSlice is fields.Fields

data Run { period: Period, holder: Span?, standing: Standing }

// `spans` is what's recorded, and `forks` is all that the charge depends on.
pub fn of(spans: [Span], forks: [Fork], clock: QuayClock) -> List<IdleSlice> {
  proved require are_among(spans, forks)

  // They're in order, and no minute is in two of them.
  claim every j, later in result {
    later.period.from < later.period.to
      and every i in 0..j { result[i].period.to <= later.period.from }
  }

  // They have all the idle minutes, and all that the ship may pay for, and no others.
  claim every minute in 0..last_minute {
    (any slice in result { slice.period.from <= minute < slice.period.to })
      == ((any span in spans { span.start <= minute < span.end })
        or charge.standing(forks, minute) != :not_charged)
  }

  // What a slice says is true of each of its minutes.
  claim every slice in result {
    every minute in slice.period.from..slice.period.to {
      (every party: Party { (slice.party == party) == belongs_to(spans, minute, party) })
        and division.holder(spans, minute)?.number == slice.number
        and charge.standing(forks, minute) == slice.standing
    }
  }

  // Each party's slices add up to its share.
  claim every party: Party {
    result.sum(slice => if slice.party == party { slice.period.length() } else { 0 })
      == count_minutes(minute => belongs_to(spans, minute, party))
  } by {
    slices_add_up(
      result,
      last_minute,
      it => it.party == party,
      minute => belongs_to(spans, minute, party),
    )
  }

  // The slices of each standing add up to its figure.
  claim every wanted: Standing {
    if wanted != :not_charged {
      result.sum(slice => if slice.standing == wanted { slice.period.length() } else { 0 })
        == count_minutes(minute => charge.standing(forks, minute) == wanted)
    }
  } by {
    if wanted != :not_charged {
      slices_add_up(
        result,
        last_minute,
        it => it.standing == wanted,
        minute => charge.standing(forks, minute) == wanted,
      )
    }
  }

  runs(spans, forks).map(run => IdleSlice {
    period: run.period,
    number: run.holder?.number,
    party: run.holder?.party,
    standing: run.standing,
    times: clock.range(run.period.from, run.period.to),
    reason: explain(run, spans) + other_side(run, forks),
  })
}

spec fn are_among(spans: [Span], forks: [Fork]) -> Bool {
  spans.size <= forks.size and every i, span in spans { forks[i].span == span }
}

// Whether the runs are in order and apart, and tell the truth about each minute before `end`.
spec fn account_for(found: [Run], spans: [Span], forks: [Fork], end: Int) -> Bool {
  are_in_order = every j, later in found {
    later.period.from < later.period.to <= end
      and every i in 0..j { found[i].period.to <= later.period.from }
  }

  are_true = every run in found {
    every minute in run.period.from..run.period.to {
      division.holder(spans, minute) == run.holder
        and charge.standing(forks, minute) == run.standing
        and (run.holder is not none or run.standing != :not_charged)
    }
  }

  are_complete = every minute in 0..end {
    (division.holder(spans, minute) is none and charge.standing(forks, minute) == :not_charged)
      or any run in found { run.period.from <= minute < run.period.to }
  }

  are_in_order and are_true and are_complete
}

fn runs(spans: [Span], forks: [Fork]) -> List<Run> {
  proved require are_among(spans, forks)
  claim account_for(result, spans, forks, last_minute)

  periods = fork.cut(forks)
  var found = List<Run>()
  for at, period in periods {
    invariant account_for(found, spans, forks, if at == 0 { 0 } else { periods[at - 1].to })

    proof division.is_held_alike(spans, period)
    proof charge.stands_alike(forks, period)
    holder = division.holder(spans, period.from)
    standing = charge.standing(forks, period.from)
    if holder is none and standing == :not_charged { continue }
    goes_on = found.last() is some(last)
      and last.period.to == period.from
      and last.holder == holder
      and last.standing == standing
    if goes_on {
      found[found.size - 1].period.to = period.to
    } else {
      found.push(Run { period, holder, standing })
    }
  }

  found
}

fn explain(run: Run, spans: [Span]) -> Text {
  holder = run.holder else return "Nothing is recorded."
  if holder.party == :nobody { return "Weather ({label(holder)}) makes it free." }

  others = spans.filter(it => it.number != holder.number and it.overlaps(run.period))
  if others.is_empty() { return "Only {label(holder)} was running." }

  if others.first_where(it => it.start == holder.start and it.party != holder.party) is some(tied) {
    return "{label(holder)} and {label(tied)} began together, and ties fall to the terminal."
  }

  "{label(holder)} was the earliest still running."
}

fn label(recorded: Span) -> Text {
  "#{recorded.number else panic("only a report has no number")}"
}

// Sentences that point to what the agent says of a run's minutes, if those hang on disputes.
fn other_side(run: Run, forks: [Fork]) -> Text {
  if run.standing != :disputed { return "" }

  var words = ""
  contested = forks.filter(
    it => it.version is some(version)
      and (version.overlaps(run.period) or it.span.overlaps(run.period))
  )
  if not contested.is_empty() {
    numbers = contested.map(it => label(it.span))
    words.add(" See the agent's version of {numbers.join(", ")}.")
  }

  if forks.any(it => it.is_report() and it.span.overlaps(run.period)) {
    words.add(" The agent reports a missing stoppage.")
  }

  words
}

proof fn slices_add_up(
  slices: [IdleSlice],
  end: Int,
  is_picked: fn(IdleSlice) -> Bool,
  is_theirs: fn(Int) -> Bool,
) {
  require end >= 0 and every j, later in slices {
    later.period.from < later.period.to <= end
      and every i in 0..j { slices[i].period.to <= later.period.from }
  }

  require every slice in slices {
    every minute in slice.period.from..slice.period.to { is_theirs(minute) == is_picked(slice) }
  }

  require every minute in 0..end {
    not is_theirs(minute) or any slice in slices { slice.period.from <= minute < slice.period.to }
  }

  claim slices.sum(slice => if is_picked(slice) { slice.period.length() } else { 0 })
    == range_list(0, end).count(is_theirs)

  last = slices.last()?.period else return
  slices_add_up(slices[..slices.size - 1], last.from, is_picked, is_theirs)
  range_list_join(0, last.from, last.to)
  range_list_join(0, last.to, end)
}
