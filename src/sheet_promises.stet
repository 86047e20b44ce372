// What both sides can count on from a saved sheet's figures. Nothing here runs.
part of sheet

// The shares add up to the minutes in which a saved stoppage kept the crew idle.
pub proof fn idle_time_is_counted_once(sheet: Sheet, now: Minute) {
  spec shares = division.shares(sheet.spans(now))
  claim shares.ship + shares.terminal + shares.nobody
    == division.count_minutes(minute => any stoppage in sheet.stoppages {
      stoppage.stops_work(minute, sheet.present(now))
    })
}

// Each minute goes just as it would if the withdrawn stoppages had never been recorded.
pub proof fn withdrawn_stoppages_count_for_nothing(sheet: Sheet, now: Minute, minute: Minute) {
  spec rest = Sheet { ..sheet, stoppages: sheet.stoppages.filter(it => it.status != :withdrawn) }
  claim division.payer(sheet.spans(now), minute) == division.payer(rest.spans(now), minute)
  claim charge.standing(sheet.forks(now), minute) == charge.standing(rest.forks(now), minute)

  prove rest.present(now) == sheet.present(now)
  charge.only_what_covers_it_matters(sheet.forks(now), rest.forks(now), minute)
}

// Whether `turned` is what the agent says.
spec fn is_as_testified(turned: Span, testimony: Testimony, number: Int?) -> Bool {
  turned == Span {
    number,
    start: testimony.start,
    end: testimony.end,
    party: testimony.cause.party,
    answer: :disputed,
  }
}

// `outcome` has a span for each stoppage, and then for each report. An empty one has fallen.
pub proof fn no_outcome_is_a_surprise(sheet: Sheet, now: Minute, outcome: [Span]) {
  require outcome.size == sheet.stoppages.size + sheet.reports.size
  require every i, it in sheet.stoppages {
    outcome[i] == it.span(sheet.present(now))
      or if it.version is some(version) {
        is_as_testified(outcome[i], version, it.number)
      } else {
        it.status != :accepted and outcome[i].end <= outcome[i].start
      }
  }

  require every i, it in sheet.reports {
    turned = outcome[sheet.stoppages.size + i]
    is_as_testified(turned, it.testimony, none) or turned.end <= turned.start
  }

  spec owed = charge.of(sheet.forks(now), sheet.ship.rate)
  claim owed.agreed.amount
    <= charge.price(division.shares(outcome).ship, sheet.ship.rate)
    <= owed.at_most.amount

  charge.every_outcome_is_in_range(sheet.forks(now), outcome, sheet.ship.rate)
}

// The agreed charge is the same whatever the server's clock says, even if that's been set back.
pub proof fn the_clock_agrees_nothing(sheet: Sheet, now: Minute, other_time: Minute) {
  claim charge.of(sheet.forks(other_time), sheet.ship.rate).agreed.amount
    == charge.of(sheet.forks(now), sheet.ship.rate).agreed.amount

  agreed_by_no_clock(sheet, now, other_time)
  agreed_by_no_clock(sheet, other_time, now)
}

proof fn agreed_by_no_clock(sheet: Sheet, now: Minute, other_time: Minute) {
  claim charge.of(sheet.forks(other_time), sheet.ship.rate).agreed.amount
    <= charge.of(sheet.forks(now), sheet.ship.rate).agreed.amount

  prove every minute in 0..last_minute {
    if charge.standing(sheet.forks(other_time), minute) == :agreed {
      charge.standing(sheet.forks(now), minute) == :agreed
    }
  } by {
    cover.agreed_minutes_are_settled(sheet, now, minute)
    cover.agreed_minutes_are_settled(sheet, other_time, minute)
    prove every own in sheet.stoppages {
      if cover.settles(sheet, sheet.present(other_time), own, minute) {
        cover.settles(sheet, sheet.present(now), own, minute)
      }
    }
  }

  charge.costs_no_more(sheet.forks(now), sheet.forks(other_time), sheet.ship.rate)
}

// Once nothing is open, the agreed charge is the price of all the ship's minutes, at any time.
pub proof fn settled_charge_is_final(sheet: Sheet, now: Minute, other_time: Minute) {
  require sheet.is_settled()

  spec owed = charge.of(sheet.forks(now), sheet.ship.rate)
  claim sheet.spans(now) == sheet.spans(other_time) and sheet.forks(now) == sheet.forks(other_time)
  claim owed.agreed.amount == charge.price(division.shares(sheet.spans(now)).ship, sheet.ship.rate)
  claim owed.at_most.amount == owed.agreed.amount

  charge.nothing_open_leaves_one_bill(sheet.forks(now), sheet.spans(now), sheet.ship.rate)
}
