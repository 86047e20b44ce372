// How cover bears on the agreed charge. Nothing here runs.
part of cover

// Whether a span would spare the ship a minute of `own`.
spec fn spares(span: Span, own: Span, minute: Int) -> Bool {
  span.start <= minute < span.end
    and (span.party == :nobody or (span.party == :terminal and span.start <= own.start))
}

// Whether `own` is the ship's in a minute, and nothing that either side has said covers it.
pub spec fn is_bare(sheet: Sheet, present: Minute, own: Span, minute: Int) -> Bool {
  own.party == :ship
    and own.start <= minute < own.end
    and (every it in sheet.stoppages {
      not spares(it.span(present), own, minute)
        and if it.version is some(version) { not spares(version.span(it.number), own, minute) }
    })
    and every it in sheet.reports { not spares(it.span(), own, minute) }
}

// Whether a stoppage makes a minute the ship's, however anything turns out.
pub spec fn settles(sheet: Sheet, present: Minute, own: Stoppage, minute: Int) -> Bool {
  is_bare(sheet, present, own.span(present), minute)
    and if own.version is some(version) {
      is_bare(sheet, present, version.span(own.number), minute)
    } else {
      own.status == :accepted
    }
}

pub proof fn agreed_minutes_are_settled(sheet: Sheet, now: Minute, minute: Int) {
  spec present = sheet.present(now)
  claim (charge.standing(sheet.forks(now), minute) == :agreed)
    == any own in sheet.stoppages { settles(sheet, present, own, minute) }

  spec forks = sheet.forks(now)
  prove every own in sheet.stoppages {
    settles(sheet, present, own, minute) == every it in forks {
      own.fork(present).least_pull(minute) + it.least_pull(minute) > 0
    }
  } by {
    wins_if_it_settles(sheet, present, forks, own, minute)
  }

  prove every it in sheet.reports { it.fork().least_pull(minute) <= 0 }
}

proof fn wins_if_it_settles(
  sheet: Sheet,
  present: Minute,
  forks: [fork.Fork],
  own: Stoppage,
  minute: Int,
) {
  require sheet.has_forks(forks, present) and sheet.stoppages.has(own)
  claim settles(sheet, present, own, minute) == every it in forks {
    own.fork(present).least_pull(minute) + it.least_pull(minute) > 0
  }

  wins_if_bare(sheet, present, forks, own.fork(present).span, minute)
  wins_if_bare(sheet, present, forks, own.fork(present).otherwise(), minute)
  prove forks.has(own.fork(present))
}

proof fn wins_if_bare(sheet: Sheet, present: Minute, forks: [fork.Fork], own: Span, minute: Int) {
  require sheet.has_forks(forks, present)
  claim is_bare(sheet, present, own, minute)
    == (fork.pull(own, minute) > 0
      and every it in forks { fork.pull(own, minute) + it.least_pull(minute) > 0 })

  if fork.pull(own, minute) <= 0 { return }
  prove every it in sheet.stoppages {
    (fork.pull(own, minute) + it.fork(present).least_pull(minute) > 0)
      == (not spares(it.span(present), own, minute)
        and if it.version is some(version) { not spares(version.span(it.number), own, minute) })
  }

  prove every it in sheet.reports {
    (fork.pull(own, minute) + it.fork().least_pull(minute) > 0)
      == not spares(it.span(), own, minute)
  }
}

proof fn bare_is_at_stake(sheet: Sheet, cover: Cover, own: Span, minute: Int) {
  require cover.is_of(sheet)
  claim is_bare(sheet, last_minute, own, minute)
    == stake.is_at_stake(cover.with_testimony, own, minute)
}

proof fn settling_nothing_agrees_nothing(before: Sheet, after: Sheet) {
  require every minute in 0..last_minute {
    every own in after.stoppages {
      if settles(after, last_minute, own, minute) {
        before.stoppages.has(own) and settles(before, last_minute, own, minute)
      }
    }
  }

  claim charge.agrees_nothing_new(before.forks(last_minute), after.forks(last_minute))

  prove every minute in 0..last_minute {
    if charge.standing(after.forks(last_minute), minute) == :agreed {
      charge.standing(before.forks(last_minute), minute) == :agreed
    }
  } by {
    agreed_minutes_are_settled(before, last_minute, minute)
    agreed_minutes_are_settled(after, last_minute, minute)
  }
}

// Whether the only difference is that some stoppages have been sent back.
pub spec fn is_sent_back(before: Sheet, after: Sheet) -> Bool {
  after.reports == before.reports
    and after.stoppages.size == before.stoppages.size
    and every i, it in before.stoppages {
      after.stoppages[i] == it or after.stoppages[i] == it.sent_back()
    }
}

// An edit agrees nothing and raises no stake, once all that it uncovers has been sent back.
pub proof fn kept_cover_risks_nothing(
  before: Sheet,
  edited: Sheet,
  after: Sheet,
  had: Cover,
  left: Cover,
) {
  require had.is_of(before) and left.is_of(edited) and is_sent_back(edited, after)
  require every it in after.stoppages {
    if it.is_conceded() { before.stoppages.has(it) and not is_lost(had, left, it) }
  }

  claim charge.agrees_nothing_new(before.forks(last_minute), after.forks(last_minute))
  claim sheet_rules.uncovers_no_acceptance(before, after) by {
    prove before.spans(last_minute) == had.recorded
    prove is_kept(left.recorded, after.spans(last_minute))
    prove every it in after.stoppages {
      it.status != :accepted
        or not stake.grows(had.recorded, after.spans(last_minute), it.span(last_minute))
    } by {
      grows_less(had.recorded, left.recorded, after.spans(last_minute), it.span(last_minute))
    }
  }

  prove every minute in 0..last_minute {
    every own in after.stoppages {
      if settles(after, last_minute, own, minute) {
        before.stoppages.has(own) and settles(before, last_minute, own, minute)
      }
    }
  } by {
    sending_back_bares_nothing(edited, after, minute)
    settled_it_before(before, edited, had, left, own, minute)
  }

  settling_nothing_agrees_nothing(before, after)
}

proof fn sending_back_bares_nothing(before: Sheet, after: Sheet, minute: Int) {
  require is_sent_back(before, after)
  claim every own: Span {
    is_bare(before, last_minute, own, minute) or not is_bare(after, last_minute, own, minute)
  }
}

proof fn settled_it_before(
  before: Sheet,
  after: Sheet,
  had: Cover,
  has: Cover,
  own: Stoppage,
  minute: Minute,
) {
  require had.is_of(before) and has.is_of(after)
  require settles(after, last_minute, own, minute) and not is_lost(had, has, own)
  claim settles(before, last_minute, own, minute)

  spec recorded = own.span(last_minute)
  bare_is_at_stake(before, had, recorded, minute)
  bare_is_at_stake(after, has, recorded, minute)
  prove is_bare(before, last_minute, recorded, minute)
  version = own.version else return
  spec testified = version.span(own.number)
  bare_is_at_stake(before, had, testified, minute)
  bare_is_at_stake(after, has, testified, minute)
  prove stake.is_at_stake(has.without(recorded).with_testimony, testified, minute)
  prove stake.is_at_stake(had.without(recorded).with_testimony, testified, minute)
  prove stake.is_at_stake(had.with_testimony, testified, minute)
}

// Whether each span that's cover is still there, though it may have been sent back or adopted.
spec fn is_kept(before: [Span], after: [Span]) -> Bool {
  every span in before {
    span.party == :ship or after.has(span) or any it in after {
      it.answer != :disputed
        and it.party == span.party
        and it.start == span.start
        and it.end == span.end
    }
  }
}

spec fn Cover.is_within(self, other: Cover) -> Bool {
  is_kept(@recorded, other.recorded) and is_kept(@with_testimony, other.with_testimony)
}

proof fn more_cover_loses_less(before: Cover, less: Cover, more: Cover, stoppage: Stoppage) {
  require less.is_within(more)
  claim is_lost(before, less, stoppage) or not is_lost(before, more, stoppage)

  spec own = stoppage.span(last_minute)
  grows_less(before.recorded, less.recorded, more.recorded, own)
  grows_less(before.with_testimony, less.with_testimony, more.with_testimony, own)
  version = stoppage.version else return
  spec testified = version.span(stoppage.number)
  is_kept_without(
    less.recorded,
    more.recorded,
    less.without(own).recorded,
    more.without(own).recorded,
    own,
  )
  is_kept_without(
    less.with_testimony,
    more.with_testimony,
    less.without(own).with_testimony,
    more.without(own).with_testimony,
    own,
  )
  grows_less(
    before.without(own).recorded,
    less.without(own).recorded,
    more.without(own).recorded,
    testified,
  )
  grows_less(
    before.without(own).with_testimony,
    less.without(own).with_testimony,
    more.without(own).with_testimony,
    testified,
  )
}

proof fn grows_less(before: [Span], less: [Span], more: [Span], own: Span) {
  require is_kept(less, more)
  claim stake.grows(before, less, own) or not stake.grows(before, more, own)

  prove every minute in 0..last_minute {
    stake.is_at_stake(less, own, minute) or not stake.is_at_stake(more, own, minute)
  }
}

proof fn is_kept_without(
  less: [Span],
  more: [Span],
  less_left: [Span],
  more_left: [Span],
  own: Span,
) {
  require is_kept(less, more) and own.answer == :disputed
  require every it in less_left { less.has(it) and it != own }
  require every it in more { it == own or more_left.has(it) }
  claim is_kept(less_left, more_left)
}

// Sending stoppages back makes no difference to anyone's cover.
pub proof fn sending_back_loses_none(edited: Sheet, after: Sheet, had: Cover, left: Cover) {
  require left.is_of(edited) and is_sent_back(edited, after)
  claim every has: Cover {
    if has.is_of(after) {
      every it: Stoppage { is_lost(had, has, it) == is_lost(had, left, it) }
    }
  } by {
    prove left.is_within(has) and has.is_within(left)
    prove every it: Stoppage { is_lost(had, has, it) == is_lost(had, left, it) } by {
      more_cover_loses_less(had, left, has, it)
      more_cover_loses_less(had, has, left, it)
    }
  }
}

// Whether there's one more stoppage, and any report that has gone has become that.
pub spec fn is_recording(before: Sheet, after: Sheet) -> Bool {
  count = before.stoppages.size
  after.stoppages.size == count + 1
    and (every i, it in before.stoppages { after.stoppages[i] == it })
    and after.stoppages[count].status == :waiting
    and every it in before.reports {
      after.reports.has(it) or after.stoppages[count].facts == it.testimony.facts("")
    }
}

// A new stoppage raises no charge and uncovers nothing, even if it was a report until now.
pub proof fn recording_risks_nothing(before: Sheet, after: Sheet) {
  require after.ship == before.ship and is_recording(before, after)
  claim sheet_rules.agrees_no_more(before, after)
  claim sheet_rules.uncovers_no_acceptance(before, after)
  claim sheet_rules.uncovers_no_concession(before, after)

  prove every had: Cover {
    every has: Cover {
      if had.is_of(before) and has.is_of(after) {
        every it in after.stoppages { not is_lost(had, has, it) }
      }
    }
  } by {
    recording_loses_none(before, after, had, has)
  }

  prove every minute in 0..last_minute {
    every own: Span {
      is_bare(before, last_minute, own, minute) or not is_bare(after, last_minute, own, minute)
    }
  }

  settling_nothing_agrees_nothing(before, after)
  charge.costs_no_more(before.forks(last_minute), after.forks(last_minute), after.ship.rate)
}

proof fn recording_loses_none(before: Sheet, after: Sheet, had: Cover, has: Cover) {
  require is_recording(before, after) and had.is_of(before) and has.is_of(after)
  claim every it in after.stoppages { not is_lost(had, has, it) } by {
    prove is_kept(had.recorded, has.recorded)
    prove is_kept(had.with_testimony, has.with_testimony)
    more_cover_loses_less(had, had, has, it)
  }
}
