// A sheet as both sides are shown it.
import server/backend { Now, User }
import ../share/minutes { Minute, Period }
import ./access { Action }
import ./axis { Axis }
import ./charge { Charge }
import ./closing { HistoryMark }
import ./division { Shares }
import ./quay_clock { current_minute, QuayClock }
import ./sheet { settled_charge_is_final, Sheet }
import ./ships { Details }
import ./slices { IdleSlice }
import ./state { State }
import ./stoppage_rows { StoppageRow }
import ./testimony_rows { ReportRow }

pub data Statement {
  id: Text,
  history_mark: HistoryMark,
  ship: Details,
  is_agent_fixed: Bool,
  allowed: List<Action>,
  is_settled: Bool,
  is_closed: Bool,
  can_start_stopwatch: Bool,
  rows: List<StoppageRow>,
  reports: List<ReportRow>,
  charge: Charge,
  shares: Shares,
  slices: List<IdleSlice>,
  axis: Axis?,
}

// Whether these are a saved sheet's figures. They don't depend on who is looking.
spec fn Statement.shows(self, id: Str, saved: Sheet, now: Minute) -> Bool {
  @id == id
    and @ship.rate == saved.ship.rate
    and @ship.currency == saved.ship.currency
    and @charge == charge.of(saved.forks(now), saved.ship.rate)
    and @shares == division.shares(saved.spans(now))
    and @rows == stoppage_rows.of(id, saved, QuayClock(saved.ship), now)
    and @reports == testimony_rows.of_reports(saved.reports, QuayClock(saved.ship))
    and @slices == slices.of(saved.spans(now), saved.forks(now), QuayClock(saved.ship))
}

export query get(user: User, db: State, now: Now, id: Text) -> Statement {
  claim succeeds == access.may_see(db, user, id)
  claim if succeeds {
    db.saved_sheet(id) is some(saved) and result.shows(id, saved, current_minute(now))
  }

  sheet = access.sheet(db, user, id, :read)
  (clock, minute) = (QuayClock(sheet.ship), current_minute(now))
  (spans, forks) = (sheet.spans(minute), sheet.forks(minute))
  Statement {
    id,
    history_mark: HistoryMark(db, id),
    ship: Details(sheet.ship),
    is_agent_fixed: sheet.is_agent_fixed(),
    allowed: access.allowed(user, sheet),
    is_settled: sheet.is_settled(),
    is_closed: sheet.is_closed,
    can_start_stopwatch: not sheet.is_closed
      and clock.is_near_loading_day(clock.local(minute).date),
    rows: stoppage_rows.of(id, sheet, clock, minute),
    reports: testimony_rows.of_reports(sheet.reports, clock),
    charge: charge.of(forks, sheet.ship.rate),
    shares: division.shares(spans),
    slices: slices.of(spans, forks, clock),
    axis: axis.around(drawn_periods(sheet, minute), clock),
  }
}

// Nothing in a closed sheet's reply depends on the clock. `State.rules` closes only a settled one.
pub proof fn closed_sheet_stands_still(user: User, db: State, id: Text, now: Now, later: Now) {
  require db.saved_sheet(id) is some(saved) and saved.is_closed and saved.is_settled()
  claim if get(user, db, now, id) returns first and get(user, db, later, id) returns second {
    first == second
  }

  closed = db.saved_sheet(id) else return
  settled_charge_is_final(closed, current_minute(now), current_minute(later))
  stoppage_rows.stand_still(
    id,
    closed,
    QuayClock(closed.ship),
    current_minute(now),
    current_minute(later),
  )
  timeline_stands_still(closed, current_minute(now), current_minute(later))
}

proof fn timeline_stands_still(sheet: Sheet, now: Minute, later: Minute) {
  require sheet.is_settled()
  claim identical(drawn_periods(sheet, now), drawn_periods(sheet, later))
}

// All that the timeline draws.
fn drawn_periods(sheet: Sheet, now: Minute) -> List<Period> {
  present = sheet.present(now)
  drawn = sheet.stoppages.filter(it => it.status != :withdrawn)
  testimony = drawn.filter_map(it => it.version) + sheet.reports.map(it => it.testimony)
  drawn.map(it => it.facts.period(present)) + testimony.map(it => it.period())
}
