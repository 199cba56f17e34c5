// What it means for a plan to respect time off, and why timing the runs makes it so. None of this
// runs.
part of board

spec fn Board.has_period(self, van: Name, period: Period) -> Bool {
  @schedules.get(van) is some(schedule) and schedule.time_off.periods.has(period)
}

// No run is planned to leave during its van's time off, nor to be on the road during it unless
// someone has boarded that run.
pub spec fn Board.respects_time_off(self) -> Bool {
  opaque
  every van, schedule in @schedules { @respects_periods(van, schedule) }
}

spec fn Board.respects_periods(self, van: Name, schedule: Schedule) -> Bool {
  every run in schedule.coming {
    every period in schedule.time_off.periods {
      leaves_in_it = period.from <= run.leaves < period.until
      cuts_into_it = run.leaves < period.from < run.leaves + schedule.round_trip
      not leaves_in_it
        and (not cuts_into_it or @has_anyone_aboard(RunId { van, number: run.number }))
    }
  }
}

// The schedule has the route's runs, at times that keep clear of the route's time off.
spec fn Schedule.is_timed_for(self, route: Route) -> Bool {
  @round_trip == route.round_trip
    and identical(@time_off, route.time_off)
    and @lists_runs_of(route)
    and route.is_clear_at(@coming.map(run => run.leaves))
}

// Whoever the route has aboard a run really is aboard it.
spec fn Board.confirms_boardings(self, route: Route) -> Bool {
  every run in route.runs {
    if run.riders.any(rider => rider.has_boarded) {
      @has_anyone_aboard(RunId { van: route.van, number: run.number })
    }
  }
}

proof fn drafted_boardings(board: Board, draft: Draft, seen: Roster) {
  require board.can_repair(seen), board.is_drafted_as(draft, seen)
  claim every drafted in draft.routes { board.confirms_boardings(drafted) }

  drafted_riders(board, draft, seen)
}
