// What it means for a delay to fit, stated without the planner. None of this runs.
part of board

// A rebooking is a delay for one person, and more time off or a new round trip is one for a van.
type Delay =
  | flight(flight: Name, due: Time)
  | rebooking(name: Name, due: Time)
  | time_off(van: Name, period: Period)
  | round_trip(van: Name, minutes: Minutes)

// With everyone on the run that they have, nobody need be past the waiting limit, or further past
// it than they would be anyway. Those whom it's about can't be past it at all on a van that has
// time off.
spec fn Board.fits(self, delay: Delay, now: Moment) -> Bool {
  every name: Name {
    is_excused = not (@is_about(delay, name) and @is_on_van_with_time_off(name))
    @minutes_late(name, delay, now) <= if is_excused { @minutes_late(name, none, now) } else { 0 }
  }
}

spec fn Board.is_about(self, delay: Delay, name: Name) -> Bool {
  match delay {
    :flight(flight, _) =>
      @roster.delegates.get(name) is some(it) and it.flight == flight and not it.has_boarded
    :rebooking(rebooked, _) => rebooked == name
    :time_off(_, _) | :round_trip(_, _) => false
  }
}

spec fn Board.is_on_van_with_time_off(self, name: Name) -> Bool {
  @roster.run_of(name) is some(run)
    and @schedules.get(run.van) is some(schedule)
    and not schedule.time_off.periods.is_empty()
}

// How far past the limit a delegate would wait, if their van made its runs as soon as it could.
spec fn Board.minutes_late(self, name: Name, delay: Delay?, now: Moment) -> Int {
  day = @day else return 0
  delegate = @roster.delegates.get(name) else return 0
  run = delegate.run else return 0
  schedule = @schedules.get(run.van) else return 0
  at = schedule.coming.find_where(it => it.number == run.number) else return 0
  leaves = @soonest(run.van, at, delay, day.time_at(now))
  max(leaves - out_at(name, delegate, delay) - day.wait_limit, 0)
}

// A run can leave once the van is back and its last passenger is out, if its round trip is clear of
// time off. Once someone has boarded, only the minute in which it leaves has to be.
spec fn Board.soonest(self, van: Name, at: Int, delay: Delay?, now: Time) -> Int {
  decreases at

  schedule = @schedules.get(van) else return 0
  departure = schedule.coming.get(at) else return 0
  van_back = if at == 0 {
    max(schedule.back_at, now)
  } else {
    @soonest(van, at - 1, delay, now) + round_trip_with(van, schedule, delay)
  }

  run = RunId { van, number: departure.number }
  time_off.first_clear_of(
    periods_with(van, schedule, delay),
    max(van_back, last_out(@roster.delegates.entry_list(), run, delay)),
    if @has_anyone_aboard(run) { 1 } else { round_trip_with(van, schedule, delay) },
  )
}

spec fn Board.has_anyone_aboard(self, run: RunId) -> Bool {
  any _, it in @roster.delegates { it.run == run and it.has_boarded }
}

spec fn periods_with(van: Name, schedule: Schedule, delay: Delay?) -> [Period] {
  match delay {
    some(:time_off(off, period)) if off == van => schedule.time_off.periods + [period]
    else => schedule.time_off.periods
  }
}

spec fn round_trip_with(van: Name, schedule: Schedule, delay: Delay?) -> Minutes {
  match delay {
    some(:round_trip(corrected, minutes)) if corrected == van => minutes
    else => schedule.round_trip
  }
}

spec fn last_out(entries: [MapEntry<Name, Delegate>], run: RunId, delay: Delay?) -> Int {
  claim result >= 0
  claim every it in entries {
    it.value.run != run or out_at(it.key, it.value, delay) <= result
  }

  claim result == 0 or any it in entries {
    it.value.run == run and out_at(it.key, it.value, delay) == result
  }

  last = entries.last() else return 0
  others = last_out(entries[..entries.size - 1], run, delay)
  if last.value.run == run { max(others, out_at(last.key, last.value, delay)) } else { others }
}

spec fn out_at(name: Name, delegate: Delegate, delay: Delay?) -> Time {
  if delegate.has_boarded { return delegate.ready }
  match delay {
    some(:flight(flight, due)) if flight == delegate.flight => max(due, delegate.held_until)
    some(:rebooking(rebooked, due)) if rebooked == name => due
    else => delegate.ready
  }
}

spec fn Board.has_same_runs(self, was: Roster) -> Bool {
  every name: Name { @roster.run_of(name) == was.run_of(name) }
}

// Unlike `has_same_runs`, this lets someone who had no run be given one.
spec fn Board.has_moved_nobody(self, was: Roster) -> Bool {
  every name: Name {
    if was.run_of(name) is some(run) { @roster.run_of(name) == run }
  }
}

// Each of the van's coming runs has room for its passengers, and the round trip fits as a delay.
spec fn Board.correction_fits(
  self,
  van: Name,
  room: Room,
  round_trip: Minutes,
  now: Moment,
) -> Bool {
  @schedules.has(van)
    and (every run: RunId {
      if run.van == van and not @has_departed(run) { @roster.fits_in(run, room) }
    })
    and @fits(:round_trip(van, round_trip), now)
}

// ## Entering a delay gives the times that were supposed

spec fn Board.has_entered(self, delay: Delay, was: Board) -> Bool {
  every name: Name {
    match (@roster.delegates.get(name), was.roster.delegates.get(name)) {
      (some(now), some(then)) => now.ready == out_at(name, then, delay)
        and now.needs == then.needs
        and now.has_boarded == then.has_boarded
      (none, none) => true
      else => false
    }
  }
}

spec fn Board.has_entered_schedules(self, delay: Delay, was: Board) -> Bool {
  every van: Name {
    match (@schedules.get(van), was.schedules.get(van)) {
      (some(now), some(then)) => identical(now, Schedule {
        ..then,
        time_off: now.time_off,
        round_trip: round_trip_with(van, then, delay),
      })
        and every leaves: Int, minutes: Int {
          now.time_off.is_clear(leaves, minutes)
            == time_off.is_clear_of(periods_with(van, then, delay), leaves, minutes)
        }
      (none, none) => true
      else => false
    }
  }
}

proof fn same_last_out(board: Board, was: Board, delay: Delay, run: RunId) {
  require board.has_entered(delay, was), board.has_same_runs(was.roster)
  claim last_out(board.roster.delegates.entry_list(), run, none)
    == last_out(was.roster.delegates.entry_list(), run, delay)

  prove every name, it in board.roster.delegates {
    it.run != run or it.ready <= last_out(was.roster.delegates.entry_list(), run, delay)
  } by {
    prove was.roster.run_of(name) == it.run
  }

  // And the other way around, so the two are equal.
  prove every name, it in was.roster.delegates {
    it.run != run
      or out_at(name, it, delay) <= last_out(board.roster.delegates.entry_list(), run, none)
  }
}

proof fn same_first_clear(a: [Period], b: [Period]) {
  require every leaves: Int, minutes: Int {
    time_off.is_clear_of(a, leaves, minutes) == time_off.is_clear_of(b, leaves, minutes)
  }

  claim every time: Int, minutes: Int {
    time_off.first_clear_of(a, time, minutes) == time_off.first_clear_of(b, time, minutes)
  }
}

proof fn same_soonest(board: Board, was: Board, delay: Delay, van: Name, at: Int, now: Time) {
  require board.has_entered(delay, was), board.has_same_runs(was.roster)
  require board.has_entered_schedules(delay, was)
  decreases at
  claim board.soonest(van, at, none, now) == was.soonest(van, at, delay, now)

  if board.schedules.get(van) is some(schedule) and schedule.coming.get(at) is some(departure) {
    spec run = RunId { van, number: departure.number }
    same_last_out(board, was, delay, run)
    prove board.has_anyone_aboard(run) == was.has_anyone_aboard(run)
    if was.schedules.get(van) is some(then) {
      same_first_clear(schedule.time_off.periods, periods_with(van, then, delay))
    }

    if at > 0 { same_soonest(board, was, delay, van, at - 1, now) }
  }
}

proof fn entered(board: Board, was: Board, delay: Delay, now: Moment) {
  require board.has_entered(delay, was), board.has_same_runs(was.roster)
  require board.has_entered_schedules(delay, was), identical(board.roster.vans, was.roster.vans)
  require board.day == was.day, board.is_planned == was.is_planned, was.is_sound()
  claim board.has_placed_everyone()
  claim board.has_no_empty_run()
  claim every name: Name {
    board.minutes_late(name, none, now) == was.minutes_late(name, delay, now)
  } by {
    if board.day is some(day)
        and board.roster.run_of(name) is some(run)
        and board.schedules.get(run.van) is some(schedule)
        and schedule.coming.find_where(it => it.number == run.number) is some(at) {
      same_soonest(board, was, delay, run.van, at, day.time_at(now))
    }
  }

  prove every name, it in was.roster.delegates { board.roster.run_of(name) == it.run }
}

// ## The planner agrees about who is late

spec fn Board.agrees_with(self, route: Route, now: Moment) -> Bool {
  @day is some(day)
    and @has_route(route, day.time_at(now))
    and route.has_no_empty_run()
    and every at, run in route.runs {
      every rider in run.riders {
        @roster.run_of(rider.name) == RunId { van: route.van, number: run.number }
          and route.lateness_of(rider, at) == @minutes_late(rider.name, none, now)
      }
    }
}

spec fn Board.has_run(self, van: Name, run: Run) -> Bool {
  id = RunId { van, number: run.number }
  not run.riders.is_empty()
    and (every rider in run.riders {
      @roster.delegates.get(rider.name) is some(it)
        and it.run == id
        and it.ready == rider.ready
        and it.has_boarded == rider.has_boarded
    })
    and every name, it in @roster.delegates {
      if it.run == id {
        any rider in run.riders { rider.name == name }
      }
    }
}

spec fn Board.has_route(self, route: Route, now: Time) -> Bool {
  @schedules.get(route.van) is some(schedule)
    and route.round_trip == schedule.round_trip
    and identical(route.time_off, schedule.time_off)
    and route.van_back == max(schedule.back_at, now)
    and route.runs.size == schedule.coming.size
    and every at, run in route.runs {
      run.number == schedule.coming[at].number and @has_run(route.van, run)
    }
}

proof fn drafted_soonest(board: Board, drafted: Route, at: Int, now: Time) {
  require board.has_route(drafted, now), 0 <= at < drafted.runs.size
  decreases at
  claim drafted.soonest_at(at) == board.soonest(drafted.van, at, none, now)

  spec run = drafted.runs[at]
  spec id = RunId { van: drafted.van, number: run.number }
  prove board.has_run(drafted.van, run)
  prove board.has_anyone_aboard(id) == any rider in run.riders { rider.has_boarded }
  prove route.last_out(run.riders) <= last_out(board.roster.delegates.entry_list(), id, none)

  // And the other way around, so the two are equal.
  prove every _, it in board.roster.delegates {
    it.run != id or it.ready <= route.last_out(run.riders)
  }

  if at > 0 { drafted_soonest(board, drafted, at - 1, now) }
}

proof fn drafted_lateness(board: Board, drafted: Route, day: Day, now: Moment) {
  require board.day == day, drafted.wait_limit == day.wait_limit
  require board.has_route(drafted, day.time_at(now)), drafted.runs.all_distinct(run => run.number)
  claim board.agrees_with(drafted, now)

  prove every at in 0..drafted.runs.size {
    drafted.soonest_at(at) == board.soonest(drafted.van, at, none, day.time_at(now))
  } by {
    // Each run's time follows from the one before it, so this goes by induction.
    drafted_soonest(board, drafted, at, day.time_at(now))
  }
}

spec fn Board.hurts_nobody(self, before: Standings, now: Moment) -> Bool {
  opaque
  every name: Name {
    @minutes_late(name, none, now) <= (before.get(name)?.minutes_late else 0)
  }
}

// The standings say just how late each person is, and leave out nobody who is late.
spec fn Board.stands_as(self, standings: Standings, now: Moment) -> Bool {
  @hurts_nobody(standings, now)
    and every name, it in standings { it.minutes_late == @minutes_late(name, none, now) }
}

spec fn Board.has_none_late_with_time_off(self, names: Set<Name>, now: Moment) -> Bool {
  opaque
  every name: Name {
    if names.has(name) and @is_on_van_with_time_off(name) { @minutes_late(name, none, now) == 0 }
  }
}

spec fn Board.needs_no_repair(self, seen: Roster, helps: Help, now: Moment) -> Bool {
  opaque
  @is_sound() and @can_repair(seen) and @has_same_runs(seen) and match helps {
    :hurt(before) => @hurts_nobody(before, now)
    :hurt_and_reported(before, report) => @hurts_nobody(before, now)
      and @has_none_late_with_time_off(report.names, now)
      and report.vans.is_empty()
    else => false
  }
}

// ## A change that fits needs no repair

// `board` is `was` with a DELAY or a REBOOK entered.
proof fn entered_report(
  board: Board,
  was: Board,
  delay: Delay,
  before: Standings,
  report: Report,
  now: Moment,
) {
  require delay is :flight(..) | :rebooking(..)
  require board.has_entered(delay, was), board.has_same_runs(was.roster)
  require identical(board.schedules, was.schedules), identical(board.roster.vans, was.roster.vans)
  require board.day == was.day, board.is_planned == was.is_planned
  require if was.is_sound() { was.stands_as(before, now) and board.can_repair(was.roster) }
  require every name: Name { report.names.has(name) == was.is_about(delay, name) }
  require if board.is_sound() and board.has_none_late_with_time_off(report.names, now) {
    report.vans.is_empty()
  }

  claim if was.is_sound() and was.fits(delay, now) {
    board.needs_no_repair(was.roster, :hurt_and_reported(before, report), now)
  } by {
    entered(board, was, delay, now)
    prove board.is_sound() and board.has_none_late_with_time_off(report.names, now)
  }
}

// `board` is `was` with a van's new round trip entered, and not yet its room.
proof fn entered_round_trip(
  board: Board,
  was: Board,
  van: Name,
  minutes: Minutes,
  before: Standings,
  now: Moment,
) {
  spec delay = Delay.round_trip(van, minutes)

  require identical(board, Board { ..was, schedules: board.schedules })
  require board.has_entered_schedules(delay, was)
  require if was.is_sound() { was.stands_as(before, now) }

  claim if was.is_sound() and was.fits(delay, now) {
    board.is_sound() and board.hurts_nobody(before, now)
  } by {
    entered(board, was, delay, now)
  }
}
