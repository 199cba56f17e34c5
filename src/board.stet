// The day's board, and all that can be done to it. A method that fails may have made part of its
// change, so its caller has to discard the board.
import server/store
import ./planner { Draft, Standings }
import ./rejection { Rejection }
import ./roster { Roster }
import ./route { Rider, Route, Run }
import ./seating
import ./terms { Count, Minutes, Name, Needs, Room, RunId, Time }
import ./transfers { Transfers }

const max_flights = 1_000

pub data Day { midnight: Moment, wait_limit: Minutes }

// Before the day begins, it's 00:00 as far as the plan is concerned.
fn Day.time_at(self, now: Moment) -> Time { max((now - @midnight).seconds() / 60, 0) }

pub data Departure { number: Int, leaves: Time }

// When a van drives.
pub data Schedule {
  round_trip: Minutes,
  back_at: Time = 0,  // When it's due back at the airport.
  last_number: Int = 0,
  departed: List<Departure> = [],
  coming: List<Departure> = [],  // In the order that they leave. Each has a passenger.
}

pub type Board {
  pub readonly day: Day? = none,
  is_planned: Bool = false,
  pub readonly flights: Map<Name, Time> = Map(),  // When each one's passengers are due at the curb.
  pub readonly roster: Roster = Roster(),
  pub readonly schedules: Map<Name, Schedule> = Map(),
  pub readonly transfers: Transfers = Transfers(),
}
  // The roster's rules hold through every command, whatever the planner proposes.
  claim every method {
    if (old @roster).is_within_capacity() { @roster.is_within_capacity() }
  }
  claim every method { @roster.keeps_boarded(old @roster) }

  // A change of van always waits for both drivers. The two helpers do only part of a command.
  claim every method except [adopt, repair] {
    if succeeds { @marks_transfers_since(old @roster) }
  }

  // Nothing but an acknowledgment ends the wait for a driver.
  claim every method except [acknowledge] {
    every name: Name, van: Name {
      if (old @transfers).awaits(name, van) { @transfers.awaits(name, van) }
    }
  }

spec fn Board.marks_transfers_since(self, seen: Roster) -> Bool {
  every name, delegate in @roster.delegates {
    if seen.delegates.get(name)?.run is some(from)
        and delegate.run is some(to)
        and from.van != to.van {
      @transfers.awaits(name, from.van) and @transfers.awaits(name, to.van)
    }
  }
}

pub Board is store.Row

pub fn Board.new() -> Board {
  claim result.roster.is_within_capacity()

  Board {}
}

// ## Setting up

pub fn Board.set_day(edit self, day: Day) {
  if @is_planned { fail Rejection.planned }
  @day = day
}

pub fn Board.put_van(edit self, van: Name, room: Room, round_trip: Minutes, now: Moment) {
  before = @baseline(now)
  @roster.put_van(van, room)
  @schedules.get_or_insert(van, Schedule { round_trip }).round_trip = round_trip
  @repair(before, now)
}

pub fn Board.add_flight(edit self, flight: Name, due: Time) {
  if @flights.has(flight) { fail Rejection.exists }
  if @flights.size >= max_flights { fail Rejection.full }
  @flights[flight] = due
}

pub fn Board.add_delegate(edit self, name: Name, flight: Name, needs: Needs, now: Moment) {
  due = @flights.get(flight) else fail Rejection.missing

  // A transfer outlasts its delegate's cancellation, so those mustn't pile up or pass to another.
  if @transfers.pending.size > roster.max_delegates { fail Rejection.full }
  if @transfers.pending.has(name) and not @roster.delegates.has(name) { fail Rejection.pending }

  before = @baseline(now)
  @roster.add_delegate(name, flight, needs, due)
  @repair(before, now)
}

pub fn Board.cancel(edit self, name: Name, now: Moment) {
  before = @baseline(now)
  @roster.remove_delegate(name)
  @repair(before, now)
}

// Nobody gets a run until this is called, since a plan that's made for everyone at once is better
// than one that's made in the order they were entered. Calling it again tries to help everyone
// who is late.
pub fn Board.plan(edit self, now: Moment) {
  if @day is none { fail Rejection.no_day }
  @is_planned = true
  @repair(Baseline { roster: @roster }, now)
}

// ## Reports

// A flight's passengers are now due at the curb at another time, which may be an earlier one.
pub fn Board.delay(edit self, flight: Name, due: Time, now: Moment) {
  if not @flights.has(flight) { fail Rejection.missing }
  before = @baseline(now)
  @flights[flight] = due
  for name in @roster.delegates.keys() {
    delegate = @roster.delegates[name]
    if delegate.flight != flight or delegate.has_boarded { continue }
    @roster.set_times(name, due, delegate.held_until)
  }

  @repair(before, now)
}

// A delegate now has this many bags, and won't be out before `held_until`.
pub fn Board.report_bags(edit self, name: Name, bags: Count, held_until: Time, now: Moment) {
  delegate = @roster.delegates.get(name) else fail Rejection.missing
  before = @baseline(now)
  @roster.set_times(name, @flights[delegate.flight], held_until)
  @roster.set_bags(name, bags)
  @repair(before, now)
}

// A repeated report changes nothing, so it's safe to send one again.
pub fn Board.report_boarding(edit self, name: Name, run: RunId, now: Moment) {
  delegate = @roster.delegates.get(name) else fail Rejection.missing
  if delegate.has_boarded and delegate.run == run { return }

  time = @time_today(now)
  @roster.board(name, run, time)
  if not @is_next(run) { fail Rejection.not_next }
  edit schedule = @schedules[run.van]
  schedule.back_at = min(schedule.back_at, time)  // It may have come back early.
  @repair(@baseline(now), now)  // A boarding moves nobody, but it may change the times.
}

// Whoever hasn't boarded is left behind, and gets another run. A repeated report changes nothing.
pub fn Board.report_departure(edit self, run: RunId, now: Moment) {
  departed = @schedules.get(run.van)?.departed else fail Rejection.missing
  if departed.any(departure => departure.number == run.number) { return }
  if not @is_next(run) { fail Rejection.not_next }

  time = @time_today(now)
  riders = @roster.delegates.filter((_, delegate) => delegate.run == run)
  if not riders.any((_, rider) => rider.has_boarded) { fail Rejection.empty }

  before = @baseline(now)
  for name, rider in riders {
    if not rider.has_boarded { @roster.unseat(name) }
  }

  edit schedule = @schedules[run.van]
  schedule.coming.remove(0)
  schedule.departed.push(Departure { number: run.number, leaves: time })
  schedule.back_at = time + schedule.round_trip
  @repair(before, now)
}

// A van is now due back at the airport at another time.
pub fn Board.report_return(edit self, van: Name, back_at: Time, now: Moment) {
  if not @schedules.has(van) { fail Rejection.missing }
  before = @baseline(now)
  @schedules[van].back_at = back_at
  @repair(before, now)
}

fn Board.time_today(self, now: Moment) -> Time {
  day = @day else fail Rejection.no_day
  if now < day.midnight { fail Rejection.early }
  day.time_at(now)
}

fn Board.is_next(self, run: RunId) -> Bool {
  @schedules.get(run.van) is some(schedule) and schedule.coming.first()?.number == run.number
}

pub fn Board.acknowledge(edit self, name: Name, number: Int, van: Name) {
  @transfers.acknowledge(name, number, van)
}

// ## Planning

// How things stood before a change, which is what a repair tries to keep.
data Baseline { roster: Roster, standings: Standings = Map() }

fn Board.baseline(self, now: Moment) -> Baseline {
  claim identical(result.roster, @roster)

  draft = @draft(@roster, now) else return Baseline { roster: @roster }
  Baseline { roster: @roster, standings: draft.standings() }
}

fn Board.repair(edit self, before: Baseline, now: Moment) {
  claim if succeeds and old @is_planned { @marks_transfers_since(before.roster) }
  claim if not old @is_planned { identical(self, old self) }

  var draft = @draft(before.roster, now) else return
  draft.repair(before.standings)
  @adopt(draft)
  @mark_transfers(before.roster)
}

// Returns the coming runs as they stand, or none if there's no plan yet. `seen` is the roster that
// the drivers have seen.
fn Board.draft(self, seen: Roster, now: Moment) -> Draft? {
  if not @is_planned { return none }
  day = @day else panic("a plan has a day")
  manifests = @roster.manifests()
  routes = @schedules.map((van, schedule) => Route {
    van,
    room: @roster.vans[van],
    round_trip: schedule.round_trip,
    wait_limit: day.wait_limit,
    van_back: max(schedule.back_at, day.time_at(now)),
    last_number: schedule.last_number,
    runs: schedule.coming.filter_map(departure => {
      names = try manifests.get(RunId { van, number: departure.number })
      Run {
        number: departure.number,
        shown: departure.leaves,
        riders: names.map(name => @rider(name, seen)),
      }
    }),
  })

  unplaced = @roster.delegates.filter((_, delegate) => delegate.run is none).keys()
  Draft { routes, unplaced: unplaced.map(name => @rider(name, seen)) }
}

fn Board.rider(self, name: Name, seen: Roster) -> Rider {
  delegate = @roster.delegates[name]
  Rider {
    name,
    needs: delegate.needs,
    ready: delegate.ready,
    has_boarded: delegate.has_boarded,
    was_on: seen.delegates.get(name)?.run,
  }
}

fn Board.adopt(edit self, draft: Draft) {
  seating.adopt(edit @roster, draft)
  for route in draft.routes {
    times = route.departures()
    edit schedule = @schedules[route.van]
    schedule.last_number = route.last_number
    schedule.coming = List.filled_by(times.size, at => Departure {
      number: route.runs[at].number,
      leaves: times[at],
    })
  }
}

fn Board.mark_transfers(edit self, seen: Roster) {
  claim @marks_transfers_since(seen)

  for name, delegate in @roster.delegates {
    from = seen.delegates.get(name)?.run?.van else continue
    to = delegate.van() else panic("the planner left someone without a run")
    if from != to { @transfers.record(name, from, to) }
  }
}
