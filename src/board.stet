// The day's board, and all that can be done to it. A method that fails may have made part of its
// change, so its caller has to discard the board.
import server/store
import ./planner { Draft }
import ./rejection { Rejection }
import ./roster { Roster }
import ./route { Rider, Route, Run }
import ./terms { Minutes, Name, Needs, Room, RunId, Time }

const max_flights = 1_000

pub data Day { midnight: Moment, wait_limit: Minutes }

// Before the day begins, it's 00:00 as far as the plan is concerned.
fn Day.time_at(self, now: Moment) -> Time { max((now - @midnight).seconds() / 60, 0) }

pub data Departure { number: Int, leaves: Time }

// When a van drives.
pub data Schedule {
  round_trip: Minutes,
  last_number: Int = 0,
  coming: List<Departure> = [],  // In the order that they leave. Each has a passenger.
}

pub type Board {
  pub readonly day: Day? = none,
  is_planned: Bool = false,
  pub readonly flights: Map<Name, Time> = Map(),  // When each one's passengers are due at the curb.
  pub readonly roster: Roster = Roster(),
  pub readonly schedules: Map<Name, Schedule> = Map(),
}

pub Board is store.Row

pub fn Board.new() -> Board { Board {} }

// ## Setting up

pub fn Board.set_day(edit self, day: Day) {
  if @is_planned { fail Rejection.planned }
  @day = day
}

pub fn Board.put_van(edit self, van: Name, room: Room, round_trip: Minutes, now: Moment) {
  @roster.put_van(van, room)
  @schedules.get_or_insert(van, Schedule { round_trip }).round_trip = round_trip
  @replan(now)
}

pub fn Board.add_flight(edit self, flight: Name, due: Time) {
  if @flights.has(flight) { fail Rejection.exists }
  if @flights.size >= max_flights { fail Rejection.full }
  @flights[flight] = due
}

pub fn Board.add_delegate(edit self, name: Name, flight: Name, needs: Needs, now: Moment) {
  due = @flights.get(flight) else fail Rejection.missing
  @roster.add_delegate(name, flight, needs, due)
  @replan(now)
}

pub fn Board.cancel(edit self, name: Name, now: Moment) {
  @roster.remove_delegate(name)
  @replan(now)
}

// Nobody gets a run until this is called, since a plan that's made for everyone at once is better
// than one that's made in the order they were entered.
pub fn Board.plan(edit self, now: Moment) {
  if @day is none { fail Rejection.no_day }
  @is_planned = true
  @replan(now)
}

// ## Planning

fn Board.replan(edit self, now: Moment) {
  var draft = @draft(now) else return
  draft.place_everyone()
  @adopt(draft)
}

// Returns the coming runs as they stand, or none if there's no plan yet.
fn Board.draft(self, now: Moment) -> Draft? {
  if not @is_planned { return none }
  day = @day else panic("a plan has a day")
  manifests = @roster.manifests()
  routes = @schedules.map((van, schedule) => Route {
    van,
    room: @roster.vans[van],
    round_trip: schedule.round_trip,
    wait_limit: day.wait_limit,
    van_back: day.time_at(now),
    last_number: schedule.last_number,
    runs: schedule.coming.filter_map(departure => {
      names = try manifests.get(RunId { van, number: departure.number })
      Run {
        number: departure.number,
        shown: departure.leaves,
        riders: names.map(name => @rider(name)),
      }
    }),
  })

  unplaced = @roster.delegates.filter((_, delegate) => delegate.run is none).keys()
  Draft { routes, unplaced: unplaced.map(name => @rider(name)) }
}

fn Board.rider(self, name: Name) -> Rider {
  delegate = @roster.delegates[name]
  Rider { name, needs: delegate.needs, ready: delegate.ready, was_on: delegate.run }
}

fn Board.adopt(edit self, draft: Draft) {
  for route in draft.routes {
    for run in route.runs {
      for rider in run.riders {
        if rider.was_on is not none { continue }
        is_seated = @roster.seat(rider.name, RunId { van: route.van, number: run.number })
        if not is_seated { panic("the planner overfilled a run") }
      }
    }

    times = route.departures()
    edit schedule = @schedules[route.van]
    schedule.last_number = route.last_number
    schedule.coming = List.filled_by(times.size, at => Departure {
      number: route.runs[at].number,
      leaves: times[at],
    })
  }
}
