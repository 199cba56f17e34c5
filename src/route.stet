// One van's coming runs, as the planner sees them, and what it would cost to add a rider to them.
import ./terms { Minutes, Name, Needs, Room, RunId, Time }
import ./time_off { first_clear_of, TimeOff }
import ./timetable { Window }

// The planner's prices, in minutes of waiting past the limit. So it's worth five transfers to keep
// one rider within the limit, and one transfer to save a late rider more than ten minutes.
const late_rider_price = 55
const transfer_price = 10

pub data Rider {
  name: Name,
  needs: Needs,
  ready: Time,
  has_boarded: Bool = false,
  was_on: RunId? = none,  // The run that the drivers have seen them on.
}

// A run that has no riders takes up none of the van's time.
pub data Run { number: Int, shown: Time? = none, riders: List<Rider> = [] }

pub data Route {
  van: Name,
  room: Room,
  round_trip: Minutes,
  wait_limit: Minutes,
  van_back: Time,  // No run can leave before this.
  time_off: TimeOff = TimeOff(),
  last_number: Int = 0,
  runs: List<Run> = [],
  // Whoever already had a run has to keep it, and can't be put any further past the limit.
  is_pinned: Bool = false,
}

// Where a rider could go: on the run at a position, or on a new run that's put there.
pub type Spot = join(Size) | open(Size)

// Which spots to price. Most of a long route is too late for any one rider, so it's much quicker to
// try just the spots that the van could reach in time, and the one at the end.
pub type Search = every_spot | in_time

// Offers are compared by these fields in order, and the least is the best.
pub data Cost {
  hurts_pinned: Bool,  // A new run at the end never does, so such an offer never wins.
  price: Int,
  changes_run: Bool,
  opens_run: Bool,
  runs_held: Int,          // How many runs would leave later than their driver has seen.
  wait: Int,               // The minutes of waiting that it adds, for everyone.
  wheelchair_spaces: Int,  // An accessible van is kept free if another will do.
}

pub Cost is Ordered

pub data Offer { cost: Cost, spot: Spot }

fn Run.last_ready(self) -> Time {
  claim result == last_out(@riders)

  @riders.max_by(rider => rider.ready)?.ready else 0
}

fn Run.has_anyone_aboard(self) -> Bool { @riders.any(rider => rider.has_boarded) }

fn Run.has_space_for(self, needs: Needs, room: Room) -> Bool {
  claim result == @would_fit(needs, room)

  alike = @riders.count(rider => rider.needs.uses_wheelchair == needs.uses_wheelchair)
  places = if needs.uses_wheelchair { room.wheelchairs } else { room.seats }
  alike < places and @riders.sum(rider => rider.needs.bags) + needs.bags <= room.bags
}

// ## What every change to a route keeps true

pub spec fn Run.fits(self, room: Room) -> Bool {
  @riders.count(rider => not rider.needs.uses_wheelchair) <= room.seats
    and @riders.count(rider => rider.needs.uses_wheelchair) <= room.wheelchairs
    and @riders.sum(rider => rider.needs.bags) <= room.bags
}

// Whoever has boarded is on the run that their driver has seen them on.
pub spec fn Run.keeps_boarded(self, van: Name) -> Bool {
  every rider in @riders {
    if rider.has_boarded { rider.was_on == RunId { van, number: @number } }
  }
}

pub spec fn Route.is_valid(self) -> Bool {
  @runs.all_distinct(run => run.number) and every run in @runs {
    run.number <= @last_number and run.fits(@room) and run.keeps_boarded(@van)
  }
}

// Any other number may belong to a run that has left.
pub spec fn Route.may_use(self, number: Int) -> Bool {
  number > @last_number or any run in @runs { run.number == number }
}

pub spec fn Route.follows(self, was: Route) -> Bool {
  @van == was.van
    and @room == was.room
    and @round_trip == was.round_trip
    and identical(@time_off, was.time_off)
    and @last_number >= was.last_number
    and (every run in @runs { was.may_use(run.number) })
    and (@is_valid() or not was.is_valid())
}

// Whoever had a run is still on it.
pub spec fn Route.has_moved_nobody(self) -> Bool {
  every run in @runs {
    every rider in run.riders {
      rider.was_on is none or rider.was_on == RunId { van: @van, number: run.number }
    }
  }
}

// How many times the route has this rider.
pub spec fn Route.count_of(self, rider: Rider) -> Int {
  @runs.sum(run => run.riders.count_of(rider))
}

pub spec fn Route.can_take(self, rider: Rider, spot: Spot) -> Bool {
  match spot {
    :join(at) => @runs.get(at) is some(run) and run.would_fit(rider.needs, @room)
    :open(_) => @room.has_space_for(rider.needs)
  }
}

spec fn Run.would_fit(self, needs: Needs, room: Room) -> Bool {
  @riders.sum(rider => rider.needs.bags) + needs.bags <= room.bags
    and if needs.uses_wheelchair {
      @riders.count(rider => rider.needs.uses_wheelchair) < room.wheelchairs
    } else {
      @riders.count(rider => not rider.needs.uses_wheelchair) < room.seats
    }
}

// ## Times

pub spec fn Route.has_no_empty_run(self) -> Bool {
  every run in @runs { not run.riders.is_empty() }
}

pub spec fn last_out(riders: [Rider]) -> Int {
  claim result >= 0
  claim every rider in riders { rider.ready <= result }
  claim result == 0 or any rider in riders { rider.ready == result }

  last = riders.last() else return 0
  max(last_out(riders[..riders.size - 1]), last.ready)
}

// This and `lateness_of` are for a route that has no empty run.
pub spec fn Route.soonest_at(self, at: Int) -> Int {
  decreases at

  run = @runs.get(at) else return 0
  free_at = if at == 0 { @van_back } else { @soonest_at(at - 1) + @round_trip }
  first_clear_of(@time_off.periods, max(free_at, last_out(run.riders)), @clear_for(run))
}

pub spec fn Route.lateness_of(self, rider: Rider, at: Int) -> Int {
  max(@soonest_at(at) - rider.ready - @wait_limit, 0)
}

pub spec fn Route.is_clear_at(self, times: [Time]) -> Bool {
  times.size == @runs.size and every at, run in @runs {
    @time_off.is_clear(times[at], @round_trip)
      or (@time_off.is_clear(times[at], 1) and any rider in run.riders { rider.has_boarded })
  }
}

// The van could make its runs at these times, and nobody would be further past the waiting limit
// than if each left as soon as it could.
spec fn Route.is_served_at(self, times: [Time]) -> Bool {
  @is_clear_at(times) and every at, run in @runs {
    times[at] >= (if at == 0 { @van_back } else { times[at - 1] + @round_trip })
      and every rider in run.riders {
        rider.ready <= times[at] <= rider.ready + @wait_limit + @lateness_of(rider, at)
      }
  }
}

// How much of a run's trip has to keep clear of time off. Passengers come before a break, so once
// someone has boarded it's only the minute in which it leaves.
fn Route.clear_for(self, run: Run) -> Minutes {
  if run.has_anyone_aboard() { 1 } else { @round_trip }
}

// Returns the first time from this one on at which the van's time off lets a run leave.
fn Route.first_clear(self, run: Run, time: Time) -> Time {
  claim result == first_clear_of(@time_off.periods, time, @clear_for(run))

  if @time_off.periods.is_empty() { return time }  // This saves looking through its riders.
  @time_off.first_clear(time, @clear_for(run))
}

// Returns the soonest that each run could leave. Nobody is later at the times that `departures`
// settles on, so the planner judges a route by these.
pub fn Route.soonest(self) -> List<Time> {
  claim @is_clear_at(result)
  claim if @has_no_empty_run() {
    every at, time in result { time == @soonest_at(at) }
  }

  var times = List<Time>(), free_at = @van_back
  for done, run in @runs {
    invariant if @has_no_empty_run() {
      free_at == (if done == 0 { @van_back } else { @soonest_at(done - 1) + @round_trip })
        and every at, time in times { time == @soonest_at(at) }
    }

    leaves = @first_clear(run, max(free_at, run.last_ready()))
    times.push(leaves)
    if not run.riders.is_empty() { free_at = leaves + @round_trip }
  }

  times
}

// Returns when each run will leave. Every run must have a rider.
pub fn Route.departures(self) -> List<Time> {
  claim @is_clear_at(result)
  claim if @has_no_empty_run() { @is_served_at(result) }

  // A run goes sooner than its driver has seen only if any later time would make someone later.
  claim every other: List<Time> {
    if @has_no_empty_run() and @is_served_at(other) {
      every at, run in @runs {
        if run.shown is some(shown) { result[at] >= min(shown, other[at]) }
      }
    }
  }

  soonest = @soonest()
  windows = List.filled_by(@runs.size, at => {
    run = @runs[at]
    first = run.riders.min_by(rider => rider.ready) else panic("the run has a rider")
    earliest = run.last_ready()

    // A deadline that can't be met would hurry the runs before this one in vain.
    Window {
      earliest,
      deadline: max(first.ready + @wait_limit, soonest[at]),
      shown: run.shown else earliest,
      clear_for: @clear_for(run),
    }
  })

  timetable.departures(windows, @van_back, @round_trip, @time_off)
}

// Returns the riders on the runs that this one could share, or that clash with a run for them.
pub fn Route.riders_in_the_way(self, rider: Rider) -> List<Rider> {
  could_leave = @time_off.first_clear(rider.ready, @round_trip)
  var riders = List<Rider>()
  for at, leaves in @soonest() {
    if rider.ready - @round_trip < leaves <= could_leave + max(@round_trip, @wait_limit) {
      riders.extend(@runs[at].riders)
    }
  }

  riders
}

// ## Prices

fn Route.minutes_late(self, rider: Rider, leaves: Time) -> Int {
  max(leaves - rider.ready - @wait_limit, 0)
}

fn Route.lateness_price(self, riders: [Rider], leaves: Time) -> Int {
  riders.sum(rider => {
    minutes = @minutes_late(rider, leaves)
    if minutes > 0 { late_rider_price + minutes } else { 0 }
  })
}

// Whether a rider's place on this van would be a transfer from another.
pub fn Route.is_transfer(self, rider: Rider) -> Bool {
  rider.was_on is some(run) and run.van != @van
}

fn Route.move_price(self, rider: Rider) -> Int {
  if @is_transfer(rider) { transfer_price } else { 0 }
}

fn Route.is_new_to(self, rider: Rider, run: Run) -> Bool {
  rider.was_on is not some(was_on) or was_on.van != @van or was_on.number != run.number
}

// Returns how far past the waiting limit each rider is, run by run.
pub fn Route.lateness(self) -> List<List<Int>> {
  claim result.size == @runs.size
  claim every at, run in @runs { result[at].size == run.riders.size }
  claim if @has_no_empty_run() {
    every at, run in @runs {
      every seat, rider in run.riders { result[at][seat] == @lateness_of(rider, at) }
    }
  }

  soonest = @soonest()
  List.filled_by(@runs.size, at => @runs[at].riders.map(rider => @minutes_late(rider, soonest[at])))
}

pub spec fn Route.has_none_late_with_time_off(self, names: Set<Name>) -> Bool {
  @has_no_empty_run() and every at, run in @runs {
    every rider in run.riders {
      @time_off.periods.is_empty() or not names.has(rider.name) or @lateness_of(rider, at) == 0
    }
  }
}

// Returns those of these riders who are late, if the van has any time off.
pub fn Route.late_with_time_off(self, names: Set<Name>) -> List<Name> {
  claim if @has_none_late_with_time_off(names) { result.is_empty() }

  var late = List<Name>()
  if @time_off.periods.is_empty() { return late }
  for at, lateness in @lateness() {
    for seat, rider in @runs[at].riders {
      if lateness[seat] > 0 and names.has(rider.name) { late.push(rider.name) }
    }
  }

  late
}

// The price of all the lateness and transfers on this route.
pub fn Route.price(self) -> Int {
  var price = 0
  for at, leaves in @soonest() {
    riders = @runs[at].riders
    price += @lateness_price(riders, leaves) + riders.sum(rider => @move_price(rider))
  }

  price
}

// How many riders aren't on the run that the drivers have seen them on.
pub fn Route.newcomers(self) -> Int {
  @runs.sum(run => run.riders.count(rider => @is_new_to(rider, run)))
}

// ## Adding and lifting riders

// Returns the best spot for a rider, or none if the van can't carry them at all.
pub fn Route.best_offer(self, rider: Rider, search: Search = :every_spot) -> Offer? {
  claim (result is not none) == @room.has_space_for(rider.needs)
  claim if result is some(offer) { @can_take(rider, offer.spot) }

  if not @room.has_space_for(rider.needs) { return none }

  soonest = @soonest()
  var offers = List<Offer>(), free_at = @van_back
  for at, run in @runs {
    invariant every offer in offers { @can_take(rider, offer.spot) }

    is_tried = search is :every_spot or @minutes_late(rider, free_at) == 0

    // The van can't make another run while someone is sitting in it.
    if is_tried and not run.has_anyone_aboard() {
      offers.push(@offer(rider, :open(at), max(free_at, rider.ready), soonest))
    }

    if is_tried and run.has_space_for(rider.needs, @room) {
      offers.push(@offer(rider, :join(at), max(soonest[at], rider.ready), soonest))
    }

    if not run.riders.is_empty() { free_at = soonest[at] + @round_trip }
  }

  offers.push(@offer(rider, :open(@runs.size), max(free_at, rider.ready), soonest))
  offers.reverse()  // On a tie, the last spot wins, so that nobody jumps the queue.
  offers.min_by(offer => offer.cost)
}

// Roughly how much work `best_offer` is, since each spot may hold up every rider.
pub fn Route.steps_per_offer(self) -> Int { (@runs.size + 1) * @runs.sum(run => run.riders.size) }

// `earliest` is when the run could leave with the rider, but for time off.
fn Route.offer(self, rider: Rider, spot: Spot, earliest: Time, soonest: [Time]) -> Offer {
  claim result.spot == spot

  leaves = match spot {
    :open(_) => @time_off.first_clear(earliest, @round_trip)
    :join(at) => @first_clear(@runs[at], earliest)
  }

  var cost = Cost {
    hurts_pinned: false,
    price: @lateness_price([rider], leaves) + @move_price(rider),
    changes_run: spot is not :join(at) or @is_new_to(rider, @runs[at]),
    opens_run: spot is :open(_),
    runs_held: 0,
    wait: leaves - rider.ready,
    wheelchair_spaces: @room.wheelchairs,
  }

  match spot {
    :open(at) => @add_knock_on(edit cost, at, leaves + @round_trip, soonest)
    :join(at) => {
      @add_hold(edit cost, @runs[at], soonest[at], leaves)
      @add_knock_on(edit cost, at + 1, leaves + @round_trip, soonest)
    }
  }

  Offer { cost, spot }
}

// Adds what it costs the runs from `first` on, if the van isn't free for them until `van_back`.
fn Route.add_knock_on(self, edit cost: Cost, first: Size, van_back: Time, soonest: [Time]) {
  var free_at = van_back
  for at in first..@runs.size {
    if @runs[at].riders.is_empty() { continue }
    if free_at <= soonest[at] { return }
    leaves = @first_clear(@runs[at], free_at)
    @add_hold(edit cost, @runs[at], soonest[at], leaves)
    free_at = leaves + @round_trip
  }
}

// Adds what it costs to hold a run that could have left at `from`.
fn Route.add_hold(self, edit cost: Cost, run: Run, from: Time, until: Time) {
  cost.price += @lateness_price(run.riders, until) - @lateness_price(run.riders, from)
  cost.wait += (until - from) * run.riders.size
  if run.shown is some(shown) and until > max(shown, from) { cost.runs_held += 1 }
  if @is_pinned
      and until > from
      and run.riders.any(rider => rider.was_on is not none and @minutes_late(rider, until) > 0) {
    cost.hurts_pinned = true
  }
}

pub fn Route.add(edit self, rider: Rider, spot: Spot) {
  claim if (old self).can_take(rider, spot) and not rider.has_boarded { @follows(old self) }
  claim every other: Rider {
    @count_of(other) == (old self).count_of(other) + Int(other == rider)
  }

  claim if (old self).has_moved_nobody() and rider.was_on is none { @has_moved_nobody() }

  match spot {
    :join(at) => @runs[at].riders.push(rider)
    :open(at) => {
      @last_number += 1
      @runs.insert(at, Run { number: @last_number, riders: [rider] })
    }
  }
}

// Takes these riders off their runs, unless they've boarded or are pinned. A run that's left empty
// stays, so that they can go back to it.
pub fn Route.lift(edit self, names: Set<Name>) -> List<Rider> {
  claim @follows(old self)
  claim every rider: Rider {
    @count_of(rider) + result.count_of(rider) == (old self).count_of(rider)
  }

  claim every rider in result {
    not rider.has_boarded and (rider.was_on is none or not @is_pinned)
  }

  claim if (old self).has_moved_nobody() { @has_moved_nobody() }

  var lifted = List<Rider>()
  for at in 0..@runs.size {
    // Each rider is either still on a run or has been lifted, so nobody is lost.
    invariant every rider: Rider {
      @count_of(rider) + lifted.count_of(rider) == (old self).count_of(rider)
    }

    lifted.append(@runs[at].lift(names, @is_pinned))
  }

  lifted
}

fn Run.lift(edit self, names: Set<Name>, is_pinned: Bool) -> List<Rider> {
  claim @number == old @number
  claim every room: Room {
    if (old self).fits(room) { @fits(room) }
  }

  claim every rider in @riders { (old @riders).has(rider) }
  claim every rider: Rider {
    @riders.count_of(rider) + result.count_of(rider) == (old @riders).count_of(rider)
  }

  claim every rider in result {
    not rider.has_boarded and (rider.was_on is none or not is_pinned)
  }

  lifted = @riders.filter(rider => rider.is_lifted(names, is_pinned))
  @riders.retain(rider => not rider.is_lifted(names, is_pinned))
  lifted
}

fn Rider.is_lifted(self, names: Set<Name>, is_pinned: Bool) -> Bool {
  names.has(@name) and not @has_boarded and not (is_pinned and @was_on is not none)
}

pub fn Route.drop_empty_runs(edit self) {
  claim @follows(old self)
  claim every rider: Rider { @count_of(rider) == (old self).count_of(rider) }
  claim @has_no_empty_run()
  claim if (old self).has_moved_nobody() { @has_moved_nobody() }
  claim if (old self).has_no_empty_run() { identical(self, old self) }

  @runs.retain(run => not run.riders.is_empty())
}
