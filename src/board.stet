// The day's board, and all that can be done to it. A method that fails may have made part of its
// change, so its caller has to discard the board.
part drafting, repairing
part delays, refusals, soundness, time_off_proofs

import server/store
import ./planner { Draft, Standings }
import ./rejection { Rejection }
import ./roster { Delegate, Roster }
import ./route { Rider, Route, Run }
import ./seating
import ./terms { Count, Minutes, Name, Needs, Room, RunId, Time }
import ./time_off { Period, TimeOff }
import ./transfers { Transfers }

const max_flights = 1_000

// A boarding makes the date final, and by this time the date is surely a mistake.
const boarding_ends = 72 * 60

pub data Day { midnight: Moment, wait_limit: Minutes }

// Before the day begins, it's 00:00 as far as the plan is concerned.
fn Day.time_at(self, now: Moment) -> Time { max((now - @midnight).seconds() / 60, 0) }

pub data Departure { number: Int, leaves: Time }

// When a van drives.
pub data Schedule {
  round_trip: Minutes,
  back_at: Time = 0,  // When it's due back at the airport.
  last_number: Int = 0,
  departed: List<Departure> = [],
  coming: List<Departure> = [],  // In the order that they leave. Each has a passenger.
  time_off: TimeOff = TimeOff(),
}

fn Schedule.departed_numbers(self) -> List<Int> {
  claim every number: Int {
    result.has(number) == any it in @departed { it.number == number }
  }

  @departed.map(run => run.number)
}

pub type Board {
  pub readonly day: Day? = none,
  is_planned: Bool = false,
  pub readonly flights: Map<Name, Time> = Map(),  // When each one's passengers are due at the curb.
  pub readonly roster: Roster = Roster(),
  pub readonly schedules: Map<Name, Schedule> = Map(),
  pub readonly transfers: Transfers = Transfers(),
}
  // The roster's rules hold through every command, whatever the planner proposes.
  claim every method {
    if (old self).is_within_capacity() { @is_within_capacity() }
  }
  claim every method { @roster.keeps_boarded(old @roster) }

  // Only BOARD has anyone board.
  claim every method except [report_boarding] { @roster.boards_nobody_since(old @roster) }

  // A change of van always waits for both drivers. The two helpers do only part of a command.
  claim every method except [adopt, repair] {
    if succeeds { @marks_transfers_since(old @roster) }
  }

  // Nothing but an acknowledgment ends the wait for a driver.
  claim every method except [acknowledge, acknowledge_up_to] {
    every name: Name, van: Name {
      if (old @transfers).awaits(name, van) { @transfers.awaits(name, van) }
    }
  }

  // Only OFF and ON change a van's periods.
  claim every method except [put_time_off, remove_time_off] {
    every van: Name, period: Period {
      @has_period(van, period) == (old self).has_period(van, period)
    }
  }

  // A new board is sound, and every command leaves it so. soundness.stet says what that means.
  claim every pub method {
    if succeeds and (old self).is_sound() { @is_sound() }
  }

  // Whichever command times a run, it keeps clear of its van's time off.
  claim every pub method {
    if succeeds and (old self).is_sound() and (old self).respects_time_off() {
      @respects_time_off()
    }
  }

  // A delegate who has a run is never left without one.
  claim every pub method {
    if succeeds and (old self).is_sound() { @keeps_runs(old @roster) }
  }

  // No report is lost because the planner overfilled a run, or left someone without one.
  claim every pub method {
    if (old self).is_sound() { seating.reject_plan never called }
  }

// A run that has left stays as it was, even if its van is now a smaller one.
spec fn Board.is_within_capacity(self) -> Bool {
  every run: RunId { @has_departed(run) or @roster.is_within_capacity(run) }
}

spec fn Board.has_departed(self, run: RunId) -> Bool {
  @schedules.get(run.van) is some(schedule)
    and any it in schedule.departed { it.number == run.number }
}

spec fn Board.marks_transfers_since(self, seen: Roster) -> Bool {
  every name, delegate in @roster.delegates {
    if seen.delegates.get(name)?.run is some(from)
        and delegate.run is some(to)
        and from.van != to.van {
      @transfers.awaits(name, from.van) and @transfers.awaits(name, to.van)
    }
  }
}

pub Board is store.Row

pub fn Board.new() -> Board {
  claim result.is_within_capacity()
  claim result.is_sound() and result.respects_time_off()

  Board {}
}

// ## Setting up

// Sets the day, or corrects it. Repeating it changes nothing.
pub fn Board.set_day(edit self, day: Day, now: Moment) {
  spec is_refused = (old @day)?.midnight != day.midnight
    and any _, it in (old @roster).delegates { it.has_boarded }
  claim if is_refused { fails :boarded and identical(self, old self) }
  claim if not is_refused and (old self).is_sound() { succeeds and @day == day }
  claim if old @day == day { identical(self, old self) }

  if @day == day { return }
  moves_start = @day?.midnight != day.midnight
  if moves_start and @roster.delegates.any((_, it) => it.has_boarded) { fail Rejection.boarded }

  @day = day
  prove if (old self).is_sound() { @can_repair(@roster) }
  @repair(@roster, now, helps: :everyone_late, moves: :anyone_waiting)

  // The times that the runs had came from the wrong clock.
  if moves_start { @retime_runs(@schedules.keys(), now) }
}

// Adds a van, or corrects it for its runs that haven't left. Repeating it changes nothing.
pub fn Board.put_van(edit self, van: Name, room: Room, round_trip: Minutes, now: Moment) {
  claim if succeeds {
    was = (old @schedules).get(van) else Schedule { round_trip }
    @roster.vans.get(van) == room
      and @schedules.get(van) is some(it)
      and it.round_trip == round_trip
      and it.back_at == was.back_at
      and it.departed == was.departed
  }

  claim if (old @roster).vans.get(van) == room
      and (old @schedules).get(van)?.round_trip == round_trip {
    identical(self, old self)
  }

  // A correction that fits changes nobody's van, or even their run, and starts no transfer.
  spec it_fits = (old self).is_sound() and (old self).correction_fits(van, room, round_trip, now)
  claim if it_fits {
    succeeds and @has_moved_nobody(old @roster) and identical(@transfers, old @transfers)
  }

  if @roster.vans.get(van) == room and @schedules[van].round_trip == round_trip { return }

  seen = @roster
  before = @standings(now)
  if edit @schedules.get(van) is some(schedule) { schedule.round_trip = round_trip }
  proof entered_round_trip(self, old self, van, round_trip, before, now)
  trip_fits = not @has_hurt_anyone(before, now)

  left = @schedules.get_or_insert(van, Schedule { round_trip }).departed_numbers()
  proof kept_schedules(self, old self)
  @roster.put_van(van, room, left)
  proof corrected(self, old self)
  displaced = @roster.delegates.filter((name, it) => it.run != seen.delegates[name].run).keys()
  prove if it_fits { trip_fits and displaced.is_empty() and @has_same_runs(seen) }

  if trip_fits and displaced.is_empty() {
    // The van may now carry someone who had no run, but nobody else is moved for their sake.
    @repair(seen, now, helps: :hurt(before), moves: :only_the_unplaced)
  } else {
    @repair(seen, now, helps: :hurt_and_displaced(before, displaced), moves: :anyone_waiting)
  }
}

pub fn Board.add_flight(edit self, flight: Name, due: Time) {
  if @flights.has(flight) { fail Rejection.exists }
  if @flights.size >= max_flights { fail Rejection.full }
  @flights[flight] = due
}

pub fn Board.add_delegate(edit self, name: Name, flight: Name, needs: Needs, now: Moment) {
  due = @flights.get(flight) else fail Rejection.missing

  // A transfer outlasts its delegate's cancellation, so those mustn't pile up or pass to another.
  if @transfers.pending.size > roster.max_delegates { fail Rejection.full }
  if @transfers.pending.has(name) and not @roster.delegates.has(name) { fail Rejection.pending }

  seen = @roster
  before = @standings(now)
  @roster.add_delegate(name, flight, needs, due)
  @repair(seen, now, helps: :hurt(before), moves: :anyone_waiting)
}

// If they had a run, their place may suit anyone who is late.
pub fn Board.cancel(edit self, name: Name, now: Moment) {
  seen = @roster
  had_run = seen.delegates.get(name)?.run is not none
  @roster.remove_delegate(name)
  @repair(seen, now, helps: if had_run { :everyone_late } else { :nobody }, moves: :anyone_waiting)
}

// Nobody gets a run until this is called, since a plan that's made for everyone at once is better
// than one that's made in the order they were entered. Calling it again tries to help everyone
// who is late.
pub fn Board.plan(edit self, now: Moment) {
  if @day is none { fail Rejection.no_day }
  @is_planned = true
  @repair(@roster, now, helps: :everyone_late, moves: :anyone_waiting)
}

// ## Reports

// A flight's passengers are now due at the curb at another time, which may be an earlier one.
pub fn Board.delay(edit self, flight: Name, due: Time, now: Moment) {
  spec delay = Delay.flight(flight, due)
  claim if (old self).is_sound() { succeeds == (old @flights).has(flight) }
  claim if succeeds {
    @flights.get(flight) == due and @has_entered(delay, old self)
  }

  // A delay that fits changes nobody's van, or even their run, and starts no transfer.
  claim if (old self).is_sound() and (old self).fits(delay, now) {
    @has_same_runs(old @roster) and identical(@transfers, old @transfers)
  }

  if not @flights.has(flight) { fail Rejection.missing }
  seen = @roster
  before = @standings(now)
  @flights[flight] = due
  names = @roster.delegates.filter((_, it) => it.flight == flight and not it.has_boarded).keys()
  prove every name: Name { names.has(name) == (old self).is_about(delay, name) }
  for done, name in names {
    invariant every other: Name {
      @roster.delegates.get(other) == match (old @roster).delegates.get(other) {
        some(was) if names[..done].has(other) =>
          some(Delegate { ..was, ready: out_at(other, was, delay) })
        else => (old @roster).delegates.get(other)
      }
    }

    invariant if (old self).is_sound() { @can_repair(seen) }

    @roster.set_ready(name, due, @roster.delegates[name].held_until)
  }

  report = @report_about(Set.of(names), now)
  proof entered_report(self, old self, delay, before, report, now)
  @repair(seen, now, helps: :hurt_and_reported(before, report), moves: :anyone_waiting)
}

// A delegate is now on another flight, which is a delay for them alone. Naming the one that they're
// on changes nothing.
pub fn Board.rebook(edit self, name: Name, flight: Name, now: Moment) {
  claim if (old self).is_sound() {
    match (old @roster).delegates.get(name) {
      some(was) if (old @flights).has(flight) => if was.has_boarded {
        fails :boarded
      } else {
        succeeds
      }
      else => fails :missing
    }
  }

  spec stays = (old @roster).delegates.get(name)?.flight == flight
  claim if stays { identical(self, old self) }
  claim if succeeds and not stays and (old @flights).get(flight) is some(due) {
    @has_entered(:rebooking(name, due), old self)
      and @roster.delegates.get(name) is some(it)
      and it.flight == flight
      and it.held_until == 0
  }

  // A rebooking that fits changes nobody's van, or even their run, and starts no transfer.
  claim if (old self).is_sound()
      and (old @flights).get(flight) is some(due)
      and (old self).fits(:rebooking(name, due), now) {
    @has_same_runs(old @roster) and identical(@transfers, old @transfers)
  }

  due = @flights.get(flight) else fail Rejection.missing
  delegate = @roster.delegates.get(name) else fail Rejection.missing
  if delegate.has_boarded { fail Rejection.boarded }
  if delegate.flight == flight { return }

  seen = @roster
  before = @standings(now)
  @roster.set_flight(name, flight, due)
  report = @report_about(Set.of([name]), now)
  proof entered_report(self, old self, :rebooking(name, due), before, report, now)
  @repair(seen, now, helps: :hurt_and_reported(before, report), moves: :anyone_waiting)
}

// A delegate now has this many bags, and won't be out before `held_until`.
pub fn Board.report_bags(edit self, name: Name, bags: Count, held_until: Time, now: Moment) {
  claim if (old self).is_sound() and (old @roster).delegates.get(name) is some(was) {
    succeeds
      == (not was.has_boarded
        and (was.run is none or (old self).could_carry(Needs { ..was.needs, bags })))
  }

  claim if succeeds {
    @roster.delegates.get(name) is some(it) and it.needs.bags == bags and it.ready >= held_until
  }

  delegate = @roster.delegates.get(name) else fail Rejection.missing
  seen = @roster
  before = @standings(now)
  @roster.set_ready(name, @flights[delegate.flight], held_until)
  report = @report_about(Set.of([name]), now)  // Their bags may yet take them off their run.
  prove if (old self).is_sound() { @can_repair(seen) }
  @roster.set_bags(name, bags)
  prove if (old self).is_sound() { @can_repair(seen) }
  @repair(seen, now, helps: :hurt_and_reported(before, report), moves: :anyone_waiting)
}

// A repeated report changes nothing, so it's safe to send one again.
pub fn Board.report_boarding(edit self, name: Name, run: RunId, now: Moment) {
  claim if (old self).is_sound() and (old @roster).delegates.get(name) is some(was) {
    refusal = boarding_refusal(was, run, (old @schedules).get(run.van), old @day, now)
    if fails reason { refusal == reason } else { refusal is none }
  }

  claim if succeeds {
    @roster.delegates.get(name) is some(it) and it.has_boarded and it.run == run
  }

  delegate = @roster.delegates.get(name) else fail Rejection.missing
  if delegate.has_boarded and delegate.run == run { return }

  time = @time_today(now)
  @roster.board(name, run, time)
  if not @is_next(run) { fail Rejection.not_next }
  edit schedule = @schedules[run.van]
  if schedule.time_off.includes(time) { fail Rejection.off }
  if time >= boarding_ends { fail Rejection.over }
  schedule.back_at = min(schedule.back_at, time)  // It may have come back early.
  shown = schedule.coming
  prove if (old self).is_sound() { @can_repair(@roster) }
  @repair(@roster, now, helps: :nobody, moves: :only_the_unplaced)  // It may change the times.

  // The repair stays near the times that were shown, which is no use if one of them was only
  // waiting for time off to end.
  if @schedules[run.van].has_run_brought_before_period(shown) { @retime_runs([run.van], now) }
}

// `shown` is the same runs, at the times that they had.
fn Schedule.has_run_brought_before_period(self, shown: [Departure]) -> Bool {
  for at, run in @coming {
    if @time_off.has_period_between(run.leaves, shown[at].leaves) { return true }
  }

  false
}

// Whoever hasn't boarded is left behind, and gets another run. A repeated report changes nothing.
pub fn Board.report_departure(edit self, run: RunId, now: Moment) {
  spec is_anyone_aboard = any _, it in (old @roster).delegates { it.run == run and it.has_boarded }
  claim if (old self).is_sound() {
    refusal = departure_refusal(is_anyone_aboard, run, (old @schedules).get(run.van), old @day, now)
    if fails reason { refusal == reason } else { refusal is none }
  }

  departed = @schedules.get(run.van)?.departed else fail Rejection.missing
  if departed.any(departure => departure.number == run.number) { return }
  if not @is_next(run) { fail Rejection.not_next }

  time = @time_today(now)
  riders = @roster.delegates.filter((_, delegate) => delegate.run == run)
  if not riders.any((_, rider) => rider.has_boarded) { fail Rejection.empty }

  seen = @roster
  before = @standings(now)
  prove every name: Name {
    riders.get(name) == if @roster.run_of(name) == run { @roster.delegates.get(name) } else { none }
  }

  for name, rider in riders {
    invariant every other: Name {
      if _rest.get(other) is some(it) { @roster.delegates.get(other) == it }
    }

    invariant if (old self).is_sound() { @can_repair(seen) }
    invariant every other, delegate in @roster.delegates {
      if delegate.run == run and not delegate.has_boarded { _rest.get(other) == delegate }
    }

    if not rider.has_boarded { @roster.unseat(name) }
  }

  edit schedule = @schedules[run.van]
  schedule.coming.remove(0)
  schedule.departed.push(Departure { number: run.number, leaves: time })
  schedule.back_at = time + schedule.round_trip
  prove every other: RunId {
    if (old self).has_departed(other) { @has_departed(other) }
  }

  prove if (old self).is_within_capacity() { @is_within_capacity() }
  prove if (old self).is_sound() { @schedules[run.van].is_numbered() }
  prove every other: RunId {
    if other != run and (old self).is_coming(other) { @is_coming(other) }
  }

  prove if (old self).is_sound() { @can_repair(seen) }

  // By the time that a van is reported to have left late, the clock has already made its passengers
  // late. So the report hurts none of them, and they'd otherwise never be helped.
  @repair(seen, now, helps: :hurt_and_late_on(before, run.van), moves: :anyone_waiting)
}

// A van is now due back at the airport at another time.
pub fn Board.report_return(edit self, van: Name, back_at: Time, now: Moment) {
  claim if (old self).is_sound() {
    if (old @schedules).has(van) { succeeds } else { fails :missing }
  }

  if not @schedules.has(van) { fail Rejection.missing }
  seen = @roster
  before = @standings(now)
  @schedules[van].back_at = back_at

  // As with a departure, the clock may have made its passengers late before this was reported.
  @repair(seen, now, helps: :hurt_and_late_on(before, van), moves: :anyone_waiting)
}

fn Board.time_today(self, now: Moment) -> Time {
  day = @day else fail Rejection.no_day
  if now < day.midnight { fail Rejection.early }
  day.time_at(now)
}

fn Board.is_next(self, run: RunId) -> Bool {
  @schedules.get(run.van) is some(schedule) and schedule.coming.first()?.number == run.number
}

pub fn Board.acknowledge(edit self, name: Name, number: Int, van: Name) {
  @transfers.acknowledge(name, number, van)
}

pub fn Board.acknowledge_up_to(edit self, number: Int, van: Name) {
  @transfers.acknowledge_up_to(number, van)
}

// ## Time off

// Gives a van a period off the road, in place of any that has the same `from`. A new or longer one
// is a delay, and repeating one changes nothing.
pub fn Board.put_time_off(edit self, van: Name, period: Period, now: Moment) {
  claim if (old self).is_sound() {
    refusal = off_refusal((old @schedules).get(van), period)
    if fails reason { refusal == reason } else { refusal is none }
  }

  claim if succeeds { @has_period(van, period) }
  claim if (old self).has_period(van, period) { identical(self, old self) }

  // Time off that fits changes nobody's van, or even their run, and starts no transfer.
  spec delay = Delay.time_off(van, period)
  spec is_shorter = any was: Period {
    (old self).has_period(van, was) and was.from == period.from and was.until > period.until
  }

  claim if (old self).is_sound() and not is_shorter and (old self).fits(delay, now) {
    @has_same_runs(old @roster) and identical(@transfers, old @transfers)
  }

  if not @schedules.has(van) { fail Rejection.missing }
  replaced = @schedules[van].time_off.starting_at(period.from)
  if replaced == period { return }

  if replaced is some(was) and was.until > period.until {
    @schedules[van].time_off.put(period)
    prove if (old self).is_sound() { @can_repair(@roster) }
    @use_freed_time(van, now)
  } else {
    seen = @roster
    before = @standings(now)
    @schedules[van].time_off.put(period)
    prove @has_entered_schedules(delay, old self)
    prove if (old self).is_sound() { @can_repair(seen) }
    prove if (old self).is_sound() and (old self).fits(delay, now) {
      @needs_no_repair(seen, :hurt(before), now)
    } by {
      entered(self, old self, delay, now)
    }

    @repair(seen, now, helps: :hurt(before), moves: :anyone_waiting)
  }
}

pub fn Board.remove_time_off(edit self, van: Name, from: Time, now: Moment) {
  claim if (old self).is_sound() {
    refusal = on_refusal((old @schedules).get(van), from)
    if fails reason { refusal == reason } else { refusal is none }
  }

  claim every it: Period {
    if succeeds and it.from == from { not @has_period(van, it) }
  }

  if not @schedules.has(van) { fail Rejection.missing }
  @schedules[van].time_off.remove(from)
  prove if (old self).is_sound() { @can_repair(@roster) }
  @use_freed_time(van, now)
}

// A van that has less time off may now help anyone who is late, and its runs needn't wait for it.
fn Board.use_freed_time(edit self, van: Name, now: Moment) {
  claim if (old self).can_repair(old @roster) {
    succeeds and @is_sound() and @keeps_runs(old @roster) and @respects_time_off()
  }

  claim if (old self).can_repair(old @roster) { seating.reject_plan never called }

  @repair(@roster, now, helps: :everyone_late, moves: :anyone_waiting)
  @retime_runs([van], now)
}
