// The day's board, and all that can be done to it. A method that fails may have made part of its
// change, so its caller has to discard the board.
part delays, refusals, soundness, time_off_proofs

import server/store
import ./planner { Draft, Standings }
import ./rejection { Rejection }
import ./roster { Delegate, Roster }
import ./route { Rider, Route, Run }
import ./seating
import ./terms { Count, Minutes, Name, Needs, Room, RunId, Time }
import ./time_off { Period, TimeOff }
import ./transfers { Transfers }

const max_flights = 1_000

// A boarding makes the date final, and by this time the date is surely a mistake.
const boarding_ends = 72 * 60

pub data Day { midnight: Moment, wait_limit: Minutes }

// Before the day begins, it's 00:00 as far as the plan is concerned.
fn Day.time_at(self, now: Moment) -> Time { max((now - @midnight).seconds() / 60, 0) }

pub data Departure { number: Int, leaves: Time }

// When a van drives.
pub data Schedule {
  round_trip: Minutes,
  back_at: Time = 0,  // When it's due back at the airport.
  last_number: Int = 0,
  departed: List<Departure> = [],
  coming: List<Departure> = [],  // In the order that they leave. Each has a passenger.
  time_off: TimeOff = TimeOff(),
}

pub type Board {
  pub readonly day: Day? = none,
  is_planned: Bool = false,
  pub readonly flights: Map<Name, Time> = Map(),  // When each one's passengers are due at the curb.
  pub readonly roster: Roster = Roster(),
  pub readonly schedules: Map<Name, Schedule> = Map(),
  pub readonly transfers: Transfers = Transfers(),
}
  // The roster's rules hold through every command, whatever the planner proposes.
  claim every method {
    if (old self).is_within_capacity() { @is_within_capacity() }
  }
  claim every method { @roster.keeps_boarded(old @roster) }

  // Only BOARD has anyone board.
  claim every method except [report_boarding] { @roster.boards_nobody_since(old @roster) }

  // A change of van always waits for both drivers. The two helpers do only part of a command.
  claim every method except [adopt, repair] {
    if succeeds { @marks_transfers_since(old @roster) }
  }

  // Nothing but an acknowledgment ends the wait for a driver.
  claim every method except [acknowledge, acknowledge_up_to] {
    every name: Name, van: Name {
      if (old @transfers).awaits(name, van) { @transfers.awaits(name, van) }
    }
  }

  // Only OFF and ON change a van's periods.
  claim every method except [put_time_off, remove_time_off] {
    every van: Name, period: Period {
      @has_period(van, period) == (old self).has_period(van, period)
    }
  }

  // A new board is sound, and every command leaves it so. soundness.stet says what that means.
  claim every pub method {
    if succeeds and (old self).is_sound() { @is_sound() }
  }

  // Whichever command times a run, it keeps clear of its van's time off.
  claim every pub method {
    if succeeds and (old self).is_sound() and (old self).respects_time_off() {
      @respects_time_off()
    }
  }

  // A delegate who has a run is never left without one.
  claim every pub method {
    if succeeds and (old self).is_sound() { @keeps_runs(old @roster) }
  }

  // No report is lost because the planner overfilled a run, or left someone without one.
  claim every pub method {
    if (old self).is_sound() { seating.reject_plan never called }
  }

// A run that has left stays as it was, even if its van is now a smaller one.
spec fn Board.is_within_capacity(self) -> Bool {
  every run: RunId { @has_departed(run) or @roster.is_within_capacity(run) }
}

spec fn Board.has_departed(self, run: RunId) -> Bool {
  @schedules.get(run.van) is some(schedule)
    and any it in schedule.departed { it.number == run.number }
}

spec fn Board.marks_transfers_since(self, seen: Roster) -> Bool {
  every name, delegate in @roster.delegates {
    if seen.delegates.get(name)?.run is some(from)
        and delegate.run is some(to)
        and from.van != to.van {
      @transfers.awaits(name, from.van) and @transfers.awaits(name, to.van)
    }
  }
}

pub Board is store.Row

pub fn Board.new() -> Board {
  claim result.is_within_capacity()
  claim result.is_sound() and result.respects_time_off()

  Board {}
}

// ## Setting up

// Sets the day, or corrects it. Repeating it changes nothing.
pub fn Board.set_day(edit self, day: Day, now: Moment) {
  spec is_refused = (old @day)?.midnight != day.midnight
    and any _, it in (old @roster).delegates { it.has_boarded }
  claim if is_refused { fails :boarded and identical(self, old self) }
  claim if not is_refused and (old self).is_sound() { succeeds and @day == day }
  claim if old @day == day { identical(self, old self) }

  if @day == day { return }
  moves_start = @day?.midnight != day.midnight
  if moves_start and @roster.delegates.any((_, it) => it.has_boarded) { fail Rejection.boarded }

  @day = day
  prove if (old self).is_sound() { @can_repair(@roster) }
  @repair(Baseline { roster: @roster }, now)

  // The times that the runs had came from the wrong clock.
  if moves_start { @retime_runs(@schedules.keys(), now) }
}

// Adds a van, or corrects it for its runs that haven't left. Repeating it changes nothing.
pub fn Board.put_van(edit self, van: Name, room: Room, round_trip: Minutes, now: Moment) {
  claim if succeeds {
    was = (old @schedules).get(van) else Schedule { round_trip }
    @roster.vans.get(van) == room
      and @schedules.get(van) is some(it)
      and it.round_trip == round_trip
      and it.back_at == was.back_at
      and it.departed == was.departed
  }

  claim if (old @roster).vans.get(van) == room
      and (old @schedules).get(van)?.round_trip == round_trip {
    identical(self, old self)
  }

  // A correction that fits changes nobody's van, or even their run, and starts no transfer.
  spec it_fits = (old self).is_sound() and (old self).correction_fits(van, room, round_trip, now)
  claim if it_fits {
    succeeds and @has_moved_nobody(old @roster) and identical(@transfers, old @transfers)
  }

  if @roster.vans.get(van) == room and @schedules[van].round_trip == round_trip { return }

  var before = @baseline(now)
  if edit @schedules.get(van) is some(schedule) { schedule.round_trip = round_trip }
  spec delay = Delay.round_trip(van, round_trip)
  prove @has_entered(delay, old self) and @has_entered_schedules(delay, old self)
  prove if it_fits { @is_sound() and @hurts_nobody(before.standings, now) } by {
    entered(self, old self, delay, now)
  }

  trip_fits = not @has_hurt_anyone(before.standings, now)

  departed = @schedules.get_or_insert(van, Schedule { round_trip }).departed
  left = departed.map(run => run.number)
  prove every number: Int {
    left.has(number) == (old self).has_departed(RunId { van, number })
  }

  @roster.put_van(van, room, left)
  prove every run: RunId {
    @is_coming(run) == (old self).is_coming(run)
      and @has_departed(run) == (old self).has_departed(run)
  }

  prove if (old self).is_within_capacity() { @is_within_capacity() }
  displaced = @roster.delegates.filter((name, it) => it.run != before.roster.delegates[name].run)

  // Whoever no longer has room is helped even if they were late already.
  before.standings.retain((name, _) => not displaced.has(name))

  // The van may now carry someone who had no run, and a repair would move others for their sake.
  before.is_pinned = trip_fits and displaced.is_empty()
  prove if it_fits { before.is_pinned and @has_same_runs(before.roster) }
  prove if (old self).is_sound() { @can_repair(before.roster) } by { corrected(self, old self) }

  @repair(before, now)
}

pub fn Board.add_flight(edit self, flight: Name, due: Time) {
  if @flights.has(flight) { fail Rejection.exists }
  if @flights.size >= max_flights { fail Rejection.full }
  @flights[flight] = due
}

pub fn Board.add_delegate(edit self, name: Name, flight: Name, needs: Needs, now: Moment) {
  due = @flights.get(flight) else fail Rejection.missing

  // A transfer outlasts its delegate's cancellation, so those mustn't pile up or pass to another.
  if @transfers.pending.size > roster.max_delegates { fail Rejection.full }
  if @transfers.pending.has(name) and not @roster.delegates.has(name) { fail Rejection.pending }

  before = @baseline(now)
  @roster.add_delegate(name, flight, needs, due)
  @repair(before, now)
}

// If they had a run, their place may suit anyone who is late, so nobody's lateness is excused.
pub fn Board.cancel(edit self, name: Name, now: Moment) {
  had_run = @roster.delegates.get(name)?.run is not none
  before = if had_run { Baseline { roster: @roster } } else { @baseline(now) }
  @roster.remove_delegate(name)
  @repair(before, now)
}

// Nobody gets a run until this is called, since a plan that's made for everyone at once is better
// than one that's made in the order they were entered. Calling it again tries to help everyone
// who is late.
pub fn Board.plan(edit self, now: Moment) {
  if @day is none { fail Rejection.no_day }
  @is_planned = true
  @repair(Baseline { roster: @roster }, now)
}

// ## Reports

// A flight's passengers are now due at the curb at another time, which may be an earlier one.
pub fn Board.delay(edit self, flight: Name, due: Time, now: Moment) {
  spec delay = Delay.flight(flight, due)
  claim if (old self).is_sound() { succeeds == (old @flights).has(flight) }
  claim if succeeds {
    @flights.get(flight) == due and @has_entered(delay, old self)
  }

  // A delay that fits changes nobody's van, or even their run, and starts no transfer.
  claim if (old self).is_sound() and (old self).fits(delay, now) {
    @has_same_runs(old @roster) and identical(@transfers, old @transfers)
  }

  if not @flights.has(flight) { fail Rejection.missing }
  var before = @baseline(now)
  @flights[flight] = due
  names = @roster.delegates.filter((_, it) => it.flight == flight and not it.has_boarded).keys()
  passengers = Set.of(names)
  prove every name: Name { names.has(name) == (old self).is_about(delay, name) }
  for done, name in names {
    invariant every other: Name {
      @roster.delegates.get(other) == match (old @roster).delegates.get(other) {
        some(was) if names[..done].has(other) =>
          some(Delegate { ..was, ready: out_at(other, was, delay) })
        else => (old @roster).delegates.get(other)
      }
    }

    invariant if (old self).is_sound() { @can_repair(before.roster) }

    @roster.set_ready(name, due, @roster.delegates[name].held_until)
  }

  prove @has_entered(delay, old self) and @has_same_runs(old @roster)
  prove if (old self).is_sound() and (old self).fits(delay, now) {
    @needs_no_repair(before, now) and @has_none_late_with_time_off(passengers, now)
  } by {
    entered(self, old self, delay, now)
  }

  @help_reported(edit before, passengers, now)
  @repair(before, now)
}

// A delegate is now on another flight, which is a delay for them alone. Naming the one that they're
// on changes nothing.
pub fn Board.rebook(edit self, name: Name, flight: Name, now: Moment) {
  claim if (old self).is_sound() {
    match (old @roster).delegates.get(name) {
      some(was) if (old @flights).has(flight) => if was.has_boarded {
        fails :boarded
      } else {
        succeeds
      }
      else => fails :missing
    }
  }

  spec stays = (old @roster).delegates.get(name)?.flight == flight
  claim if stays { identical(self, old self) }
  claim if succeeds and not stays and (old @flights).get(flight) is some(due) {
    @has_entered(:rebooking(name, due), old self)
      and @roster.delegates.get(name) is some(it)
      and it.flight == flight
      and it.held_until == 0
  }

  // A rebooking that fits changes nobody's van, or even their run, and starts no transfer.
  claim if (old self).is_sound()
      and (old @flights).get(flight) is some(due)
      and (old self).fits(:rebooking(name, due), now) {
    @has_same_runs(old @roster) and identical(@transfers, old @transfers)
  }

  due = @flights.get(flight) else fail Rejection.missing
  delegate = @roster.delegates.get(name) else fail Rejection.missing
  if delegate.has_boarded { fail Rejection.boarded }
  if delegate.flight == flight { return }

  var before = @baseline(now)
  @roster.set_flight(name, flight, due)
  passengers = Set.of([name])
  spec delay = Delay.rebooking(name, due)
  prove if (old self).is_sound() { @can_repair(before.roster) }
  prove @has_entered(delay, old self) and @has_same_runs(old @roster)
  prove if (old self).is_sound() and (old self).fits(delay, now) {
    @needs_no_repair(before, now) and @has_none_late_with_time_off(passengers, now)
  } by {
    entered(self, old self, delay, now)
  }

  @help_reported(edit before, passengers, now)
  @repair(before, now)
}

// A delegate now has this many bags, and won't be out before `held_until`.
pub fn Board.report_bags(edit self, name: Name, bags: Count, held_until: Time, now: Moment) {
  claim if (old self).is_sound() and (old @roster).delegates.get(name) is some(was) {
    succeeds
      == (not was.has_boarded
        and (was.run is none or (old self).could_carry(Needs { ..was.needs, bags })))
  }

  claim if succeeds {
    @roster.delegates.get(name) is some(it) and it.needs.bags == bags and it.ready >= held_until
  }

  delegate = @roster.delegates.get(name) else fail Rejection.missing
  var before = @baseline(now)
  @roster.set_ready(name, @flights[delegate.flight], held_until)
  @help_reported(edit before, Set.of([name]), now)  // Their bags may yet take them off their run.
  prove if (old self).is_sound() { @can_repair(before.roster) }
  @roster.set_bags(name, bags)
  prove if (old self).is_sound() { @can_repair(before.roster) }
  @repair(before, now)
}

// A repeated report changes nothing, so it's safe to send one again.
pub fn Board.report_boarding(edit self, name: Name, run: RunId, now: Moment) {
  claim if (old self).is_sound() and (old @roster).delegates.get(name) is some(was) {
    refusal = boarding_refusal(was, run, (old @schedules).get(run.van), old @day, now)
    if fails reason { refusal == reason } else { refusal is none }
  }

  claim if succeeds {
    @roster.delegates.get(name) is some(it) and it.has_boarded and it.run == run
  }

  delegate = @roster.delegates.get(name) else fail Rejection.missing
  if delegate.has_boarded and delegate.run == run { return }

  time = @time_today(now)
  @roster.board(name, run, time)
  if not @is_next(run) { fail Rejection.not_next }
  edit schedule = @schedules[run.van]
  if schedule.time_off.includes(time) { fail Rejection.off }
  if time >= boarding_ends { fail Rejection.over }
  schedule.back_at = min(schedule.back_at, time)  // It may have come back early.
  shown = schedule.coming
  prove if (old self).is_sound() { @can_repair(@roster) }
  @repair(@baseline(now), now)  // A boarding moves nobody, but it may change the times.

  // The repair stays near the times that were shown, which is no use if one of them was only
  // waiting for time off to end.
  if @schedules[run.van].has_run_brought_before_period(shown) { @retime_runs([run.van], now) }
}

// `shown` is the same runs, at the times that they had.
fn Schedule.has_run_brought_before_period(self, shown: [Departure]) -> Bool {
  for at, run in @coming {
    if @time_off.has_period_between(run.leaves, shown[at].leaves) { return true }
  }

  false
}

// Whoever hasn't boarded is left behind, and gets another run. A repeated report changes nothing.
pub fn Board.report_departure(edit self, run: RunId, now: Moment) {
  spec is_anyone_aboard = any _, it in (old @roster).delegates { it.run == run and it.has_boarded }
  claim if (old self).is_sound() {
    refusal = departure_refusal(is_anyone_aboard, run, (old @schedules).get(run.van), old @day, now)
    if fails reason { refusal == reason } else { refusal is none }
  }

  departed = @schedules.get(run.van)?.departed else fail Rejection.missing
  if departed.any(departure => departure.number == run.number) { return }
  if not @is_next(run) { fail Rejection.not_next }

  time = @time_today(now)
  riders = @roster.delegates.filter((_, delegate) => delegate.run == run)
  if not riders.any((_, rider) => rider.has_boarded) { fail Rejection.empty }

  before = @baseline_for_van(run.van, now)
  prove every name: Name {
    riders.get(name) == if @roster.run_of(name) == run { @roster.delegates.get(name) } else { none }
  }

  for name, rider in riders {
    invariant every other: Name {
      if _rest.get(other) is some(it) { @roster.delegates.get(other) == it }
    }

    invariant if (old self).is_sound() { @can_repair(before.roster) }
    invariant every other, delegate in @roster.delegates {
      if delegate.run == run and not delegate.has_boarded { _rest.get(other) == delegate }
    }

    if not rider.has_boarded { @roster.unseat(name) }
  }

  edit schedule = @schedules[run.van]
  schedule.coming.remove(0)
  schedule.departed.push(Departure { number: run.number, leaves: time })
  schedule.back_at = time + schedule.round_trip
  prove every other: RunId {
    if (old self).has_departed(other) { @has_departed(other) }
  }

  prove if (old self).is_within_capacity() { @is_within_capacity() }
  prove if (old self).is_sound() { @schedules[run.van].is_numbered() }
  prove every other: RunId {
    if other != run and (old self).is_coming(other) { @is_coming(other) }
  }

  prove if (old self).is_sound() { @can_repair(before.roster) }
  @repair(before, now)
}

// A van is now due back at the airport at another time.
pub fn Board.report_return(edit self, van: Name, back_at: Time, now: Moment) {
  claim if (old self).is_sound() {
    if (old @schedules).has(van) { succeeds } else { fails :missing }
  }

  if not @schedules.has(van) { fail Rejection.missing }
  before = @baseline_for_van(van, now)
  @schedules[van].back_at = back_at
  @repair(before, now)
}

fn Board.time_today(self, now: Moment) -> Time {
  day = @day else fail Rejection.no_day
  if now < day.midnight { fail Rejection.early }
  day.time_at(now)
}

fn Board.is_next(self, run: RunId) -> Bool {
  @schedules.get(run.van) is some(schedule) and schedule.coming.first()?.number == run.number
}

pub fn Board.acknowledge(edit self, name: Name, number: Int, van: Name) {
  @transfers.acknowledge(name, number, van)
}

pub fn Board.acknowledge_up_to(edit self, number: Int, van: Name) {
  @transfers.acknowledge_up_to(number, van)
}

// ## Time off

// Gives a van a period off the road, in place of any that has the same `from`. A new or longer one
// is a delay, and repeating one changes nothing.
pub fn Board.put_time_off(edit self, van: Name, period: Period, now: Moment) {
  claim if (old self).is_sound() {
    refusal = off_refusal((old @schedules).get(van), period)
    if fails reason { refusal == reason } else { refusal is none }
  }

  claim if succeeds { @has_period(van, period) }
  claim if (old self).has_period(van, period) { identical(self, old self) }

  // Time off that fits changes nobody's van, or even their run, and starts no transfer.
  spec delay = Delay.time_off(van, period)
  spec is_shorter = any was: Period {
    (old self).has_period(van, was) and was.from == period.from and was.until > period.until
  }

  claim if (old self).is_sound() and not is_shorter and (old self).fits(delay, now) {
    @has_same_runs(old @roster) and identical(@transfers, old @transfers)
  }

  if not @schedules.has(van) { fail Rejection.missing }
  replaced = @schedules[van].time_off.starting_at(period.from)
  if replaced == period { return }

  if replaced is some(was) and was.until > period.until {
    @schedules[van].time_off.put(period)
    prove if (old self).is_sound() { @can_repair(@roster) }
    @use_freed_time(van, now)
  } else {
    before = @baseline(now)
    @schedules[van].time_off.put(period)
    prove @has_entered_schedules(delay, old self)
    prove if (old self).is_sound() { @can_repair(before.roster) }
    prove if (old self).is_sound() and (old self).fits(delay, now) {
      @needs_no_repair(before, now)
    } by {
      entered(self, old self, delay, now)
    }

    @repair(before, now)
  }
}

pub fn Board.remove_time_off(edit self, van: Name, from: Time, now: Moment) {
  claim if (old self).is_sound() {
    refusal = on_refusal((old @schedules).get(van), from)
    if fails reason { refusal == reason } else { refusal is none }
  }

  claim every it: Period {
    if succeeds and it.from == from { not @has_period(van, it) }
  }

  if not @schedules.has(van) { fail Rejection.missing }
  @schedules[van].time_off.remove(from)
  prove if (old self).is_sound() { @can_repair(@roster) }
  @use_freed_time(van, now)
}

// A van that has less time off may now help anyone who is late, and its runs needn't wait for it.
fn Board.use_freed_time(edit self, van: Name, now: Moment) {
  claim if (old self).can_repair(old @roster) {
    succeeds and @is_sound() and @keeps_runs(old @roster) and @respects_time_off()
  }

  claim if (old self).can_repair(old @roster) { seating.reject_plan never called }

  @repair(Baseline { roster: @roster }, now)
  @retime_runs([van], now)
}

// ## Planning

// How things stood before a change, which is what a repair tries to keep.
data Baseline {
  roster: Roster,
  standings: Standings = Map(),
  reported: Set<Name> = Set(),  // Whom the change is about, if it's a DELAY, a REBOOK or a BAGS.
  is_pinned: Bool = false,      // Whether everyone who has a run has to keep it.
}

// Has a repair help everyone who is late on these vans, even if they were late already.
fn Baseline.excuse_nobody_on(edit self, vans: [Name]) {
  claim identical(self, Baseline { ..old self, standings: @standings })
  claim if vans.is_empty() { identical(self, old self) }

  for name, delegate in @roster.delegates {
    if delegate.van() is some(van)
        and vans.has(van)
        and edit @standings.get(name) is some(standing) {
      standing.minutes_late = 0
    }
  }
}

fn Board.baseline(self, now: Moment) -> Baseline {
  claim identical(result.roster, @roster) and result.reported.is_empty() and not result.is_pinned
  claim if @is_sound() { @hurts_nobody(result.standings, now) }
  claim if @is_sound() {
    every name, it in result.standings { it.minutes_late == @minutes_late(name, none, now) }
  }

  draft = @draft(@roster, now) else return Baseline { roster: @roster }
  standings = draft.standings()
  prove if @is_sound() { @can_repair(@roster) }
  prove if @is_sound() {
    every name, standing in standings { standing.minutes_late == @minutes_late(name, none, now) }
  }

  prove every name, delegate in @roster.delegates {
    if @is_sound() and delegate.run is some(run) and @is_coming(run) { standings.has(name) }
  }

  Baseline { roster: @roster, standings }
}

// Whether anyone is now past the waiting limit who wasn't, or is further past it.
fn Board.has_hurt_anyone(self, before: Standings, now: Moment) -> Bool {
  claim if @is_sound() and @hurts_nobody(before, now) { not result }

  @baseline(now).standings
    .any((name, it) => it.minutes_late > (before.get(name)?.minutes_late else 0))
}

// By the time that a van is reported to have left or come back late, the clock has already made its
// passengers late. So none of that is excused, or no repair would ever be made for them.
fn Board.baseline_for_van(self, van: Name, now: Moment) -> Baseline {
  claim identical(result.roster, @roster)

  var before = @baseline(now)
  before.excuse_nobody_on([van])
  before
}

// A minute on the clock can put a run after its van's time off, and so hours late. That's no excuse
// once a report about these delegates has been entered, if it leaves one of them late on such a
// van.
fn Board.help_reported(self, edit before: Baseline, names: Set<Name>, now: Moment) {
  claim identical(before.roster, old before.roster) and identical(before.reported, names)
  claim before.is_pinned == old before.is_pinned
  claim if @is_sound() and @has_none_late_with_time_off(names, now) {
    identical(before.standings, old before.standings)
  }

  before.reported = names
  draft = @draft(@roster, now) else return
  late_routes = draft.routes.filter(route => not route.late_with_time_off(names).is_empty())
  before.excuse_nobody_on(late_routes.map(route => route.van))
}

fn Board.repair(edit self, before: Baseline, now: Moment) {
  claim if succeeds and old @is_planned { @marks_transfers_since(before.roster) }
  claim if not old @is_planned { identical(self, old self) }
  claim if (old self).can_repair(before.roster) { seating.reject_plan never called }
  claim if (old self).can_repair(before.roster) {
    succeeds and @is_sound() and @keeps_runs(before.roster) and @respects_time_off()
  }

  claim seating.differ_only_in_runs(@roster, old @roster)
  claim @has_same_vans(old self)
  claim if (old self).needs_no_repair(before, now) {
    identical(@roster, old @roster) and identical(@transfers, old @transfers)
  }

  spec keeps_places = before.is_pinned
    and (old self).can_repair(before.roster)
    and (old self).has_same_runs(before.roster)
  claim if keeps_places {
    @has_moved_nobody(before.roster) and identical(@transfers, old @transfers)
  }

  var draft = @draft(before.roster, now) else return
  prove if @needs_no_repair(before, now) {
    draft.needs_no_repair(before.standings, before.reported)
  }

  spec first = draft
  if before.is_pinned { draft.pin() }
  draft.repair(before.standings, before.reported)
  prove if @is_consistent() and @is_drafted_as(first, before.roster) {
    @is_drafted_as(draft, before.roster)
  } by {
    still_drafted(self, first, draft, before.roster)
  }

  prove if @can_repair(before.roster) { @can_adopt(draft) } by {
    adoptable(self, draft, before.roster)
  }

  prove if @can_repair(before.roster) {
    every route in draft.routes { @confirms_boardings(route) }
  } by {
    drafted_boardings(self, draft, before.roster)
  }

  prove if keeps_places { respects_runs(draft, before.roster) } by {
    drafted_in_place(self, draft, before.roster)
  }

  @adopt(draft)
  prove if (old self).can_repair(before.roster) { @keeps_runs(before.roster) } by {
    kept_runs(self, old self, draft, before.roster)
  }

  @mark_transfers(before.roster)
}

// Returns the coming runs as they stand, or none if there's no plan yet. `seen` is the roster that
// the drivers have seen.
fn Board.draft(self, seen: Roster, now: Moment) -> Draft? {
  claim (result is not none) == @is_planned
  claim if result is some(draft) {
    every rider in draft.unplaced { not rider.has_boarded }
  }

  claim if result is some(draft) and @can_repair(seen) { @is_drafted_as(draft, seen) }
  claim if result is some(draft) and @has_same_runs(seen) { draft.has_moved_nobody() }
  claim if result is some(draft) and @is_sound() {
    draft.is_complete() and every route in draft.routes { @agrees_with(route, now) }
  }

  if not @is_planned { return none }
  day = @day else panic("a plan has a day")
  manifests = @roster.manifests()
  var routes = List<Route>()
  for van, _ in @schedules {
    invariant if @is_sound() {
      every route in routes { @agrees_with(route, now) }
    }

    invariant every route in routes {
      not _rest.has(route.van) and @roster.vans.get(route.van) == route.room
    }

    invariant if @has_same_runs(seen) {
      every route in routes { route.has_moved_nobody() }
    }

    invariant routes.all_distinct(route => route.van)
    invariant every other, _ in @schedules {
      _rest.has(other) or any route in routes { route.van == other }
    }

    invariant if @can_repair(seen) {
      every route in routes { @allows(route) }
    }

    invariant if @can_repair(seen) {
      every rider: Rider {
        routes.sum(route => route.count_of(rider)) == Int(
          @has_rider(rider, seen)
            and @roster.run_of(rider.name) is some(run)
            and @is_coming(run)
            and not _rest.has(run.van)
        )
      }
    }

    routes.push(@route(van, day, manifests, seen, now))
  }

  unplaced = @roster.delegates.keys().filter(name => @roster.delegates[name].run is none)
  prove unplaced.all_distinct(name => name)
  prove every name: Name {
    unplaced.has(name) == (@roster.delegates.has(name) and @roster.run_of(name) is none)
  }

  draft = Draft { routes, unplaced: @riders(unplaced, seen) }
  prove every needs: Needs {
    if draft.could_carry(needs) { @could_carry(needs) }
  }

  prove if @is_sound() {
    every rider in draft.unplaced { not @could_carry(rider.needs) }
  }

  draft
}

fn Board.route(
  self,
  van: Name,
  day: Day,
  manifests: Map<RunId, List<Name>>,
  seen: Roster,
  now: Moment,
) -> Route {
  proved require @roster.is_listed_in(manifests)
  claim result.van == van and @roster.vans.get(van) == result.room
  claim if @is_sound() and @day == day { @agrees_with(result, now) }
  claim if @has_same_runs(seen) { result.has_moved_nobody() }
  claim if @can_repair(seen) { @allows(result) }
  claim if @can_repair(seen) {
    every rider: Rider {
      result.count_of(rider) == Int(
        @has_rider(rider, seen)
          and @roster.run_of(rider.name) is some(run)
          and run.van == van
          and @is_coming(run)
      )
    }
  }

  schedule = @schedules[van]
  room = @roster.vans[van]
  var runs = List<Run>()
  for at, departure in schedule.coming {
    invariant if @has_no_empty_run() {
      runs.size == at and every i, run in runs {
        run.number == schedule.coming[i].number and @has_run(van, run)
      }
    }

    invariant every run in runs {
      any i in 0..at { schedule.coming[i].number == run.number }
    }

    invariant if @has_same_runs(seen) {
      every run in runs {
        every rider in run.riders { rider.was_on == RunId { van, number: run.number } }
      }
    }

    invariant if @can_repair(seen) { runs.all_distinct(run => run.number) }
    invariant if @can_repair(seen) {
      every run in runs { run.fits(room) and run.keeps_boarded(van) }
    }

    invariant if @can_repair(seen) {
      every rider: Rider {
        runs.sum(run => run.riders.count_of(rider)) == Int(
          @has_rider(rider, seen)
            and @roster.run_of(rider.name) is some(id)
            and id.van == van
            and any i in 0..at { schedule.coming[i].number == id.number }
        )
      }
    }

    id = RunId { van, number: departure.number }
    prove @is_coming(id)
    prove every name, delegate in @roster.delegates {
      if delegate.run == id { manifests.get(id) is some(listed) and listed.has(name) }
    }

    names = manifests.get(id) else continue
    run = Run { number: departure.number, shown: departure.leaves, riders: @riders(names, seen) }
    prove if @can_repair(seen) { run.fits(room) } by { drafted_run_fits(@roster, run, id) }
    prove @has_run(van, run)
    runs.push(run)
  }

  route = Route {
    van,
    room,
    round_trip: schedule.round_trip,
    wait_limit: day.wait_limit,
    van_back: max(schedule.back_at, day.time_at(now)),
    time_off: schedule.time_off,
    last_number: schedule.last_number,
    runs,
  }

  prove if @is_sound() and @day == day { @agrees_with(route, now) } by {
    drafted_lateness(self, route, day, now)
  }

  route
}

fn Board.riders(self, names: [Name], seen: Roster) -> List<Rider> {
  proved require names.all_distinct(name => name)
  claim result.size == names.size
  claim every at, rider in result { rider.name == names[at] and @has_rider(rider, seen) }
  claim every rider: Rider {
    result.count_of(rider) == Int(@has_rider(rider, seen) and names.has(rider.name))
  }

  names.map(name => {
    delegate = @roster.delegates[name]
    Rider {
      name,
      needs: delegate.needs,
      ready: delegate.ready,
      has_boarded: delegate.has_boarded,
      was_on: seen.delegates.get(name)?.run,
    }
  })
}

fn Board.adopt(edit self, draft: Draft) {
  claim if (old self).can_adopt(draft) { seating.reject_plan never called }
  claim if (old self).can_adopt(draft) { succeeds and @is_sound() }
  claim if (old self).can_adopt(draft)
      and every route in draft.routes { (old self).confirms_boardings(route) } {
    @respects_time_off()
  }

  claim if seating.moves_nobody(old @roster, draft) { identical(@roster, old @roster) }
  claim seating.differ_only_in_runs(@roster, old @roster)
  claim if succeeds { seating.has_only_followed(@roster, old @roster, draft) }
  claim @has_same_vans(old self)

  seating.adopt(edit @roster, draft)
  for done, route in draft.routes {
    invariant @has_same_vans(old self)
    invariant if (old self).can_adopt(draft) {
      every i, it in draft.routes {
        @schedules.get(it.van) is some(schedule)
          and schedule.round_trip == it.round_trip
          and identical(schedule.time_off, it.time_off)
          and (i >= done or schedule.is_timed_for(it))
      }
    }

    @schedules[route.van].set_runs(route)
  }

  prove every run: RunId {
    if (old self).has_anyone_aboard(run) { @has_anyone_aboard(run) }
  }

  prove every it in draft.routes {
    if (old self).can_adopt(draft) and (old self).confirms_boardings(it) {
      @respects_periods(it.van, @schedules[it.van])
    }
  }

  prove if (old self).can_adopt(draft) { @is_sound() } by { adopted(self, old self, draft) }
}

fn Schedule.set_runs(edit self, route: Route) {
  claim @lists_runs_of(route) and route.is_clear_at(@coming.map(run => run.leaves))

  times = route.departures()
  @last_number = route.last_number
  @coming =
    List.filled_by(times.size, at => Departure { number: route.runs[at].number, leaves: times[at] })
}

// Has each of these vans' runs leave as soon as it can, whatever time its driver has seen.
fn Board.retime_runs(edit self, vans: [Name], now: Moment) {
  claim if (old self).is_sound() { @is_sound() }
  claim if (old self).is_sound() and (old self).respects_time_off() { @respects_time_off() }

  draft = @draft(@roster, now) else return
  for route in draft.routes {
    invariant @differs_only_in_times(old self)
    invariant if (old self).is_sound() and (old self).respects_time_off() { @respects_time_off() }

    if vans.has(route.van) { @schedules[route.van].retime(route.soonest()) }
  }

  prove if (old self).is_sound() { @is_sound() } by { retimed(self, old self) }
}

fn Schedule.retime(edit self, times: [Time]) {
  claim @differs_only_in_times(old self)
  claim every at, leaves in times { @coming[at].leaves == leaves }

  for at, leaves in times { @coming[at].leaves = leaves }
}

fn Board.mark_transfers(edit self, seen: Roster) {
  claim @marks_transfers_since(seen)
  claim if @has_moved_nobody(seen) { identical(@transfers, old @transfers) }
  claim if (old self).keeps_runs(seen) { seating.reject_plan never called }

  for name, delegate in @roster.delegates {
    from = seen.delegates.get(name)?.run?.van else continue
    to = delegate.van() else seating.reject_plan("left someone without a run")
    if from != to { @transfers.record(name, from, to) }
  }
}
