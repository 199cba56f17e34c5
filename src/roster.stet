// Who rides on which run. Other modules can't write these fields, so whatever the planner proposes,
// it's this module that keeps a van from being overfilled. A delegate has just one `run`, so nobody
// can be on two.
import server/store
import ./rejection { Rejection }
import ./terms { Count, Name, Needs, Room, RunId, Time }

const max_vans = 50
pub const max_delegates = 1_000

pub data Delegate {
  flight: Name,
  needs: Needs,
  ready: Time,           // When they're expected at the curb.
  held_until: Time = 0,  // Missing bags keep them until then, whenever their flight is due.
  run: RunId? = none,
  has_boarded: Bool = false,
} where run is not none or not has_boarded

pub fn Delegate.van(self) -> Name? { @run?.van }

// What a run is carrying.
pub data Load { seats: Int, bags: Int, wheelchairs: Int }

pub type Roster {
  pub readonly vans: Map<Name, Room> = Map(),
  pub readonly delegates: Map<Name, Delegate> = Map(),
}
  // **Capacity.** A run starts out within it, and nothing can take it beyond. `put_van` claims the
  // same of the runs that haven't left.
  claim every method except [put_van] { @keeps_capacity(old self) }

  // **Boarding.** Nothing changes or removes a delegate who has boarded.
  claim every method { @keeps_boarded(old self) }

pub spec fn Roster.run_of(self, name: Name) -> RunId? { @delegates.get(name)?.run }

pub spec fn Roster.keeps_boarded(self, before: Roster) -> Bool {
  every name, was in before.delegates {
    if was.has_boarded { @delegates.get(name) == was }
  }
}

pub spec fn Roster.boards_nobody_since(self, before: Roster) -> Bool {
  every name, delegate in @delegates {
    if delegate.has_boarded { before.delegates.get(name)?.has_boarded == true }
  }
}

// Each delegate is as they were, or has just been taken off their run.
pub spec fn Roster.only_unseats(self, before: Roster) -> Bool {
  every name: Name {
    match (@delegates.get(name), before.delegates.get(name)) {
      (some(now), some(was)) =>
        now == was or (not was.has_boarded and now == Delegate { ..was, run: none })
      (none, none) => true
      else => false
    }
  }
}

pub spec fn seats_taken(delegates: [Delegate], run: RunId) -> Int {
  delegates.count(delegate => delegate.run == run and not delegate.needs.uses_wheelchair)
}

pub spec fn wheelchairs_carried(delegates: [Delegate], run: RunId) -> Int {
  delegates.count(delegate => delegate.run == run and delegate.needs.uses_wheelchair)
}

pub spec fn bags_carried(delegates: [Delegate], run: RunId) -> Int {
  delegates.sum(delegate => if delegate.run == run { delegate.needs.bags } else { 0 })
}

pub spec fn Roster.fits_in(self, run: RunId, room: Room) -> Bool {
  seats_taken(@delegates.values(), run) <= room.seats
    and wheelchairs_carried(@delegates.values(), run) <= room.wheelchairs
    and bags_carried(@delegates.values(), run) <= room.bags
}

// A van that isn't on the roster has no room at all.
pub spec fn Roster.is_within_capacity(self, run: RunId) -> Bool {
  @fits_in(run, @vans.get(run.van) else Room { seats: 0, bags: 0, wheelchairs: 0 })
}

pub spec fn Roster.keeps_capacity(self, before: Roster) -> Bool {
  every run: RunId {
    if before.is_within_capacity(run) { @is_within_capacity(run) }
  }
}

pub Roster is store.Row

pub fn Roster.new() -> Roster {
  claim every run: RunId { result.is_within_capacity(run) }

  Roster {}
}

// Adds a van, or corrects it. `left` has the numbers of its runs that have left, which stay as they
// were. Whoever no longer has room on another is taken off it, and needs a new one.
pub fn Roster.put_van(edit self, van: Name, room: Room, left: [Int]) {
  claim if fails { identical(self, old self) }
  claim every run: RunId {
    if (old self).is_within_capacity(run) and not (run.van == van and left.has(run.number)) {
      @is_within_capacity(run)
    }
  }

  claim if succeeds {
    every other: Name {
      @vans.get(other) == if other == van { some(room) } else { (old @vans).get(other) }
    }
  }

  // Nobody is put on a run, and whoever is taken off one could be given another.
  claim @only_unseats(old self)
  claim every name, delegate in @delegates {
    if (old self).run_of(name) is not none and delegate.run is none { @could_carry(delegate.needs) }
  }

  // If each of those runs has room for its passengers, they all stay.
  spec has_room = every run: RunId {
    run.van != van or left.has(run.number) or (old self).fits_in(run, room)
  }

  claim if (old @vans).has(van) and has_room { succeeds and identical(@delegates, old @delegates) }

  if @vans.size >= max_vans and not @vans.has(van) { fail Rejection.full }

  var corrected = copy self
  corrected.vans[van] = room
  spec vans = corrected.vans
  manifests = @manifests()
  for run, names in manifests {
    invariant identical(corrected.vans, vans) and corrected.only_unseats(self)
    invariant every name, delegate in corrected.delegates {
      if @run_of(name) is some(was) and delegate.run is none {
        not _rest.has(was) and corrected.could_carry(delegate.needs)
      }
    }

    invariant every other: RunId {
      if @is_within_capacity(other)
          and (other.van != van or not (left.has(other.number) or _rest.has(other))) {
        corrected.is_within_capacity(other)
      }
    }

    invariant if has_room { identical(corrected.delegates, @delegates) }

    if run.van == van and not left.has(run.number) and corrected.is_overfull(run) {
      corrected.thin_out(run, names)
    }
  }

  self = corrected
}

// Keeps as many of a run's passengers as its van has room for. Fails if that would take off someone
// who has boarded, or who could be given no other run.
fn Roster.thin_out(edit self, run: RunId, passengers: [Name]) {
  proved require every name in passengers { @run_of(name) == run }
  claim if succeeds { @is_within_capacity(run) }
  claim identical(@vans, old @vans) and @only_unseats(old self)
  claim every name, delegate in @delegates {
    if delegate.run != (old self).run_of(name) {
      passengers.has(name) and @could_carry(delegate.needs)
    }
  }

  waiting = passengers.filter(name => not @delegates[name].has_boarded)
  for name in waiting {
    if not @could_carry(@delegates[name].needs) { fail Rejection.in_use }
    @unseat(name)
  }

  if @is_overfull(run) { fail Rejection.in_use }
  for name in waiting.sorted_by(name => @turn_to_stay(name, run.van)) { _ = @seat(name, run) }
}

// Room goes to those whom no other van could carry, and then by fewest bags, to keep the most.
fn Roster.turn_to_stay(self, name: Name, van: Name) -> (Bool, Count, Time) {
  delegate = @delegates[name]
  has_choice = @vans.any((other, room) => other != van and room.has_space_for(delegate.needs))
  (has_choice, delegate.needs.bags, delegate.ready)
}

fn Roster.could_carry(self, needs: Needs) -> Bool {
  @vans.any((_, room) => room.has_space_for(needs))
}

pub fn Roster.add_delegate(edit self, name: Name, flight: Name, needs: Needs, ready: Time) {
  if @delegates.has(name) { fail Rejection.exists }
  if @delegates.size >= max_delegates { fail Rejection.full }
  @delegates[name] = Delegate { flight, needs, ready }
}

// Returns a delegate who can still be changed.
fn Roster.unboarded(self, name: Name) -> Delegate {
  delegate = @delegates.get(name) else fail Rejection.missing
  if delegate.has_boarded { fail Rejection.boarded }
  delegate
}

pub fn Roster.remove_delegate(edit self, name: Name) {
  _ = @unboarded(name)
  @delegates.swap_remove(name)
}

// A delegate is ready once their flight is due and any wait for missing bags is over.
pub fn Roster.set_ready(edit self, name: Name, flight_due: Time, held_until: Time) {
  delegate = @unboarded(name)
  @delegates[name] = Delegate { ..delegate, ready: max(flight_due, held_until), held_until }
}

// Any wait for missing bags was for the old flight, so it's dropped.
pub fn Roster.set_flight(edit self, name: Name, flight: Name, due: Time) {
  delegate = @unboarded(name)
  @delegates[name] = Delegate { ..delegate, flight, ready: due, held_until: 0 }
}

// If their run can't hold that many, they're taken off it, and need another.
pub fn Roster.set_bags(edit self, name: Name, bags: Count) {
  delegate = @unboarded(name)
  needs = Needs { ..delegate.needs, bags }
  if delegate.run is not none and not @could_carry(needs) { fail Rejection.no_van }

  @delegates[name] = Delegate { ..delegate, needs, run: none }
  if delegate.run is some(run) { _ = @seat(name, run) }
}

// ## Runs

pub fn Roster.load(self, run: RunId) -> Load {
  claim result.seats == seats_taken(@delegates.values(), run)
  claim result.wheelchairs == wheelchairs_carried(@delegates.values(), run)
  claim result.bags == bags_carried(@delegates.values(), run)

  var load = Load { seats: 0, bags: 0, wheelchairs: 0 }
  for _, delegate in @delegates {
    if delegate.run != run { continue }
    if delegate.needs.uses_wheelchair { load.wheelchairs += 1 } else { load.seats += 1 }
    load.bags += delegate.needs.bags
  }

  load
}

fn Roster.is_overfull(self, run: RunId) -> Bool {
  claim result == not @is_within_capacity(run)

  room = @vans[run.van]
  load = @load(run)
  load.seats > room.seats or load.wheelchairs > room.wheelchairs or load.bags > room.bags
}

pub spec fn Roster.would_fit(self, needs: Needs, run: RunId) -> Bool {
  room = @vans.get(run.van) else return false
  bags_carried(@delegates.values(), run) + needs.bags <= room.bags
    and if needs.uses_wheelchair {
      wheelchairs_carried(@delegates.values(), run) < room.wheelchairs
    } else {
      seats_taken(@delegates.values(), run) < room.seats
    }
}

fn Roster.has_space_for(self, needs: Needs, run: RunId) -> Bool {
  room = @vans.get(run.van) else return false
  load = @load(run)
  has_place = if needs.uses_wheelchair {
    load.wheelchairs < room.wheelchairs
  } else {
    load.seats < room.seats
  }

  has_place and load.bags + needs.bags <= room.bags
}

// Puts a delegate who has no run on this one. Returns false, and changes nothing, if they have one
// or it has no space for them.
pub fn Roster.seat(edit self, name: Name, run: RunId) -> Bool {
  claim result
    == ((old @delegates).get(name) is some(was)
      and was.run is none
      and (old self).would_fit(was.needs, run))

  delegate = @delegates.get(name) else return false
  if delegate.run is not none or not @has_space_for(delegate.needs, run) { return false }
  @delegates[name] = Delegate { ..delegate, run }
  true
}

pub fn Roster.unseat(edit self, name: Name) {
  delegate = @unboarded(name)
  @delegates[name] = Delegate { ..delegate, run: none }
}

// Someone who boards is out by now, whenever they were expected.
pub fn Roster.board(edit self, name: Name, run: RunId, now: Time) {
  delegate = @unboarded(name)
  if delegate.run != run { fail Rejection.wrong_run }
  @delegates[name] = Delegate { ..delegate, ready: min(delegate.ready, now), has_boarded: true }
}

pub spec fn Roster.is_listed_in(self, manifests: Map<RunId, List<Name>>) -> Bool {
  (every _, names in manifests { not names.is_empty() and names.all_distinct(name => name) })
    and every name: Name, run: RunId {
      (manifests.get(run) is some(names) and names.has(name)) == (@run_of(name) == run)
    }
}

// Returns each run's delegates, in the order of their names.
pub fn Roster.manifests(self) -> Map<RunId, List<Name>> {
  claim @is_listed_in(result)

  var manifests = Map<RunId, List<Name>>()
  sorted = @delegates.keys().sorted()
  prove sorted.all_distinct(name => name)
  prove every name: Name { sorted.has(name) == @delegates.has(name) }
  for at, name in sorted {
    invariant every _, names in manifests { not names.is_empty() and names.all_distinct(it => it) }
    invariant every other: Name, run: RunId {
      (manifests.get(run) is some(names) and names.has(other))
        == (@run_of(other) == run and sorted[..at].has(other))
    }

    if @delegates[name].run is some(run) { manifests.get_or_insert(run, []).push(name) }
  }

  manifests
}
