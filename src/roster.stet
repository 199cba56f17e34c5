// The vans and the delegates.
import server/store
import ./rejection { Rejection }
import ./terms { Name, Needs, Room, Time }

const max_vans = 50
const max_delegates = 1_000

pub data Delegate {
  flight: Name,
  needs: Needs,
  ready: Time,  // When they're expected at the curb.
}

pub type Roster {
  pub readonly vans: Map<Name, Room> = Map(),
  pub readonly delegates: Map<Name, Delegate> = Map(),
}

pub Roster is store.Row

pub fn Roster.new() -> Roster { Roster {} }

// Adds a van, or corrects it.
pub fn Roster.put_van(edit self, van: Name, room: Room) {
  if @vans.size >= max_vans and not @vans.has(van) { fail Rejection.full }
  @vans[van] = room
}

pub fn Roster.add_delegate(edit self, name: Name, flight: Name, needs: Needs, ready: Time) {
  if @delegates.has(name) { fail Rejection.exists }
  if @delegates.size >= max_delegates { fail Rejection.full }
  @delegates[name] = Delegate { flight, needs, ready }
}

pub fn Roster.remove_delegate(edit self, name: Name) {
  if not @delegates.has(name) { fail Rejection.missing }
  @delegates.swap_remove(name)
}
