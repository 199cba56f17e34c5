// The vans, and what each has room for.
import server/store
import ./rejection { Rejection }
import ./terms { Name, Room }

const max_vans = 50

pub type Roster { pub readonly vans: Map<Name, Room> = Map() }

pub Roster is store.Row

pub fn Roster.new() -> Roster { Roster {} }

// Adds a van, or corrects it.
pub fn Roster.put_van(edit self, van: Name, room: Room) {
  if @vans.size >= max_vans and not @vans.has(van) { fail Rejection.full }
  @vans[van] = room
}
