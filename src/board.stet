// The day's board, and all that can be done to it. A method that fails may have made part of its
// change, so its caller has to discard the board.
import server/store
import ./roster { Roster }
import ./terms { Minutes, Name, Room }

// When a van drives.
pub data Schedule { round_trip: Minutes }

pub type Board {
  pub readonly roster: Roster = Roster(),
  pub readonly schedules: Map<Name, Schedule> = Map(),
}

pub Board is store.Row

pub fn Board.new() -> Board { Board {} }

pub fn Board.put_van(edit self, van: Name, room: Room, round_trip: Minutes) {
  @roster.put_van(van, room)
  @schedules[van] = Schedule { round_trip }
}
