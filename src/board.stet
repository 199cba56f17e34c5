// The day's board, and all that can be done to it. A method that fails may have made part of its
// change, so its caller has to discard the board.
import server/store
import ./rejection { Rejection }
import ./roster { Roster }
import ./terms { Minutes, Name, Needs, Room, Time }

const max_flights = 1_000

// When a van drives.
pub data Schedule { round_trip: Minutes }

pub type Board {
  pub readonly flights: Map<Name, Time> = Map(),  // When each one's passengers are due at the curb.
  pub readonly roster: Roster = Roster(),
  pub readonly schedules: Map<Name, Schedule> = Map(),
}

pub Board is store.Row

pub fn Board.new() -> Board { Board {} }

pub fn Board.put_van(edit self, van: Name, room: Room, round_trip: Minutes) {
  @roster.put_van(van, room)
  @schedules[van] = Schedule { round_trip }
}

pub fn Board.add_flight(edit self, flight: Name, due: Time) {
  if @flights.has(flight) { fail Rejection.exists }
  if @flights.size >= max_flights { fail Rejection.full }
  @flights[flight] = due
}

pub fn Board.add_delegate(edit self, name: Name, flight: Name, needs: Needs) {
  due = @flights.get(flight) else fail Rejection.missing
  @roster.add_delegate(name, flight, needs, due)
}

pub fn Board.cancel(edit self, name: Name) { @roster.remove_delegate(name) }
