// Carries out a command on the board.
import ./access { Role }
import ./board { Board }
import ./protocol { Command }
import ./rejection { Rejection }

pub fn run(edit board: Board, role: Role, command: Command) {
  if not role.may_run(command) { fail Rejection.forbidden }
  match command {
    :van(van, room, round_trip) => board.put_van(van, room, round_trip)
    :flight(flight, due) => board.add_flight(flight, due)
    :delegate(name, flight, needs) => board.add_delegate(name, flight, needs)
    :cancel(name) => board.cancel(name)
  }
}
