// Carries out a command on the board.
import ./board { Board }
import ./protocol { Command }

pub fn run(edit board: Board, command: Command) {
  match command {
    :van(van, room, round_trip) => board.put_van(van, room, round_trip)
  }
}
