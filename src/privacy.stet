// Proves that the reply to a driver's command tells them nothing about other vans. Nothing calls
// this code, and main.stet imports it only to have it proved.
import ./board { Board, boarding_refusal, departure_refusal, off_refusal, on_refusal }
import ./commands
import ./protocol { Command }
import ./rejection { Rejection }
import ./roster { Delegate }
import ./terms { Name }
import ./transfers { Transfer }

// These don't call the server's own tests of who may see what, so a slip there can't change them.
spec fn passenger(board: Board, van: Name, name: Name) -> Delegate? {
  delegate = board.roster.delegates.get(name) else return none
  if delegate.run is some(run) and run.van == van { delegate } else { none }
}

spec fn own_transfer(board: Board, van: Name, name: Name) -> Transfer? {
  transfer = board.transfers.pending.get(name) else return none
  if transfer.from == van or transfer.to == van or transfer.awaiting.has(van) {
    transfer
  } else {
    none
  }
}

spec fn look_alike(a: Board, b: Board, van: Name) -> Bool {
  a.day == b.day and a.schedules.get(van) == b.schedules.get(van) and every name: Name {
    passenger(a, van, name) == passenger(b, van, name)
      and own_transfer(a, van, name) == own_transfer(b, van, name)
  }
}

// This reads only what `look_alike` compares.
spec fn expected_refusal(board: Board, van: Name, command: Command, now: Moment) -> Rejection? {
  match command {
    :board(name, run) if run.van == van => {
      delegate = passenger(board, van, name) else return :missing
      boarding_refusal(delegate, run, board.schedules.get(van), board.day, now)
    }
    :depart(run) if run.van == van => {
      is_anyone_aboard = any name: Name {
        passenger(board, van, name) is some(it) and it.run == run and it.has_boarded
      }

      departure_refusal(is_anyone_aboard, run, board.schedules.get(van), board.day, now)
    }
    :back(own, _) if own == van => if board.schedules.get(van) is none { :missing } else { none }
    :off(own, period) if own == van => off_refusal(board.schedules.get(van), period)
    :on(own, from) if own == van => on_refusal(board.schedules.get(van), from)
    :acknowledge(name, number) => {
      transfer = own_transfer(board, van, name) else return :missing
      if transfer.number == number { none } else { :stale }
    }
    :acknowledge_up_to(_) => none
    else => :forbidden
  }
}

fn refusal(edit board: Board, van: Name, command: Command, now: Moment) -> Rejection? {
  claim if (old board).is_sound() { result == expected_refusal(old board, van, command, now) }

  commands.run(edit board, :driver(van), command, now) catch reason { return reason }
  none
}

// Two boards that agree about a van give its driver the same reply, whatever else is on them.
pub fn other_vans_change_no_reply(
  edit a: Board,
  edit b: Board,
  van: Name,
  command: Command,
  now: Moment,
) -> ProofOnly<Bool> fails nothing {
  claim result

  spec applies = a.is_sound() and b.is_sound() and look_alike(a, b, van)
  from_a = refusal(edit a, van, command, now)
  from_b = refusal(edit b, van, command, now)
  proof_only(from_a == from_b or not applies)
}
