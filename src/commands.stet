// Carries out a command on the board.
import ./access { Role }
import ./board { Board, is_current }
import ./protocol { Command }
import ./rejection { Rejection }

pub fn run(edit board: Board, role: Role, command: Command, now: Moment) {
  claim if not role.may_run(command) { fails :forbidden and identical(board, old board) }
  claim if succeeds and (old board).is_sound() { board.is_sound() }
  claim if succeeds and (old board).is_sound() and (old board).respects_time_off() {
    board.respects_time_off()
  }

  // A boarding makes the date final, so no command has anyone board under one that's days out.
  claim if succeeds and not is_current((old board).day, now) {
    board.roster.boards_nobody_since((old board).roster)
  }

  if not role.may_run(command) { fail Rejection.forbidden }
  match command {
    :day(day) => board.set_day(day, now)
    :van(van, room, round_trip) => board.put_van(van, room, round_trip, now)
    :flight(flight, due) => board.add_flight(flight, due)
    :delegate(name, flight, needs) => board.add_delegate(name, flight, needs, now)
    :cancel(name) => board.cancel(name, now)
    :plan => board.plan(now)
    :delay(flight, due) => board.delay(flight, due, now)
    :rebook(name, flight) => board.rebook(name, flight, now)
    :bags(name, bags, held_until) => board.report_bags(name, bags, held_until, now)
    :board(name, run) => {
      // Any other refusal would tell a driver something about a delegate who isn't theirs.
      if role is :driver(van) and board.roster.delegates.get(name)?.run?.van != van {
        fail Rejection.missing
      }

      board.report_boarding(name, run, now)
    }
    :depart(run) => board.report_departure(run, now)
    :back(van, back_at) => board.report_return(van, back_at, now)
    :off(van, period) => board.put_time_off(van, period, now)
    :on(van, from) => board.remove_time_off(van, from, now)
    :acknowledge(name, number) => {
      :driver(van) = role else panic("only a driver may acknowledge")
      board.acknowledge(name, number, van)
    }
    :acknowledge_up_to(number) => {
      :driver(van) = role else panic("only a driver may acknowledge")
      board.acknowledge_up_to(number, van)
    }
  }
}
