// What a client is shown of the board.
import ./access { Role }
import ./board { Board, Departure }
import ./terms { clock_text, Name, RunId, Time }

// Each row has a key of two words, such as "VAN red", and then its details.
pub type View { rows: Map<Text, Text> = Map() }

pub fn View.empty() -> View { View {} }

pub fn View.of(board: Board, role: Role) -> View {
  // A driver is given rows only for their own van, runs, passengers and transfers.
  claim before View.add_van(_, _, van) { role is not :driver(own) or van == own }
  claim before View.add_run(_, _, run, _, _) { role is not :driver(own) or run.van == own }
  claim before View.add_delegate(_, _, name, _) {
    role is not :driver(own) or board.roster.run_of(name)?.van == own
  }

  claim before View.add_transfer(_, _, name) {
    role is not :driver(own)
      or (board.transfers.pending.get(name) is some(it)
        and (it.from == own or it.to == own or it.awaiting.has(own)))
  }

  claim if role is :driver(_) { View.add_flight never called }

  var view = View {}
  manifests = board.roster.manifests()
  for van, schedule in board.schedules {
    if not role.may_see(van) { continue }
    view.add_van(board, van)
    for at, departure in schedule.departed + schedule.coming {
      run = RunId { van, number: departure.number }
      view.add_run(board, run, departure, has_left: at < schedule.departed.size)
      for name in manifests[run] { view.add_delegate(board, name, departure.leaves) }
    }
  }

  // The oldest comes first. The map's own order would show when other drivers had settled one.
  pending = board.transfers.pending
  var moved = pending.filter_map((name, transfer) => {
    if role is :driver(van) and not transfer.concerns(van) { none } else { name }
  })

  moved.sort_by_int(name => pending[name].number)
  for name in moved { view.add_transfer(board, name) }

  if role.sees_whole_board() {
    for name, delegate in board.roster.delegates {
      if delegate.run is none { view.add_delegate(board, name, none) }
    }

    for flight, due in board.flights { view.add_flight(flight, due) }
  }

  view
}

fn View.add_van(edit self, board: Board, van: Name) {
  room = board.roster.vans[van]
  schedule = board.schedules[van]
  var details = "seats={room.seats} bags={room.bags} wheelchairs={room.wheelchairs}"
  details += " round-trip={schedule.round_trip}"
  if schedule.back_at > 0 { details += " back={clock_text(schedule.back_at)}" }
  periods = schedule.time_off.periods
  if not periods.is_empty() {
    details += " off={periods.map(period => period.text()).join(",")}"
  }

  @rows["VAN {van}"] = details
}

fn View.add_run(edit self, board: Board, run: RunId, departure: Departure, has_left: Bool) {
  load = board.roster.load(run)
  @rows["RUN {run}"] = "{if has_left { "left" } else { "leaves" }}={clock_text(departure.leaves)}"
    + " seats={load.seats} bags={load.bags} wheelchairs={load.wheelchairs}"
}

fn View.add_delegate(edit self, board: Board, name: Name, leaves: Time?) {
  delegate = board.roster.delegates[name]
  var details = "run={delegate.run.map(run => run.text()) else "none"} flight={delegate.flight}"
  details += " ready={clock_text(delegate.ready)} bags={delegate.needs.bags}"
  if delegate.needs.uses_wheelchair { details += " wheelchair" }
  if leaves is some(time) and board.day is some(day) and time - delegate.ready > day.wait_limit {
    details += " late"
  }

  if delegate.has_boarded { details += " boarded" }
  if board.transfers.pending.has(name) { details += " pending" }
  @rows["DELEGATE {name}"] = details
}

fn View.add_transfer(edit self, board: Board, name: Name) {
  transfer = board.transfers.pending[name]
  @rows["TRANSFER {name}"] = "number={transfer.number} from={transfer.from} to={transfer.to}"
    + " awaiting={transfer.awaiting.join(",")}"
}

fn View.add_flight(edit self, flight: Name, due: Time) {
  @rows["FLIGHT {flight}"] = "due={clock_text(due)}"
}

pub fn View.text(self) -> Text { @rows.map((key, details) => "{key} {details}\n").join("") }

// Returns the lines that turn a mirror of `earlier` into one of this view.
pub fn View.changes_since(self, earlier: View, sends_every_row: Bool = false) -> Text {
  var lines = ""
  for key, _ in earlier.rows {
    if not @rows.has(key) { lines.add("- {key}\n") }
  }

  for key, details in @rows {
    if sends_every_row or earlier.rows.get(key) != details { lines.add("+ {key} {details}\n") }
  }

  lines
}
