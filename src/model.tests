// A plain model of the rules in README.md and NOTES.md. It works from the rows that a client is
// sent, and calls none of the board's or the planner's code, so that one slip can't change both.
import ./access { Role }
import ./rows {
  awaiting, coming, delegates, field, has_flag, is_next, minutes, Mirror, number, number_field,
  periods, ready_times, riders, time_field, time_of, van_of,
}
import ./terms { Name }

pub const vans: List<Str> = ["red", "blue", "green", "gold"]

// What DAY last said, in minutes. No row shows it.
pub data Day { offset: Int = 0, wait_limit: Int = 30 }

pub fn parse_day(offset: Str, wait_limit: Str) -> Day {
  Day { offset: minutes(offset[1..]), wait_limit: number(wait_limit) }
}

// ## Room

pub fn holds(limits: Str, aboard: [Text]) -> Bool {
  wheelchairs = aboard.count(rider => has_flag(rider, "wheelchair"))
  wheelchairs <= number_field(limits, "wheelchairs")
    and aboard.size - wheelchairs <= number_field(limits, "seats")
    and aboard.sum(rider => number_field(rider, "bags")) <= number_field(limits, "bags")
}

pub fn could_carry(board: Mirror, bags: Int, uses_wheelchair: Bool) -> Bool {
  place = if uses_wheelchair { "wheelchairs" } else { "seats" }
  board.any((key, limits) => {
    key.starts_with("VAN ")
      and number_field(limits, place) > 0
      and number_field(limits, "bags") >= bags
  })
}

// Returns the board with a VAN's numbers in that van's row, and nothing else changed.
pub fn corrected(board: Mirror, words: [Str]) -> Mirror {
  key = "VAN {words[1]}"
  var row = "seats={words[2]} bags={words[3]} wheelchairs={words[4]} round-trip={words[5]}"
  if board.get(key) is some(was) {
    for word in was.words().list()[4..] { row += " {word}" }
  }

  var changed = copy board
  changed[key] = row
  changed
}

// ## Times

fn is_off(limits: Str, time: Int) -> Bool {
  periods(limits).any(((from, until)) => from <= time < until)
}

// No run leaves during time off, and only one that someone has boarded is on the road then.
pub fn may_leave(board: Mirror, run: Str, time: Int) -> Bool {
  limits = board["VAN {run.cut('/').0}"]
  back = time + number_field(limits, "round-trip")
  not is_off(limits, time)
    and (not periods(limits).any(((from, _)) => time < from < back)
      or riders(board, run).any(rider => has_flag(rider, "boarded")))
}

// Returns how long each rider would wait, if every van kept its runs and left as soon as it could.
pub fn least_waits(board: Mirror, ready: Map<Text, Int>, now: Int) -> Map<Text, Int> {
  var waits = Map<Text, Int>()
  for van in vans {
    limits = board.get("VAN {van}") else continue
    var free_at = max(now, time_field(limits, "back"))
    for run in coming(board, van) {
      aboard = ready.filter((key, _) => field(board[key], "run") == run)
      out = max(free_at, aboard.values().max() else panic("a run has a passenger"))
      choices = [out] + periods(limits).map(((_, until)) => max(until, out))
      leaves = choices.filter(time => may_leave(board, run, time)).min() else panic("it all ends")
      for key, time in aboard { waits[key] = leaves - time }

      free_at = leaves + number_field(limits, "round-trip")
    }
  }

  waits
}

// Whether one of a van's runs has been brought from after a period to before it.
pub fn passes_period(before: Mirror, after: Mirror, van: Str) -> Bool {
  coming(after, van).any(run => periods(after["VAN {van}"])
    .any(((from, until)) => { time_of(after, run) < from and until <= time_of(before, run) }))
}

// Whether the notes have a command time this van's runs to leave as soon as they can. A DAY may
// too.
pub fn retimes(before: Mirror, after: Mirror, words: [Str], van: Str) -> Bool {
  match words {
    ["ON", subject, _] => subject == van
    ["OFF", subject, from, until] => subject == van
      and periods(before["VAN {van}"]).any(was => was.0 == minutes(from) and minutes(until) < was.1)
    ["BOARD", _, run] => run.cut('/').0 == van and passes_period(before, after, van)
    else => false
  }
}

// ## Delays

pub fn is_delayed(rider: Str, flight: Str) -> Bool {
  field(rider, "flight") == flight and not has_flag(rider, "boarded")
}

// Returns when each delegate should be ready after a delay.
pub fn ready_after_delay(
  board: Mirror,
  flight: Str,
  due: Int,
  held: Map<Text, Int>,
) -> Map<Text, Int> {
  var ready = ready_times(board)
  for key, rider in delegates(board) {
    if is_delayed(rider, flight) { ready[key] = max(due, held.get(key[9..]) else 0) }
  }

  ready
}

// Whether the vans could keep their runs and passengers at these times, with nobody put past the
// waiting limit, or further past it than they were. Those whom the report is about can't be past it
// at all on a van that has time off.
pub fn delay_fits(
  board: Mirror,
  ready: Map<Text, Int>,
  about: [Text],
  now: Int,
  wait_limit: Int,
) -> Bool {
  waited = least_waits(board, ready_times(board), now)
  least_waits(board, ready, now).all((key, wait) => {
    has_time_off = van_of(board[key]) is some(van) and not periods(board["VAN {van}"]).is_empty()
    wait <= wait_limit or (wait <= waited[key] and not (about.has(key) and has_time_off))
  })
}

// ## Drivers

pub fn driver_of(van: Str) -> Role { :driver(Name.of(van) else panic("that's a van's name")) }

pub fn drives(role: Role, van: Str) -> Bool { role == driver_of(van) }

// Returns the coordinator's rows that a van's driver should see.
pub fn rows_for_driver(board: Mirror, van: Str) -> Mirror {
  board.filter((key, details) => match key.cut(' ') {
    ("VAN" | "RUN", some(id)) => id.cut('/').0 == van
    ("DELEGATE", _) => van_of(details) == van
    ("TRANSFER", some(name)) =>
      field(details, "from") == van or field(details, "to") == van or awaiting(board, name).has(van)
    else => false
  })
}

// ## Replies

// Works out the reply from just the rows that the sender is shown. So a valid command has to be
// accepted, and a refusal can't tell a driver anything new.
pub fn expected_reply(seen: Mirror, words: [Str], day: Day, now: Int) -> Str {
  match words {
    ["DAY", _, offset, limit] => {
      moves_start = parse_day(offset, limit).offset != day.offset
      is_refused = moves_start and seen.any((_, row) => has_flag(row, "boarded"))
      if is_refused { "ERR boarded" } else { "OK" }
    }
    ["REBOOK", name, flight] => {
      row = seen.get("DELEGATE {name}") else return "ERR missing"
      if not seen.has("FLIGHT {flight}") { return "ERR missing" }
      if has_flag(row, "boarded") { "ERR boarded" } else { "OK" }
    }
    ["VAN", van, ..] => {
      board = corrected(seen, words)
      has_room = coming(board, van).all(run => {
        all = riders(board, run)
        holds(board["VAN {van}"], all.filter(row => has_flag(row, "boarded")))
          and all.all(
            row => could_carry(board, number_field(row, "bags"), has_flag(row, "wheelchair"))
          )
      })

      if has_room { "OK" } else { "ERR in_use" }
    }
    ["DELEGATE", name, ..] if seen.has("DELEGATE {name}") => "ERR exists"
    ["DELEGATE", name, ..] if seen.has("TRANSFER {name}") => "ERR pending"
    ["CANCEL" | "BAGS", name, ..] => {
      row = seen.get("DELEGATE {name}") else return "ERR missing"
      if has_flag(row, "boarded") { return "ERR boarded" }
      if words[0] == "CANCEL" or van_of(row) is none { return "OK" }
      has_van = could_carry(seen, number(words[2]), has_flag(row, "wheelchair"))
      if has_van { "OK" } else { "ERR no_van" }
    }
    ["BOARD", name, run] => {
      row = seen.get("DELEGATE {name}") else return "ERR missing"
      is_on_run = field(row, "run") == run
      if has_flag(row, "boarded") {
        return if is_on_run { "OK" } else { "ERR boarded" }
      }

      if not is_on_run { return "ERR wrong_run" }
      if not is_next(seen, run) { return "ERR not_next" }
      if is_off(seen["VAN {run.cut('/').0}"], now) { "ERR off" } else { "OK" }
    }
    ["DEPART", run] => {
      if not seen.has("VAN {run.cut('/').0}") { return "ERR missing" }
      if field(seen.get("RUN {run}") else "", "left") is not none { return "OK" }
      if not is_next(seen, run) { return "ERR not_next" }
      if riders(seen, run).any(row => has_flag(row, "boarded")) { "OK" } else { "ERR empty" }
    }
    ["BACK", van, _] if not seen.has("VAN {van}") => "ERR missing"
    ["OFF" | "ON", van, from, ..] => {
      all = periods(seen.get("VAN {van}") else return "ERR missing")
      if all.any(period => period.0 == minutes(from)) { return "OK" }
      if words[0] == "ON" { return "ERR missing" }
      if all.size == 10 { "ERR full" } else { "OK" }
    }
    ["ACK", name, quoted] => {
      row = seen.get("TRANSFER {name}") else return "ERR missing"
      if field(row, "number") == quoted { "OK" } else { "ERR stale" }
    }
    else => "OK"
  }
}

// Whether an accepted command only says again what the board already has.
pub fn is_repeat(before: Mirror, words: [Str], day: Day) -> Bool {
  match words {
    ["BOARD", name, _] => has_flag(before["DELEGATE {name}"], "boarded")
    ["DEPART", run] => field(before["RUN {run}"], "left") is not none
    ["DAY", _, offset, limit] => parse_day(offset, limit) == day
    ["REBOOK", name, flight] => field(before["DELEGATE {name}"], "flight") == flight
    ["OFF", van, from, until] => periods(before["VAN {van}"]).has((minutes(from), minutes(until)))
    ["VAN", ..] => corrected(before, words) == before
    else => false
  }
}
