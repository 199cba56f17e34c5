// Checks a board's rows against the model, after a command of a generated day.
import ./access { Role }
import ./model {
  corrected, could_carry, drives, holds, least_waits, may_leave, passes_period, vans,
}
import ./rows {
  awaiting, coming, delegates, field, has_flag, minutes, Mirror, number, number_field, periods,
  planned_wait, ready_times, riders, run_of_each, time_field, time_of, transfers, van_of,
}

// ## After every command

pub fn check_plan(board: Mirror, now: Int, wait_limit: Int) {
  for van in vans {
    limits = board.get("VAN {van}") else continue
    var free_at = max(now, time_field(limits, "back"))
    for at, run in coming(board, van) {
      aboard = riders(board, run)
      expect holds(limits, aboard)
      expect at == 0 or not aboard.any(rider => has_flag(rider, "boarded"))

      leaves = time_field(board["RUN {run}"], "leaves")
      expect leaves >= free_at and aboard.all(rider => time_field(rider, "ready") <= leaves)
      expect may_leave(board, run, leaves)
      for rider in aboard {
        expect has_flag(rider, "late") == (leaves - time_field(rider, "ready") > wait_limit)
      }

      free_at = leaves + number_field(limits, "round-trip")
    }
  }

  // A run's time keeps nobody past the limit who needn't be.
  for key, least in least_waits(board, ready_times(board), now) {
    expect planned_wait(board, key) <= max(wait_limit, least)
  }

  for _, details in delegates(board) {
    has_run = board.has("RUN {field(details, "run") else ""}")
    expect has_run or field(details, "run") == "none"
    if has_run and field(board["RUN {field(details, "run") else ""}"], "left") is not none {
      continue
    }

    expect has_run
      == could_carry(board, number_field(details, "bags"), has_flag(details, "wheelchair"))
  }
}

pub fn check_change(before: Mirror, after: Mirror, line: Str) {
  for key, was in delegates(before) {
    if has_flag(was, "boarded") { expect field(after[key], "run") == field(was, "run") }
    now = after.get(key) else {
      expect line == "CANCEL {key[9..]}"
      continue
    }

    if van_of(was) is none or van_of(now) == van_of(was) { continue }
    expect has_flag(now, "pending")
    for van in [van_of(was), van_of(now)] { expect awaiting(after, key[9..]).has(van else "") }
  }
}

// Only a report about a van changes when it's due back.
pub fn check_returns(before: Mirror, after: Mirror, words: [Str], now: Int) {
  for van in vans {
    was = before.get("VAN {van}") else continue
    expected = match words {
      ["BACK", subject, time] if subject == van => minutes(time)
      ["BOARD", _, run] if run.cut('/').0 == van => min(time_field(was, "back"), now)
      ["DEPART", run] if run.cut('/').0 == van => now + number_field(was, "round-trip")
      else => time_field(was, "back")
    }

    expect time_field(after["VAN {van}"], "back") == expected
  }
}

// Only OFF and ON change a van's periods.
pub fn check_periods(before: Mirror, after: Mirror, words: [Str]) {
  for van in vans {
    var expected = periods(before.get("VAN {van}") else continue)
    if words is ["OFF" | "ON", subject, from, ..] and subject == van {
      expected.retain(period => period.0 != minutes(from))
      if words[0] == "OFF" { expected.push((minutes(from), minutes(words[3]))) }
    }

    expect periods(after["VAN {van}"]) == expected.sorted()
  }
}

// A transfer waits for each of its drivers until that driver acknowledges it, and no longer.
pub fn check_transfers(before: Mirror, after: Mirror, role: Role, line: Str) {
  for key, details in before {
    name = key.strip_prefix("TRANSFER ") else continue
    for van in awaiting(before, name) {
      has_acknowledged = drives(role, van) and match line.words().list() {
        ["ACK", subject, quoted] => subject == name and field(details, "number") == quoted
        ["ACKTO", quoted] => number_field(details, "number") <= number(quoted)
        else => false
      }

      expect awaiting(after, name).has(van) == not has_acknowledged
    }
  }

  for key, details in after {
    if key.starts_with("TRANSFER ") { expect field(details, "awaiting") != "" }
    name = key.strip_prefix("DELEGATE ") else continue
    expect has_flag(details, "pending") == after.has("TRANSFER {name}")
  }
}

// A run of these vans goes sooner than it was shown only if a minute more would put someone past
// the limit, or further past it.
pub fn check_early_runs(before: Mirror, after: Mirror, fleet: [Str], now: Int, wait_limit: Int) {
  for run in fleet.flat_map(van => coming(after, van)) {
    leaves = time_of(after, run)
    if not before.has("RUN {run}") or leaves >= time_of(before, run) { continue }

    ready = ready_times(after)
    var held = copy ready
    for key, _ in ready {
      if field(after[key], "run") == run { held[key] = leaves + 1 }
    }

    helps_someone = least_waits(after, held, now).any((key, wait) => {
      held[key] + wait - ready[key] > max(wait_limit, planned_wait(after, key))
    })

    expect (run, helps_someone) == (run, true)
  }
}

// ## After each kind of command

// Checks a VAN that changed something, and returns what kinds of change it was.
pub fn check_van(
  before: Mirror,
  after: Mirror,
  words: [Str],
  now: Int,
  wait_limit: Int,
) -> List<Text> {
  van = "VAN {words[1]}"
  unrepaired = corrected(before, words)
  expect after[van] == unrepaired[van]
  expect ready_times(after) == ready_times(before)

  var events = List<Text>()
  for key, row in before {
    if field(row, "left") is none { continue }
    expect after[key] == row and riders(after, key[4..]) == riders(before, key[4..])
    if key.starts_with("RUN {words[1]}/") and not holds(after[van], riders(after, key[4..])) {
      events.push("a van is now too small for a run that has left")
    }
  }

  if coming(before, words[1]).any(run => not holds(after[van], riders(before, run))) {
    return events + ["a correction leaves a run too small"]
  }

  waited = least_waits(before, ready_times(before), now)
  waits = least_waits(unrepaired, ready_times(before), now)
  if waits.any((key, wait) => wait > max(wait_limit, waited[key])) {
    return events + ["a longer trip doesn't fit"]
  }

  // Everyone keeps their run, and isn't put any further past the limit for someone who had none.
  waits_after = least_waits(after, ready_times(after), now)
  for key, wait in waits {
    expect field(after[key], "run") == field(before[key], "run")
    expect waits_after[key] <= max(wait_limit, wait)
  }

  expect transfers(after) == transfers(before)
  if waits.any((key, wait) => wait > waited[key]) {
    events.push("a longer trip holds a run, but fits")
  }

  if not coming(before, words[1]).is_empty() and waits_after.size > waits.size {
    events.push("a van with passengers takes someone who had no run")
  }

  events
}

// Checks the times that a boarding gave a van's runs, and returns what it did to them.
pub fn check_boarding(before: Mirror, after: Mirror, van: Str, now: Int, wait_limit: Int) -> Text {
  expect run_of_each(after) == run_of_each(before)

  if passes_period(before, after, van) {
    for key, least in least_waits(after, ready_times(after), now) {
      if van_of(after[key]) == van { expect planned_wait(after, key) == least }
    }

    return "a boarding brings a run before a period"
  }

  // Otherwise the runs keep their times, unless one is overdue or someone would be past the limit.
  still_work = coming(after, van).all(run => {
    was = time_of(before, run)
    was >= now and riders(after, run).all(rider => was - time_field(rider, "ready") <= wait_limit)
  })

  if still_work {
    expect coming(after, van).all(run => time_of(after, run) == time_of(before, run))
  }

  check_early_runs(before, after, [van], now, wait_limit)

  "a boarding brings no run before a period"
}

// Checks an OFF or an ON that changed a period, and returns what kind of change it was.
pub fn check_time_off(
  before: Mirror,
  after: Mirror,
  words: [Str],
  now: Int,
  wait_limit: Int,
) -> Text {
  ready = ready_times(before)
  expect ready_times(after) == ready

  van = "VAN {words[1]}"
  replaced = periods(before[van]).first_where(period => period.0 == minutes(words[2]))
  if words[0] == "ON" or (replaced is some((_, until)) and minutes(words[3]) < until) {
    for key, least in least_waits(after, ready, now) {
      if van_of(after[key]) == words[1] { expect planned_wait(after, key) == least }
    }

    return if words[0] == "ON" { "time off is removed" } else { "time off is shortened" }
  }

  var unrepaired = copy before
  unrepaired[van] = after[van]
  waited = least_waits(before, ready, now)
  waits = least_waits(unrepaired, ready, now)
  if waits.any((key, wait) => wait > max(wait_limit, waited[key])) { return "time off doesn't fit" }

  expect run_of_each(after) == run_of_each(before)
  if waits == waited { "time off holds no run" } else { "time off holds a run, but fits" }
}
