// Checks a board's rows against the model, after a command of a generated day.
import ./access { Role }
import ./model {
  corrected, could_carry, delay_fits, drives, holds, is_delayed, least_waits, may_leave,
  passes_period, ready_after_delay, retimes, vans,
}
import ./rows {
  awaiting, coming, delegates, field, has_flag, minutes, Mirror, number, number_field, periods,
  planned_wait, ready_times, riders, run_of_each, time_field, time_of, transfers, van_of,
}

// A command that was accepted and wasn't a repeat, with the coordinator's rows on each side of it.
pub data Step {
  role: Role = :coordinator,
  line: Text,
  before: Mirror,
  after: Mirror,
  now: Int,
  wait_limit: Int = 30,
  moves_start: Bool = false,     // Whether it's a DAY that moves the start of the day.
  held: Map<Text, Int> = Map(),  // Each delegate's time from BAGS, which no row shows.
}

// Returns the kinds of thing that happened.
pub fn check_step(step: Step) -> List<Text> {
  Step { role, line, before, after, now, wait_limit, .. } = step
  words = line.words().list()

  // Only a report retimes an overdue run.
  if words[0] is not "ACK" | "ACKTO" { check_plan(after, now, wait_limit) }
  check_change(before, after, line)
  check_returns(before, after, words, now)
  check_periods(before, after, words)
  check_transfers(before, after, role, line)
  if not step.moves_start {
    check_early_runs(step, vans.filter(van => not retimes(before, after, words, van)))
  }

  match words {
    ["DAY", ..] => check_day(step)
    ["VAN", ..] => check_van(step, words) + van_events(step, words[1])
    ["DELAY", flight, due] => check_delay(step, flight, minutes(due))
    ["REBOOK", name, flight] => check_rebooking(step, name, flight)
    ["BOARD", _, run] => [check_boarding(step, run.cut('/').0)]
    ["OFF" | "ON", ..] => [check_time_off(step, words)]
    ["ACK" | "ACKTO", ..] => check_acknowledgment(step, words)
    else => []
  }
}

// ## After every command

fn check_plan(board: Mirror, now: Int, wait_limit: Int) {
  for van in vans {
    limits = board.get("VAN {van}") else continue
    var free_at = max(now, time_field(limits, "back"))
    for at, run in coming(board, van) {
      aboard = riders(board, run)
      expect holds(limits, aboard)
      expect at == 0 or not aboard.any(rider => has_flag(rider, "boarded"))

      leaves = time_field(board["RUN {run}"], "leaves")
      expect leaves >= free_at and aboard.all(rider => time_field(rider, "ready") <= leaves)
      expect may_leave(board, run, leaves)
      for rider in aboard {
        expect has_flag(rider, "late") == (leaves - time_field(rider, "ready") > wait_limit)
      }

      free_at = leaves + number_field(limits, "round-trip")
    }
  }

  // A run's time keeps nobody past the limit who needn't be.
  for key, least in least_waits(board, ready_times(board), now) {
    expect planned_wait(board, key) <= max(wait_limit, least)
  }

  for _, details in delegates(board) {
    has_run = board.has("RUN {field(details, "run") else ""}")
    expect has_run or field(details, "run") == "none"
    if has_run and field(board["RUN {field(details, "run") else ""}"], "left") is not none {
      continue
    }

    expect has_run
      == could_carry(board, number_field(details, "bags"), has_flag(details, "wheelchair"))
  }
}

fn check_change(before: Mirror, after: Mirror, line: Str) {
  for key, was in delegates(before) {
    if has_flag(was, "boarded") { expect field(after[key], "run") == field(was, "run") }
    now = after.get(key) else {
      expect line == "CANCEL {key[9..]}"
      continue
    }

    if van_of(was) is none or van_of(now) == van_of(was) { continue }
    expect has_flag(now, "pending")
    for van in [van_of(was), van_of(now)] { expect awaiting(after, key[9..]).has(van else "") }
  }
}

// Only a report about a van changes when it's due back.
fn check_returns(before: Mirror, after: Mirror, words: [Str], now: Int) {
  for van in vans {
    was = before.get("VAN {van}") else continue
    expected = match words {
      ["BACK", subject, time] if subject == van => minutes(time)
      ["BOARD", _, run] if run.cut('/').0 == van => min(time_field(was, "back"), now)
      ["DEPART", run] if run.cut('/').0 == van => now + number_field(was, "round-trip")
      else => time_field(was, "back")
    }

    expect time_field(after["VAN {van}"], "back") == expected
  }
}

// Only OFF and ON change a van's periods.
fn check_periods(before: Mirror, after: Mirror, words: [Str]) {
  for van in vans {
    var expected = periods(before.get("VAN {van}") else continue)
    if words is ["OFF" | "ON", subject, from, ..] and subject == van {
      expected.retain(period => period.0 != minutes(from))
      if words[0] == "OFF" { expected.push((minutes(from), minutes(words[3]))) }
    }

    expect periods(after["VAN {van}"]) == expected.sorted()
  }
}

// A transfer waits for each of its drivers until that driver acknowledges it, and no longer.
fn check_transfers(before: Mirror, after: Mirror, role: Role, line: Str) {
  for key, details in before {
    name = key.strip_prefix("TRANSFER ") else continue
    for van in awaiting(before, name) {
      has_acknowledged = drives(role, van) and match line.words().list() {
        ["ACK", subject, quoted] => subject == name and field(details, "number") == quoted
        ["ACKTO", quoted] => number_field(details, "number") <= number(quoted)
        else => false
      }

      expect awaiting(after, name).has(van) == not has_acknowledged
    }
  }

  for key, details in after {
    if key.starts_with("TRANSFER ") { expect field(details, "awaiting") != "" }
    name = key.strip_prefix("DELEGATE ") else continue
    expect has_flag(details, "pending") == after.has("TRANSFER {name}")
  }
}

// A run of these vans goes sooner than it was shown only if a minute more would put someone past
// the limit, or further past it.
fn check_early_runs(step: Step, fleet: [Str]) {
  Step { before, after, now, wait_limit, .. } = step
  for run in fleet.flat_map(van => coming(after, van)) {
    leaves = time_of(after, run)
    if not before.has("RUN {run}") or leaves >= time_of(before, run) { continue }

    ready = ready_times(after)
    var held = copy ready
    for key, _ in ready {
      if field(after[key], "run") == run { held[key] = leaves + 1 }
    }

    helps_someone = least_waits(after, held, now).any((key, wait) => {
      held[key] + wait - ready[key] > max(wait_limit, planned_wait(after, key))
    })

    expect (run, helps_someone) == (run, true)
  }
}

// ## After each kind of command

fn check_day(step: Step) -> List<Text> {
  Step { before, after, now, .. } = step
  expect ready_times(after) == ready_times(before)

  var events = List<Text>()
  if run_of_each(after) != run_of_each(before) { events.push("a corrected day moves someone") }
  if step.moves_start {
    for key, least in least_waits(after, ready_times(after), now) {
      expect planned_wait(after, key) == least
      events.push_unique("the start of the day moves")
    }
  }

  events
}

// Checks a VAN that changed something, and returns what kinds of change it was.
fn check_van(step: Step, words: [Str]) -> List<Text> {
  Step { before, after, now, wait_limit, .. } = step
  van = "VAN {words[1]}"
  unrepaired = corrected(before, words)
  expect after[van] == unrepaired[van]
  expect ready_times(after) == ready_times(before)

  var events = List<Text>()
  for key, row in before {
    if field(row, "left") is none { continue }
    expect after[key] == row and riders(after, key[4..]) == riders(before, key[4..])
    if key.starts_with("RUN {words[1]}/") and not holds(after[van], riders(after, key[4..])) {
      events.push("a van is now too small for a run that has left")
    }
  }

  if coming(before, words[1]).any(run => not holds(after[van], riders(before, run))) {
    return events + ["a correction leaves a run too small"]
  }

  waited = least_waits(before, ready_times(before), now)
  waits = least_waits(unrepaired, ready_times(before), now)
  if waits.any((key, wait) => wait > max(wait_limit, waited[key])) {
    return events + ["a longer trip doesn't fit"]
  }

  // Everyone keeps their run, and isn't put any further past the limit for someone who had none.
  waits_after = least_waits(after, ready_times(after), now)
  for key, wait in waits {
    expect field(after[key], "run") == field(before[key], "run")
    expect waits_after[key] <= max(wait_limit, wait)
  }

  expect transfers(after) == transfers(before)
  if waits.any((key, wait) => wait > waited[key]) {
    events.push("a longer trip holds a run, but fits")
  }

  if not coming(before, words[1]).is_empty() and waits_after.size > waits.size {
    events.push("a van with passengers takes someone who had no run")
  }

  events
}

fn van_events(step: Step, van: Str) -> List<Text> {
  var events = List<Text>()
  if step.before.has("VAN {van}") { events.push("a van is corrected") }
  if run_of_each(step.before).any((key, run) => run == "none" and van_of(step.after[key]) == van) {
    events.push("a van takes someone whom no other could")
  }

  events
}

fn check_delay(step: Step, flight: Str, due: Int) -> List<Text> {
  Step { before, after, now, wait_limit, .. } = step
  ready = ready_after_delay(before, flight, due, step.held)
  expect ready_times(after) == ready

  about = delegates(before).filter((_, row) => is_delayed(row, flight)).keys()
  if delay_fits(before, ready, about, now, wait_limit) {
    expect run_of_each(after) == run_of_each(before)
    if after.any((_, row) => field(row, "flight") == flight and has_flag(row, "late")) {
      return ["a delay fits, though its passenger is late"]
    }
  } else if delay_fits(before, ready, [], now, wait_limit)
      and run_of_each(after) != run_of_each(before) {
    return ["a delay moves someone who was late already"]
  }

  []
}

fn check_rebooking(step: Step, name: Str, flight: Str) -> List<Text> {
  Step { before, after, now, wait_limit, .. } = step
  key = "DELEGATE {name}"
  expect field(after[key], "flight") == flight
  expect field(after[key], "bags") == field(before[key], "bags")
  expect has_flag(after[key], "wheelchair") == has_flag(before[key], "wheelchair")

  var ready = ready_times(before)
  ready[key] = time_field(before["FLIGHT {flight}"], "due")
  expect ready_times(after) == ready
  if delay_fits(before, ready, [key], now, wait_limit) {
    expect run_of_each(after) == run_of_each(before)
    return ["a rebooking fits"]
  }

  if van_of(after[key]) != van_of(before[key]) { ["a rebooking is a transfer"] } else { [] }
}

// Checks the times that a boarding gave a van's runs, and returns what it did to them.
fn check_boarding(step: Step, van: Str) -> Text {
  Step { before, after, now, wait_limit, .. } = step
  expect run_of_each(after) == run_of_each(before)

  if passes_period(before, after, van) {
    for key, least in least_waits(after, ready_times(after), now) {
      if van_of(after[key]) == van { expect planned_wait(after, key) == least }
    }

    return "a boarding brings a run before a period"
  }

  // Otherwise the runs keep their times, unless one is overdue or someone would be past the limit.
  still_work = coming(after, van).all(run => {
    was = time_of(before, run)
    was >= now and riders(after, run).all(rider => was - time_field(rider, "ready") <= wait_limit)
  })

  if still_work {
    expect coming(after, van).all(run => time_of(after, run) == time_of(before, run))
  }

  check_early_runs(step, [van])

  "a boarding brings no run before a period"
}

// Checks an OFF or an ON that changed a period, and returns what kind of change it was.
fn check_time_off(step: Step, words: [Str]) -> Text {
  Step { before, after, now, wait_limit, .. } = step
  ready = ready_times(before)
  expect ready_times(after) == ready

  van = "VAN {words[1]}"
  replaced = periods(before[van]).first_where(period => period.0 == minutes(words[2]))
  if words[0] == "ON" or (replaced is some((_, until)) and minutes(words[3]) < until) {
    for key, least in least_waits(after, ready, now) {
      if van_of(after[key]) == words[1] { expect planned_wait(after, key) == least }
    }

    return if words[0] == "ON" { "time off is removed" } else { "time off is shortened" }
  }

  var unrepaired = copy before
  unrepaired[van] = after[van]
  waited = least_waits(before, ready, now)
  waits = least_waits(unrepaired, ready, now)
  if waits.any((key, wait) => wait > max(wait_limit, waited[key])) { return "time off doesn't fit" }

  expect run_of_each(after) == run_of_each(before)
  if waits == waited { "time off holds no run" } else { "time off holds a run, but fits" }
}

fn check_acknowledgment(step: Step, words: [Str]) -> List<Text> {
  Step { before, after, .. } = step
  expect run_of_each(after) == run_of_each(before)

  changed = transfers(before).count((key, row) => after.get(key) != row)
  match words {
    ["ACK", name, _] if not after.has("TRANSFER {name}") => ["a transfer is settled"]
    ["ACKTO", _] if changed > 1 => ["several transfers are acknowledged at once"]
    else => []
  }
}
