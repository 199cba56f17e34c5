// Plays generated days, and checks the rules in NOTES.md after each step. It reads the board as a
// client would, from the rows that it's sent, and calls none of the planner's code.
import random
import ./access { Role }
import ./generators { clock, random_command, random_correction, random_desk, random_time_off }
import ./model {
  corrected, could_carry, Day, delay_fits, driver_of, drives, expected_reply, holds, is_delayed,
  is_repeat, least_waits, may_leave, parse_day, passes_period, ready_after_delay, retimes,
  rows_for_driver, vans,
}
import ./rows {
  apply, awaiting, coming, delegates, field, has_flag, minutes, Mirror, number, number_field,
  periods, planned_wait, ready_times, riders, run_of_each, shown, time_field, time_of, transfers,
  van_of,
}
import ./view { View }

fn check_plan(board: Mirror, now: Int, wait_limit: Int) {
  for van in vans {
    limits = board.get("VAN {van}") else continue
    var free_at = max(now, time_field(limits, "back"))
    for at, run in coming(board, van) {
      aboard = riders(board, run)
      expect holds(limits, aboard)
      expect at == 0 or not aboard.any(rider => has_flag(rider, "boarded"))

      leaves = time_field(board["RUN {run}"], "leaves")
      expect leaves >= free_at and aboard.all(rider => time_field(rider, "ready") <= leaves)
      expect may_leave(board, run, leaves)
      for rider in aboard {
        expect has_flag(rider, "late") == (leaves - time_field(rider, "ready") > wait_limit)
      }

      free_at = leaves + number_field(limits, "round-trip")
    }
  }

  // A run's time keeps nobody past the limit who needn't be.
  for key, least in least_waits(board, ready_times(board), now) {
    expect planned_wait(board, key) <= max(wait_limit, least)
  }

  for _, details in delegates(board) {
    has_run = board.has("RUN {field(details, "run") else ""}")
    expect has_run or field(details, "run") == "none"
    if has_run and field(board["RUN {field(details, "run") else ""}"], "left") is not none {
      continue
    }

    expect has_run
      == could_carry(board, number_field(details, "bags"), has_flag(details, "wheelchair"))
  }
}

fn check_change(before: Mirror, after: Mirror, line: Str) {
  for key, was in delegates(before) {
    if has_flag(was, "boarded") { expect field(after[key], "run") == field(was, "run") }
    now = after.get(key) else {
      expect line == "CANCEL {key[9..]}"
      continue
    }

    if van_of(was) is none or van_of(now) == van_of(was) { continue }
    expect has_flag(now, "pending")
    for van in [van_of(was), van_of(now)] { expect awaiting(after, key[9..]).has(van else "") }
  }
}

// Only a report about a van changes when it's due back.
fn check_returns(before: Mirror, after: Mirror, words: [Str], now: Int) {
  for van in vans {
    was = before.get("VAN {van}") else continue
    expected = match words {
      ["BACK", subject, time] if subject == van => minutes(time)
      ["BOARD", _, run] if run.cut('/').0 == van => min(time_field(was, "back"), now)
      ["DEPART", run] if run.cut('/').0 == van => now + number_field(was, "round-trip")
      else => time_field(was, "back")
    }

    expect time_field(after["VAN {van}"], "back") == expected
  }
}

// Only OFF and ON change a van's periods.
fn check_periods(before: Mirror, after: Mirror, words: [Str]) {
  for van in vans {
    var expected = periods(before.get("VAN {van}") else continue)
    if words is ["OFF" | "ON", subject, from, ..] and subject == van {
      expected.retain(period => period.0 != minutes(from))
      if words[0] == "OFF" { expected.push((minutes(from), minutes(words[3]))) }
    }

    expect periods(after["VAN {van}"]) == expected.sorted()
  }
}

// A transfer waits for each of its drivers until that driver acknowledges it, and no longer.
fn check_transfers(before: Mirror, after: Mirror, role: Role, line: Str) {
  for key, details in before {
    name = key.strip_prefix("TRANSFER ") else continue
    for van in awaiting(before, name) {
      has_acknowledged = drives(role, van) and match line.words().list() {
        ["ACK", subject, quoted] => subject == name and field(details, "number") == quoted
        ["ACKTO", quoted] => number_field(details, "number") <= number(quoted)
        else => false
      }

      expect awaiting(after, name).has(van) == not has_acknowledged
    }
  }

  for key, details in after {
    if key.starts_with("TRANSFER ") { expect field(details, "awaiting") != "" }
    name = key.strip_prefix("DELEGATE ") else continue
    expect has_flag(details, "pending") == after.has("TRANSFER {name}")
  }
}

// A run of these vans goes sooner than it was shown only if a minute more would put someone past
// the limit, or further past it.
fn check_early_runs(before: Mirror, after: Mirror, fleet: [Str], now: Int, wait_limit: Int) {
  for run in fleet.flat_map(van => coming(after, van)) {
    leaves = time_of(after, run)
    if not before.has("RUN {run}") or leaves >= time_of(before, run) { continue }

    ready = ready_times(after)
    var held = copy ready
    for key, _ in ready {
      if field(after[key], "run") == run { held[key] = leaves + 1 }
    }

    helps_someone = least_waits(after, held, now).any((key, wait) => {
      held[key] + wait - ready[key] > max(wait_limit, planned_wait(after, key))
    })

    expect (run, helps_someone) == (run, true)
  }
}

// Checks an OFF or an ON that changed a period, and returns what kind of change it was.
fn check_time_off(before: Mirror, after: Mirror, words: [Str], now: Int, wait_limit: Int) -> Text {
  ready = ready_times(before)
  expect ready_times(after) == ready

  van = "VAN {words[1]}"
  replaced = periods(before[van]).first_where(period => period.0 == minutes(words[2]))
  if words[0] == "ON" or (replaced is some((_, until)) and minutes(words[3]) < until) {
    for key, least in least_waits(after, ready, now) {
      if van_of(after[key]) == words[1] { expect planned_wait(after, key) == least }
    }

    return if words[0] == "ON" { "time off is removed" } else { "time off is shortened" }
  }

  var unrepaired = copy before
  unrepaired[van] = after[van]
  waited = least_waits(before, ready, now)
  waits = least_waits(unrepaired, ready, now)
  if waits.any((key, wait) => wait > max(wait_limit, waited[key])) { return "time off doesn't fit" }

  expect run_of_each(after) == run_of_each(before)
  if waits == waited { "time off holds no run" } else { "time off holds a run, but fits" }
}

// Checks a VAN that changed something, and returns what kinds of change it was.
fn check_van(before: Mirror, after: Mirror, words: [Str], now: Int, wait_limit: Int) -> List<Text> {
  van = "VAN {words[1]}"
  unrepaired = corrected(before, words)
  expect after[van] == unrepaired[van]
  expect ready_times(after) == ready_times(before)

  var events = List<Text>()
  for key, row in before {
    if field(row, "left") is none { continue }
    expect after[key] == row and riders(after, key[4..]) == riders(before, key[4..])
    if key.starts_with("RUN {words[1]}/") and not holds(after[van], riders(after, key[4..])) {
      events.push("a van is now too small for a run that has left")
    }
  }

  if coming(before, words[1]).any(run => not holds(after[van], riders(before, run))) {
    return events + ["a correction leaves a run too small"]
  }

  waited = least_waits(before, ready_times(before), now)
  waits = least_waits(unrepaired, ready_times(before), now)
  if waits.any((key, wait) => wait > max(wait_limit, waited[key])) {
    return events + ["a longer trip doesn't fit"]
  }

  // Everyone keeps their run, and isn't put any further past the limit for someone who had none.
  waits_after = least_waits(after, ready_times(after), now)
  for key, wait in waits {
    expect field(after[key], "run") == field(before[key], "run")
    expect waits_after[key] <= max(wait_limit, wait)
  }

  expect transfers(after) == transfers(before)
  if waits.any((key, wait) => wait > waited[key]) {
    events.push("a longer trip holds a run, but fits")
  }

  if not coming(before, words[1]).is_empty() and waits_after.size > waits.size {
    events.push("a van with passengers takes someone who had no run")
  }

  events
}

// Checks the times that a boarding gave a van's runs, and returns what it did to them.
fn check_boarding(before: Mirror, after: Mirror, van: Str, now: Int, wait_limit: Int) -> Text {
  expect run_of_each(after) == run_of_each(before)

  if passes_period(before, after, van) {
    for key, least in least_waits(after, ready_times(after), now) {
      if van_of(after[key]) == van { expect planned_wait(after, key) == least }
    }

    return "a boarding brings a run before a period"
  }

  // Otherwise the runs keep their times, unless one is overdue or someone would be past the limit.
  still_work = coming(after, van).all(run => {
    was = time_of(before, run)
    was >= now and riders(after, run).all(rider => was - time_field(rider, "ready") <= wait_limit)
  })

  if still_work {
    expect coming(after, van).all(run => time_of(after, run) == time_of(before, run))
  }

  check_early_runs(before, after, [van], now, wait_limit)

  "a boarding brings no run before a period"
}

// Returns the kinds of thing that happened.
fn play_day(seed: u64) -> Set<Text> {
  var rng = random.new(seed), now = 520, held = Map<Text, Int>(), events = Set<Text>()
  var desk = random_desk(edit rng), day = Day {}
  var views = vans.map(_ => View.empty()), mirrors = vans.map(_ => Map<Text, Text>())
  for _ in 0..48 {
    now += rng.below(12)
    desk.set_clock(0, now)
    before = shown(desk)
    (role, line) = random_command(edit rng, before, now)
    words = line.words().list()
    expected = expected_reply(shown(desk, role), words, day, now)
    reply = desk.send_as(role, line)
    expect "{line}: {reply}" == "{line}: {expected}"
    if reply == "ERR off" { events.add("a boarding is refused for time off") }
    if reply != "OK" { continue }

    events.add(words[0])
    after = shown(desk)
    if is_repeat(before, words, day) {
      expect after == before  // A repeat changes nothing, not even the time of an overdue run.
      continue
    }

    was = day
    if words is ["DAY", _, offset, limit] { day = parse_day(offset, limit) }
    now += day.offset - was.offset

    // Only a report retimes an overdue run.
    if words[0] is not "ACK" | "ACKTO" { check_plan(after, now, day.wait_limit) }
    check_change(before, after, line)
    check_returns(before, after, words, now)
    check_periods(before, after, words)
    check_transfers(before, after, role, line)
    if day.offset == was.offset {
      fleet = vans.filter(van => not retimes(before, after, words, van))
      check_early_runs(before, after, fleet, now, day.wait_limit)
    }

    match words {
      ["BAGS", name, _, time] => held[name] = minutes(time)
      ["CANCEL", name] => _ = held.swap_remove(name)
      ["REBOOK", name, flight] => {
        held.swap_remove(name)
        key = "DELEGATE {name}"
        expect field(after[key], "flight") == flight
        expect field(after[key], "bags") == field(before[key], "bags")
        expect has_flag(after[key], "wheelchair") == has_flag(before[key], "wheelchair")

        var ready = ready_times(before)
        ready[key] = time_field(before["FLIGHT {flight}"], "due")
        expect ready_times(after) == ready
        if delay_fits(before, ready, [key], now, day.wait_limit) {
          expect run_of_each(after) == run_of_each(before)
          events.add("a rebooking fits")
        }

        if van_of(after[key]) != van_of(before[key]) { events.add("a rebooking is a transfer") }
      }
      ["DELAY", flight, due] => {
        ready = ready_after_delay(before, flight, minutes(due), held)
        expect ready_times(after) == ready
        about = delegates(before).filter((_, row) => is_delayed(row, flight)).keys()
        if delay_fits(before, ready, about, now, day.wait_limit) {
          expect run_of_each(after) == run_of_each(before)
          if after.any((_, row) => field(row, "flight") == flight and has_flag(row, "late")) {
            events.add("a delay fits, though its passenger is late")
          }
        } else if delay_fits(before, ready, [], now, day.wait_limit)
            and run_of_each(after) != run_of_each(before) {
          events.add("a delay moves someone who was late already")
        }
      }
      ["DAY", ..] => {
        expect ready_times(after) == ready_times(before)
        if run_of_each(after) != run_of_each(before) { events.add("a corrected day moves someone") }
        if day.offset != was.offset {
          for key, least in least_waits(after, ready_times(after), now) {
            expect planned_wait(after, key) == least
            events.add("the start of the day moves")
          }
        }
      }
      ["BOARD", _, run] =>
        events.add(check_boarding(before, after, run.cut('/').0, now, day.wait_limit))
      ["OFF" | "ON", ..] => events.add(check_time_off(before, after, words, now, day.wait_limit))
      ["ACK", name, _] => {
        expect run_of_each(after) == run_of_each(before)
        if not after.has("TRANSFER {name}") { events.add("a transfer is settled") }
      }
      ["ACKTO", _] => {
        expect run_of_each(after) == run_of_each(before)
        if before.count((key, row) => key.starts_with("TRANSFER ") and after.get(key) != row) > 1 {
          events.add("several transfers are acknowledged at once")
        }
      }
      ["VAN", van, ..] => {
        events.extend(check_van(before, after, words, now, day.wait_limit))
        if before.has("VAN {van}") { events.add("a van is corrected") }
        if run_of_each(before).any((key, run) => run == "none" and van_of(after[key]) == van) {
          events.add("a van takes someone whom no other could")
        }
      }
      else => {}
    }

    for at, own in vans {
      view = View.of(desk.board, driver_of(own))
      apply(edit mirrors[at], view.changes_since(views[at]))
      views[at] = view
      expect mirrors[at] == shown(desk, driver_of(own))
      expect mirrors[at] == rows_for_driver(after, own)
    }
  }

  events
}

test "whatever is reported, the rules hold and each driver's mirror is right" (seed: u64) {
  _ = play_day(seed)
}

test "the generated days reach the cases that they're meant to" {
  var events = Set<Text>()
  for seed in 0..40 { events.add_all(play_day(u64(seed))) }

  for verb in "DAY VAN DELEGATE CANCEL PLAN DELAY REBOOK BAGS BOARD DEPART BACK ACK".words() {
    expect events.has(verb)
  }

  expect events.has("a delay fits, though its passenger is late")
  expect events.has("a delay moves someone who was late already")
  expect events.has("a rebooking fits") and events.has("a rebooking is a transfer")
  expect events.has("a transfer is settled")
  expect events.has("several transfers are acknowledged at once")
  expect events.has("a corrected day moves someone")
  expect events.has("the start of the day moves")
  expect events.has("time off is removed") and events.has("time off is shortened")
  expect events.has("time off doesn't fit") and events.has("time off holds a run, but fits")
  expect events.has("a boarding is refused for time off")
  expect events.has("a van is corrected")
  expect events.has("a van takes someone whom no other could")
}

// The vans are corrected again and again, as they take on passengers, leave and have time off.
// Returns what the corrections did.
fn correct_vans(seed: u64) -> Set<Text> {
  var rng = random.new(seed), now = 520, events = Set<Text>()
  var desk = random_desk(edit rng)
  for _ in 0..12 {
    now += rng.below(25)
    desk.set_clock(0, now)
    board = shown(desk)
    van = rng.choice(vans.filter(it => board.has("VAN {it}"))) else break
    if rng.below(4) == 0 { _ = desk.send(random_time_off(edit rng, board, van, now)) }
    if rng.below(3) == 0 and coming(board, van).first() is some(run) {
      for key, row in delegates(board) {
        if field(row, "run") == run and rng.below(3) != 0 {
          _ = desk.send("BOARD {key[9..]} {run}")
        }
      }

      if rng.below(2) == 0 { _ = desk.send("DEPART {run}") }
    }

    before = shown(desk)
    line = random_correction(edit rng, before, van)
    words = line.words().list()
    reply = desk.send(line)
    expect "{line}: {reply}" == "{line}: {expected_reply(before, words, Day {}, now)}"
    events.add(reply)

    after = shown(desk)
    if reply != "OK" or corrected(before, words) == before {
      expect after == before
      continue
    }

    check_plan(after, now, 30)
    check_change(before, after, line)
    check_transfers(before, after, :coordinator, line)
    check_early_runs(before, after, vans, now, 30)
    events.extend(check_van(before, after, words, now, 30))
  }

  events
}

test "however its vans are corrected, the rules hold" (seed: u64) { _ = correct_vans(seed) }

test "the generated corrections reach the cases that they're meant to" {
  var events = Set<Text>()
  for seed in 0..30 { events.add_all(correct_vans(u64(seed))) }

  expect events.has("ERR in_use")
  expect events.has("a correction leaves a run too small")
  expect events.has("a longer trip doesn't fit")
  expect events.has("a longer trip holds a run, but fits")
  expect events.has("a van is now too small for a run that has left")
  expect events.has("a van with passengers takes someone who had no run")
}

// Each van is given time off from about when one of its runs is due back. Its next run is then held
// up, by the clock or by traffic, and someone boards it. Returns what the boardings did.
fn board_overdue_runs(seed: u64) -> Set<Text> {
  var rng = random.new(seed), events = Set<Text>()
  planned = random_desk(edit rng)
  board = shown(planned)
  for van in vans {
    last = rng.choice(coming(board, van)) else continue
    from = time_of(board, last) + number_field(board["VAN {van}"], "round-trip") + rng.below(10)
    until = if rng.below(3) == 0 { "47:59" } else { clock(from + 1 + rng.below(60)) }
    now = time_of(board, coming(board, van)[0]) + rng.below(15)

    var desk = copy planned
    desk.send_all(["OFF {van} {clock(from)} {until}", "FLIGHT other 15:00"])
    if rng.below(3) == 0 { desk.send_all(["BACK {van} {clock(now + rng.below(20))}"]) }
    desk.set_clock(0, now)
    if rng.below(4) != 0 { desk.send_all(["DELAY other 15:05"]) }

    before = shown(desk)
    run = coming(before, van).first() else continue
    rider = rng.choice(before.filter((_, row) => field(row, "run") == run).keys()) else continue
    desk.send_all(["BOARD {rider[9..]} {run}"])
    check_plan(shown(desk), now, 30)
    events.add(check_boarding(before, shown(desk), van, now, 30))
  }

  events
}

test "a run that a boarding brings before a period keeps nobody on its van waiting" (seed: u64) {
  _ = board_overdue_runs(seed)
}

test "the generated boardings reach both cases" {
  var events = Set<Text>()
  for seed in 0..10 { events.add_all(board_overdue_runs(u64(seed))) }

  expect events.has("a boarding brings a run before a period")
  expect events.has("a boarding brings no run before a period")
}
