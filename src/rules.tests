// Plays generated days, and checks the rules in NOTES.md after each step. It reads the board as a
// client would, from the rows that it's sent, and calls none of the planner's code.
import random
import ./checks {
  check_boarding, check_change, check_early_runs, check_periods, check_plan, check_returns,
  check_time_off, check_transfers, check_van,
}
import ./generators { clock, random_command, random_correction, random_desk, random_time_off }
import ./model {
  corrected, Day, delay_fits, driver_of, expected_reply, is_delayed, is_repeat, least_waits,
  parse_day, ready_after_delay, retimes, rows_for_driver, vans,
}
import ./rows {
  apply, coming, delegates, field, has_flag, minutes, number_field, planned_wait, ready_times,
  run_of_each, shown, time_field, time_of, van_of,
}
import ./view { View }

// Returns the kinds of thing that happened.
fn play_day(seed: u64) -> Set<Text> {
  var rng = random.new(seed), now = 520, held = Map<Text, Int>(), events = Set<Text>()
  var desk = random_desk(edit rng), day = Day {}
  var views = vans.map(_ => View.empty()), mirrors = vans.map(_ => Map<Text, Text>())
  for _ in 0..48 {
    now += rng.below(12)
    desk.set_clock(0, now)
    before = shown(desk)
    (role, line) = random_command(edit rng, before, now)
    words = line.words().list()
    expected = expected_reply(shown(desk, role), words, day, now)
    reply = desk.send_as(role, line)
    expect "{line}: {reply}" == "{line}: {expected}"
    if reply == "ERR off" { events.add("a boarding is refused for time off") }
    if reply != "OK" { continue }

    events.add(words[0])
    after = shown(desk)
    if is_repeat(before, words, day) {
      expect after == before  // A repeat changes nothing, not even the time of an overdue run.
      continue
    }

    was = day
    if words is ["DAY", _, offset, limit] { day = parse_day(offset, limit) }
    now += day.offset - was.offset

    // Only a report retimes an overdue run.
    if words[0] is not "ACK" | "ACKTO" { check_plan(after, now, day.wait_limit) }
    check_change(before, after, line)
    check_returns(before, after, words, now)
    check_periods(before, after, words)
    check_transfers(before, after, role, line)
    if day.offset == was.offset {
      fleet = vans.filter(van => not retimes(before, after, words, van))
      check_early_runs(before, after, fleet, now, day.wait_limit)
    }

    match words {
      ["BAGS", name, _, time] => held[name] = minutes(time)
      ["CANCEL", name] => _ = held.swap_remove(name)
      ["REBOOK", name, flight] => {
        held.swap_remove(name)
        key = "DELEGATE {name}"
        expect field(after[key], "flight") == flight
        expect field(after[key], "bags") == field(before[key], "bags")
        expect has_flag(after[key], "wheelchair") == has_flag(before[key], "wheelchair")

        var ready = ready_times(before)
        ready[key] = time_field(before["FLIGHT {flight}"], "due")
        expect ready_times(after) == ready
        if delay_fits(before, ready, [key], now, day.wait_limit) {
          expect run_of_each(after) == run_of_each(before)
          events.add("a rebooking fits")
        }

        if van_of(after[key]) != van_of(before[key]) { events.add("a rebooking is a transfer") }
      }
      ["DELAY", flight, due] => {
        ready = ready_after_delay(before, flight, minutes(due), held)
        expect ready_times(after) == ready
        about = delegates(before).filter((_, row) => is_delayed(row, flight)).keys()
        if delay_fits(before, ready, about, now, day.wait_limit) {
          expect run_of_each(after) == run_of_each(before)
          if after.any((_, row) => field(row, "flight") == flight and has_flag(row, "late")) {
            events.add("a delay fits, though its passenger is late")
          }
        } else if delay_fits(before, ready, [], now, day.wait_limit)
            and run_of_each(after) != run_of_each(before) {
          events.add("a delay moves someone who was late already")
        }
      }
      ["DAY", ..] => {
        expect ready_times(after) == ready_times(before)
        if run_of_each(after) != run_of_each(before) { events.add("a corrected day moves someone") }
        if day.offset != was.offset {
          for key, least in least_waits(after, ready_times(after), now) {
            expect planned_wait(after, key) == least
            events.add("the start of the day moves")
          }
        }
      }
      ["BOARD", _, run] =>
        events.add(check_boarding(before, after, run.cut('/').0, now, day.wait_limit))
      ["OFF" | "ON", ..] => events.add(check_time_off(before, after, words, now, day.wait_limit))
      ["ACK", name, _] => {
        expect run_of_each(after) == run_of_each(before)
        if not after.has("TRANSFER {name}") { events.add("a transfer is settled") }
      }
      ["ACKTO", _] => {
        expect run_of_each(after) == run_of_each(before)
        if before.count((key, row) => key.starts_with("TRANSFER ") and after.get(key) != row) > 1 {
          events.add("several transfers are acknowledged at once")
        }
      }
      ["VAN", van, ..] => {
        events.extend(check_van(before, after, words, now, day.wait_limit))
        if before.has("VAN {van}") { events.add("a van is corrected") }
        if run_of_each(before).any((key, run) => run == "none" and van_of(after[key]) == van) {
          events.add("a van takes someone whom no other could")
        }
      }
      else => {}
    }

    for at, own in vans {
      view = View.of(desk.board, driver_of(own))
      apply(edit mirrors[at], view.changes_since(views[at]))
      views[at] = view
      expect mirrors[at] == shown(desk, driver_of(own))
      expect mirrors[at] == rows_for_driver(after, own)
    }
  }

  events
}

test "whatever is reported, the rules hold and each driver's mirror is right" (seed: u64) {
  _ = play_day(seed)
}

test "the generated days reach the cases that they're meant to" {
  var events = Set<Text>()
  for seed in 0..40 { events.add_all(play_day(u64(seed))) }

  for verb in "DAY VAN DELEGATE CANCEL PLAN DELAY REBOOK BAGS BOARD DEPART BACK ACK".words() {
    expect events.has(verb)
  }

  expect events.has("a delay fits, though its passenger is late")
  expect events.has("a delay moves someone who was late already")
  expect events.has("a rebooking fits") and events.has("a rebooking is a transfer")
  expect events.has("a transfer is settled")
  expect events.has("several transfers are acknowledged at once")
  expect events.has("a corrected day moves someone")
  expect events.has("the start of the day moves")
  expect events.has("time off is removed") and events.has("time off is shortened")
  expect events.has("time off doesn't fit") and events.has("time off holds a run, but fits")
  expect events.has("a boarding is refused for time off")
  expect events.has("a van is corrected")
  expect events.has("a van takes someone whom no other could")
}

// The vans are corrected again and again, as they take on passengers, leave and have time off.
// Returns what the corrections did.
fn correct_vans(seed: u64) -> Set<Text> {
  var rng = random.new(seed), now = 520, events = Set<Text>()
  var desk = random_desk(edit rng)
  for _ in 0..12 {
    now += rng.below(25)
    desk.set_clock(0, now)
    board = shown(desk)
    van = rng.choice(vans.filter(it => board.has("VAN {it}"))) else break
    if rng.below(4) == 0 { _ = desk.send(random_time_off(edit rng, board, van, now)) }
    if rng.below(3) == 0 and coming(board, van).first() is some(run) {
      for key, row in delegates(board) {
        if field(row, "run") == run and rng.below(3) != 0 {
          _ = desk.send("BOARD {key[9..]} {run}")
        }
      }

      if rng.below(2) == 0 { _ = desk.send("DEPART {run}") }
    }

    before = shown(desk)
    line = random_correction(edit rng, before, van)
    words = line.words().list()
    reply = desk.send(line)
    expect "{line}: {reply}" == "{line}: {expected_reply(before, words, Day {}, now)}"
    events.add(reply)

    after = shown(desk)
    if reply != "OK" or corrected(before, words) == before {
      expect after == before
      continue
    }

    check_plan(after, now, 30)
    check_change(before, after, line)
    check_transfers(before, after, :coordinator, line)
    check_early_runs(before, after, vans, now, 30)
    events.extend(check_van(before, after, words, now, 30))
  }

  events
}

test "however its vans are corrected, the rules hold" (seed: u64) { _ = correct_vans(seed) }

test "the generated corrections reach the cases that they're meant to" {
  var events = Set<Text>()
  for seed in 0..30 { events.add_all(correct_vans(u64(seed))) }

  expect events.has("ERR in_use")
  expect events.has("a correction leaves a run too small")
  expect events.has("a longer trip doesn't fit")
  expect events.has("a longer trip holds a run, but fits")
  expect events.has("a van is now too small for a run that has left")
  expect events.has("a van with passengers takes someone who had no run")
}

// Each van is given time off from about when one of its runs is due back. Its next run is then held
// up, by the clock or by traffic, and someone boards it. Returns what the boardings did.
fn board_overdue_runs(seed: u64) -> Set<Text> {
  var rng = random.new(seed), events = Set<Text>()
  planned = random_desk(edit rng)
  board = shown(planned)
  for van in vans {
    last = rng.choice(coming(board, van)) else continue
    from = time_of(board, last) + number_field(board["VAN {van}"], "round-trip") + rng.below(10)
    until = if rng.below(3) == 0 { "47:59" } else { clock(from + 1 + rng.below(60)) }
    now = time_of(board, coming(board, van)[0]) + rng.below(15)

    var desk = copy planned
    desk.send_all(["OFF {van} {clock(from)} {until}", "FLIGHT other 15:00"])
    if rng.below(3) == 0 { desk.send_all(["BACK {van} {clock(now + rng.below(20))}"]) }
    desk.set_clock(0, now)
    if rng.below(4) != 0 { desk.send_all(["DELAY other 15:05"]) }

    before = shown(desk)
    run = coming(before, van).first() else continue
    rider = rng.choice(before.filter((_, row) => field(row, "run") == run).keys()) else continue
    desk.send_all(["BOARD {rider[9..]} {run}"])
    check_plan(shown(desk), now, 30)
    events.add(check_boarding(before, shown(desk), van, now, 30))
  }

  events
}

test "a run that a boarding brings before a period keeps nobody on its van waiting" (seed: u64) {
  _ = board_overdue_runs(seed)
}

test "the generated boardings reach both cases" {
  var events = Set<Text>()
  for seed in 0..10 { events.add_all(board_overdue_runs(u64(seed))) }

  expect events.has("a boarding brings a run before a period")
  expect events.has("a boarding brings no run before a period")
}
