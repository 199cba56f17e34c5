// Checks that a repair does its job on crowded mornings, by trying each other place that a delegate
// could have had. It calls none of the planner's code.
import random
import ./desk { Desk, planned_desk }
import ./terms { clock_text, Name, RunId }

// Who is on each of a van's coming runs, in the order that they leave.
type Runs = List<List<Name>>

fn coming_runs(desk: Desk, van: Name) -> Runs {
  manifests = desk.board.roster.manifests()
  desk.board.schedules[van].coming.map(run => manifests[RunId { van, number: run.number }])
}

fn time_of_day(desk: Desk) -> Int {
  day = desk.board.day else panic("the board has a day")
  (desk.now - day.midnight).seconds() / 60
}

// Returns the first time from this one on at which the van's time off would let a run leave.
fn first_allowed(desk: Desk, van: Name, run: [Name], time: Int) -> Int {
  schedule = desk.board.schedules[van]
  is_boarded = run.any(name => desk.board.roster.delegates[name].has_boarded)
  for period in schedule.time_off.periods {
    cuts_in = time < period.from < time + schedule.round_trip
    if period.from <= time < period.until or (cuts_in and not is_boarded) {
      return first_allowed(desk, van, run, period.until)
    }
  }

  time
}

// Returns how far past the limit each rider would wait, if the van left as soon as it could.
fn lateness(desk: Desk, van: Name, runs: Runs) -> Map<Name, Int> {
  delegates = desk.board.roster.delegates
  schedule = desk.board.schedules[van]
  day = desk.board.day else panic("the board has a day")
  var late = Map<Name, Int>()
  var time = max(schedule.back_at, time_of_day(desk))
  for run in runs {
    last_out = run.map(name => delegates[name].ready).max() else continue
    time = first_allowed(desk, van, run, max(time, last_out))
    for name in run {
      late[name] = max(time - delegates[name].ready - day.wait_limit, 0)
    }

    time += schedule.round_trip
  }

  late
}

// Returns the lateness of everyone who is on a coming run.
fn all_lateness(desk: Desk) -> Map<Name, Int> {
  var late = Map<Name, Int>()
  for van, _ in desk.board.schedules {
    for name, minutes in lateness(desk, van, coming_runs(desk, van)) { late[name] = minutes }
  }

  late
}

fn has_room_for(desk: Desk, van: Name, run: [Name]) -> Bool {
  room = desk.board.roster.vans[van]
  needs = run.map(name => desk.board.roster.delegates[name].needs)
  needs.count(it => not it.uses_wheelchair) <= room.seats
    and needs.count(it => it.uses_wheelchair) <= room.wheelchairs
    and needs.sum(it => it.bags) <= room.bags
}

fn has_anyone_aboard(desk: Desk, runs: Runs) -> Bool {
  runs.any(run => run.any(name => desk.board.roster.delegates[name].has_boarded))
}

// Returns how late a delegate would be in each free place on a van. That's a run, old or new, that
// has space for them, and puts nobody else further past the limit.
fn free_places(desk: Desk, name: Name, van: Name) -> List<Int> {
  runs = coming_runs(desk, van)
  others: Runs = runs.map(run => run.filter(other => other != name))
  var choices = List<Runs>()
  for at in 0..=others.size {
    var opened = copy others
    opened.insert(at, [name])
    if at > 0 or not has_anyone_aboard(desk, runs) { choices.push(opened) }
    if at == others.size { break }

    var joined = copy others
    joined[at].push(name)
    choices.push(joined)
  }

  was = lateness(desk, van, runs)
  choices.filter_map(choice => {
    late = lateness(desk, van, choice)
    is_free = choice.all(run => has_room_for(desk, van, run))
      and late.all((other, minutes) => other == name or minutes <= was[other])
    if is_free { late[name] } else { none }
  })
}

// Whether a report is about the van that a delegate is on. It doesn't matter then whether the clock
// had already made them late.
fn is_about_van_of(desk: Desk, line: Str, name: Name) -> Bool {
  ["BACK" | "DEPART", subject, ..] = line.words().list() else return false
  desk.board.roster.delegates[name].van() is some(van) and van == subject.cut('/').0
}

// Returns whom a DELAY, a REBOOK or a BAGS is about.
fn reported(before: Desk, line: Str) -> List<Name> {
  words = line.words().list()
  before.board.roster.delegates
    .filter((name, it) => match words {
      ["DELAY", flight, _] => it.flight == flight and not it.has_boarded
      ["REBOOK", subject, flight] => name == subject and it.flight != flight
      ["BAGS", subject, ..] => name == subject
      else => false
    })
    .keys()
}

fn has_time_off(desk: Desk, van: Name?) -> Bool {
  van is some(it) and not desk.board.schedules[it].time_off.periods.is_empty()
}

// Returns the vans with time off on which someone whom a report is about would be late, if everyone
// kept their run.
fn vans_with_reported_late(before: Desk, after: Desk, line: Str) -> List<Name> {
  names = reported(before, line)
  if names.is_empty() { return [] }
  before.board.schedules.keys().filter(van => {
    late = lateness(after, van, coming_runs(before, van))
    has_time_off(before, van) and late.any((name, minutes) => minutes > 0 and names.has(name))
  })
}

// Whether a delegate had no run, or has been moved off one that no longer has room for everyone.
fn needed_a_run(before: Desk, after: Desk, name: Name) -> Bool {
  run = before.board.roster.delegates[name].run else return true
  not has_room_for(after, run.van, before.board.roster.manifests()[run])
    and after.board.roster.delegates[name].run != run
}

// Whether a period has been removed or shortened.
fn has_less_time_off(before: Desk, after: Desk) -> Bool {
  before.board.schedules.any((van, schedule) => schedule.time_off.periods.any(was => {
    periods = after.board.schedules[van].time_off.periods
    not periods.any(period => period.from == was.from and period.until >= was.until)
  }))
}

fn has_lost_a_passenger(before: Desk, after: Desk) -> Bool {
  before.board.roster.delegates.any(
    (name, it) => it.run is not none and not after.board.roster.delegates.has(name)
  )
}

fn check_nobody_is_late_beside_a_free_place(before: Desk, after: Desk, line: Str) {
  was_late = all_lateness(before)
  helps_everyone = line == "PLAN"
    or after.board.day != before.board.day
    or has_less_time_off(before, after)
    or has_lost_a_passenger(before, after)
  names = reported(before, line)
  vans = vans_with_reported_late(before, after, line)
  for name, minutes in all_lateness(after) {
    is_due_help = helps_everyone
      or is_about_van_of(before, line, name)
      or (line.starts_with("VAN") and needed_a_run(before, after, name))
      or (before.board.roster.delegates[name].van() is some(van) and vans.has(van))
      or (names.has(name) and has_time_off(after, after.board.roster.delegates[name].van()))
    excused = if is_due_help { 0 } else { was_late.get(name) else 0 }
    if minutes <= excused or after.board.roster.delegates[name].has_boarded { continue }

    vans_in_time = after.board.schedules.keys().filter(van => free_places(after, name, van).has(0))
    expect "{line}: {name} is late, but could ride in {vans_in_time}"
      == "{line}: {name} is late, but could ride in []"
  }
}

fn check_transfers_are_needed(before: Desk, after: Desk, line: Str) {
  for name, minutes in all_lateness(after) {
    from = before.board.roster.delegates[name].van() else continue
    if after.board.roster.delegates[name].van() == from { continue }

    could_stay = free_places(after, name, from).any(late => late <= minutes)
    expect (line, name, could_stay) == (line, name, false)
  }
}

fn check_fitting_report_moves_nobody(before: Desk, after: Desk, line: Str) {
  if line.cut(' ').0 is not "DELAY" | "REBOOK" | "BAGS" | "VAN" { return }

  was_late = all_lateness(before)
  hurts_nobody = before.board.schedules.keys().all(van => {
    runs = coming_runs(before, van)
    runs.all(run => has_room_for(after, van, run))
      and lateness(after, van, runs).all((name, minutes) => minutes <= was_late[name])
  })

  if hurts_nobody and vans_with_reported_late(before, after, line).is_empty() {
    for (name, run) in runs_by_name(before) {
      if run is none and line.starts_with("VAN") { continue }
      expect (line, name, after.board.roster.delegates[name].run) == (line, name, run)
    }
  }
}

// A cancellation moves nobody if it frees no place, or if nobody who is left would be late.
fn check_cancellation_moves_nobody(before: Desk, after: Desk, line: Str) {
  ["CANCEL", canceled] = line.words().list() else return
  is_anyone_late = before.board.schedules.keys().any(van => {
    others: Runs = coming_runs(before, van).map(run => run.filter(name => name != canceled))
    lateness(before, van, others).any((_, minutes) => minutes > 0)
  })

  if is_anyone_late and has_lost_a_passenger(before, after) { return }
  for (name, run) in runs_by_name(after) {
    expect (line, name, run) == (line, name, before.board.roster.delegates[name].run)
  }
}

fn random_time(edit rng: random.Rng) -> Text { clock_text(540 + 10 * rng.below(18)) }

fn crowded_desk(edit rng: random.Rng) -> Desk {
  vans = List.filled_by(2 + rng.below(3), van => {
    "v{van} {1 + rng.below(4)} 9 {rng.below(2)} {30 + 30 * rng.below(3)}"
  })

  flights = List.filled_by(5, flight => {
    var words = "f{flight} {random_time(edit rng)}"
    for seat in 0..=rng.below(4) {
      words += " d{flight}.{seat}:{if rng.below(10) == 0 { "w" } else { "1" }}"
    }

    words
  })

  planned_desk(vans.map(it => it[..]), flights.map(it => it[..]))
}

// Returns the lines of a report. A van may leave early or late, and without some of its passengers.
fn random_report(edit rng: random.Rng, desk: Desk) -> List<Text> {
  time = random_time(edit rng)
  van = desk.board.schedules.keys()[rng.below(desk.board.schedules.size)]
  match rng.below(27) {
    0..=3 => ["DELAY f{rng.below(5)} {time}"]
    4 | 5 => ["BACK {van} {time}"]
    6 => {
      name = rng.choice(desk.board.roster.delegates.filter((_, it) => not it.has_boarded).keys())
      ["BAGS {name else return []} {rng.below(10)} {time}"]
    }
    7 | 8 => {
      next = desk.board.schedules[van].coming.first() else return []
      if desk.board.schedules[van].time_off.includes(time_of_day(desk)) { return [] }
      riders = coming_runs(desk, van)[0]
      var lines = riders.first_items(1 + rng.below(4)).map(it => "BOARD {it} {van}/{next.number}")
      if rng.below(4) != 0 { lines.push("DEPART {van}/{next.number}") }
      lines
    }
    9 => {
      // The day may be put a year out, and so be corrected later.
      has_begun = desk.board.roster.delegates.any((_, it) => it.has_boarded)
      is_wrong = not has_begun and rng.below(3) == 0
      ["DAY {if is_wrong { 1969 } else { 1970 }}-01-01 +00:00 {10 + 10 * rng.below(5)}"]
    }
    10 | 11 => {
      name = rng.choice(desk.board.roster.delegates.filter((_, it) => not it.has_boarded).keys())
      ["REBOOK {name else return []} f{rng.below(5)}"]
    }
    12..=16 => {
      // It may begin just as a run is due back, so that the run can't be a minute overdue.
      schedule = desk.board.schedules[van]
      from = match schedule.coming.first() {
        some(next) if next.leaves < 24 * 60 and rng.below(5) < 2 =>
          next.leaves + schedule.round_trip
        else => 480 + 10 * rng.below(30)
      }

      until = if rng.below(4) == 0 { "47:59" } else { clock_text(from + 10 + 10 * rng.below(6)) }
      ["OFF {van} {clock_text(from)} {until}"]
    }
    17 | 18 => {
      period = rng.choice(desk.board.schedules[van].time_off.periods) else return []
      from = clock_text(period.from)
      until = clock_text(period.from + 10 + 10 * rng.below(9))
      [if rng.below(2) == 0 { "ON {van} {from}" } else { "OFF {van} {from} {until}" }]
    }
    19..=22 => {
      bags = if rng.below(2) == 0 { 9 } else { 1 + rng.below(4) }
      ["VAN {van} {1 + rng.below(4)} {bags} {rng.below(2)} {30 + 10 * rng.below(8)}"]
    }
    23..=25 => {
      name = rng.choice(desk.board.roster.delegates.filter((_, it) => not it.has_boarded).keys())
      ["CANCEL {name else return []}"]
    }
    else => ["PLAN"]
  }
}

fn runs_by_name(desk: Desk) -> List<(Name, RunId?)> {
  desk.board.roster.delegates.map((name, delegate) => (name, delegate.run))
}

fn play_morning(edit rng: random.Rng) {
  var desk = crowded_desk(edit rng)
  check_nobody_is_late_beside_a_free_place(desk, desk, "PLAN")
  desk.set_clock(8, 0)
  for _ in 0..10 {
    desk.now += 1m * rng.below(40)
    for line in random_report(edit rng, desk) {
      before = copy desk
      reply = desk.send(line)

      // rules.tests checks just when a smaller van has these two refused.
      has_small_van = desk.board.roster.vans.any((_, room) => room.bags < 9)
      if line.starts_with("VAN") and reply == "ERR in_use" { continue }
      if line.starts_with("BAGS") and reply == "ERR no_van" and has_small_van { continue }

      // Nobody can board under the wrong year, so no run can leave.
      if desk.board.day?.midnight != Moment.epoch() and line.cut(' ').0 is "BOARD" | "DEPART" {
        expect reply == if line.starts_with("BOARD") { "ERR over" } else { "ERR empty" }
        continue
      }

      expect (line, reply) == (line, "OK")
      if line.starts_with("BOARD") {
        expect runs_by_name(desk) == runs_by_name(before)
      } else {
        check_nobody_is_late_beside_a_free_place(before, desk, line)
        check_transfers_are_needed(before, desk, line)
        check_fitting_report_moves_nobody(before, desk, line)
        check_cancellation_moves_nobody(before, desk, line)
      }
    }
  }
}

test "a repair leaves nobody late beside a free place, and transfers nobody who could stay" (
  seed: u64,
) {
  var rng = random.new(seed)
  for _ in 0..10 { play_morning(edit rng) }
}
