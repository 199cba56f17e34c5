// Checks that a repair does its job on crowded mornings, by trying each other place that a delegate
// could have had. It calls none of the planner's code.
import random
import ./desk { Desk, planned_desk }
import ./terms { clock_text, Name, RunId }

const wait_limit = 30

// Who is on each of a van's coming runs, in the order that they leave.
type Runs = List<List<Name>>

fn runs_of(desk: Desk, van: Name) -> Runs {
  manifests = desk.board.roster.manifests()
  desk.board.schedules[van].coming.map(run => manifests[RunId { van, number: run.number }])
}

// Returns how far past the limit each rider would wait, if the van left as soon as it could.
fn lateness(desk: Desk, van: Name, runs: Runs) -> Map<Name, Int> {
  delegates = desk.board.roster.delegates
  schedule = desk.board.schedules[van]
  var late = Map<Name, Int>(), time = max(schedule.back_at, desk.now.seconds() / 60)
  for run in runs {
    last_out = run.map(name => delegates[name].ready).max() else continue
    time = max(time, last_out)
    for name in run {
      late[name] = max(time - delegates[name].ready - wait_limit, 0)
    }

    time += schedule.round_trip
  }

  late
}

// Returns the lateness of everyone who is on a coming run.
fn all_lateness(desk: Desk) -> Map<Name, Int> {
  var late = Map<Name, Int>()
  for van, _ in desk.board.schedules {
    for name, minutes in lateness(desk, van, runs_of(desk, van)) { late[name] = minutes }
  }

  late
}

fn fits(desk: Desk, van: Name, run: [Name]) -> Bool {
  room = desk.board.roster.vans[van]
  needs = run.map(name => desk.board.roster.delegates[name].needs)
  needs.count(it => not it.uses_wheelchair) <= room.seats
    and needs.count(it => it.uses_wheelchair) <= room.wheelchairs
    and needs.sum(it => it.bags) <= room.bags
}

// Returns how late a delegate would be in each free place on a van. That's a run, old or new, that
// has space for them, and makes nobody else later.
fn free_places(desk: Desk, name: Name, van: Name) -> List<Int> {
  runs = runs_of(desk, van)
  others: Runs = runs.map(run => run.filter(other => other != name))
  var choices = List<Runs>()
  for at in 0..=others.size {
    var opened = copy others
    opened.insert(at, [name])
    choices.push(opened)
    if at == others.size { break }

    var joined = copy others
    joined[at].push(name)
    choices.push(joined)
  }

  was = lateness(desk, van, runs)
  choices.filter_map(choice => {
    late = lateness(desk, van, choice)
    is_free = choice.all(run => fits(desk, van, run))
      and late.all((other, minutes) => other == name or minutes <= was[other])
    if is_free { late[name] } else { none }
  })
}

fn check_repair(before: Desk, after: Desk, line: Str) {
  was_late = all_lateness(before)
  for name, minutes in all_lateness(after) {
    excused = if line == "PLAN" { 0 } else { was_late.get(name) else 0 }
    if minutes <= excused { continue }

    vans_in_time = after.board.schedules.keys().filter(van => free_places(after, name, van).has(0))
    expect "{line}: {name} is late, but could ride in {vans_in_time}"
      == "{line}: {name} is late, but could ride in []"
  }
}

fn random_time(edit rng: random.Rng) -> Text { clock_text(540 + 10 * rng.below(18)) }

fn random_desk(edit rng: random.Rng) -> Desk {
  vans = List.filled_by(2 + rng.below(3), van => {
    "v{van} {1 + rng.below(4)} 9 {rng.below(2)} {30 + 30 * rng.below(3)}"
  })

  flights = List.filled_by(5, flight => {
    var words = "f{flight} {random_time(edit rng)}"
    for seat in 0..=rng.below(4) {
      words += " d{flight}.{seat}:{if rng.below(10) == 0 { "w" } else { "1" }}"
    }

    words
  })

  planned_desk(vans.map(it => it[..]), flights.map(it => it[..]))
}

fn random_report(edit rng: random.Rng, desk: Desk) -> Text {
  time = random_time(edit rng)
  match rng.below(8) {
    0..=3 => "DELAY f{rng.below(5)} {time}"
    4 | 5 => "BACK v{rng.below(desk.board.schedules.size)} {time}"
    6 => "BAGS d{rng.below(5)}.0 {rng.below(10)} {time}"
    else => "PLAN"
  }
}

fn play_morning(edit rng: random.Rng) {
  var desk = random_desk(edit rng)
  check_repair(desk, desk, "PLAN")
  for _ in 0..6 {
    before = copy desk
    line = random_report(edit rng, desk)
    desk.send_all([line])
    check_repair(before, desk, line)
  }
}

test "nobody whom a report has hurt is left late while a van has a free place in time" (seed: u64) {
  var rng = random.new(seed)
  for _ in 0..10 { play_morning(edit rng) }
}
