// Plays generated days, and checks the rules in NOTES.md after each step. generators.tests draws
// the commands, rows.tests reads the board as a client would, and checks.tests compares what it
// finds with model.tests.
import random
import ./desk { Desk }
import ./checks { check_step, Step }
import ./generators { clock, random_command, random_correction, random_desk, random_time_off }
import ./model {
  corrected, Day, driver_of, expected_reply, is_repeat, parse_day, rows_for_driver, vans,
}
import ./rows { apply, coming, delegates, field, minutes, Mirror, number_field, shown, time_of }
import ./view { View }

// ## Days of every kind of command

// A driver who is watching: what the server last sent them, and what they've made of it.
data Driver { van: Text, view: View = View.empty(), mirror: Mirror = Map() }

fn Driver.check_mirror(edit self, desk: Desk, board: Mirror) {
  view = View.of(desk.board, driver_of(@van))
  apply(edit @mirror, view.changes_since(@view))
  @view = view
  expect @mirror == shown(desk, driver_of(@van))
  expect @mirror == rows_for_driver(board, @van)
}

// Returns the kinds of thing that happened.
fn play_day(seed: u64) -> Set<Text> {
  var rng = random.new(seed), now = 520, held = Map<Text, Int>(), events = Set<Text>()
  var desk = random_desk(edit rng), day = Day {}
  var drivers = vans.map(van => Driver { van })
  for _ in 0..48 {
    now += rng.below(12)
    desk.set_clock(0, now)
    before = shown(desk)
    (role, line) = random_command(edit rng, before, now)
    words = line.words().list()
    expected = expected_reply(shown(desk, role), words, day, now)
    reply = desk.send_as(role, line)
    expect "{line}: {reply}" == "{line}: {expected}"
    if reply == "ERR off" { events.add("a boarding is refused for time off") }
    if reply != "OK" { continue }

    events.add(words[0])
    after = shown(desk)
    if is_repeat(before, words, day) {
      expect after == before  // A repeat changes nothing, not even the time of an overdue run.
      continue
    }

    was = day
    if words is ["DAY", _, offset, limit] { day = parse_day(offset, limit) }
    now += day.offset - was.offset

    match words {
      ["BAGS", name, _, time] => held[name] = minutes(time)
      ["CANCEL" | "REBOOK", name, ..] => _ = held.swap_remove(name)
      else => {}
    }

    moves_start = day.offset != was.offset
    step = Step { role, line, before, after, now, wait_limit: day.wait_limit, moves_start, held }
    events.extend(check_step(step))
    for edit driver in drivers { driver.check_mirror(desk, step.after) }
  }

  events
}

test "whatever is reported, the rules hold and each driver's mirror is right" (seed: u64) {
  _ = play_day(seed)
}

test "the generated days reach the cases that they're meant to" {
  var events = Set<Text>()
  for seed in 0..40 { events.add_all(play_day(u64(seed))) }

  for verb in "DAY VAN DELEGATE CANCEL PLAN DELAY REBOOK BAGS BOARD DEPART BACK ACK".words() {
    expect events.has(verb)
  }

  expect events.has("a delay fits, though its passenger is late")
  expect events.has("a delay moves someone who was late already")
  expect events.has("a rebooking fits") and events.has("a rebooking is a transfer")
  expect events.has("a transfer is settled")
  expect events.has("several transfers are acknowledged at once")
  expect events.has("a corrected day moves someone")
  expect events.has("the start of the day moves")
  expect events.has("time off is removed") and events.has("time off is shortened")
  expect events.has("time off doesn't fit") and events.has("time off holds a run, but fits")
  expect events.has("a boarding is refused for time off")
  expect events.has("a van is corrected")
  expect events.has("a van takes someone whom no other could")
}

// ## Days of corrections

// The vans are corrected again and again, as they take on passengers, leave and have time off.
// Returns what the corrections did.
fn correct_vans(seed: u64) -> Set<Text> {
  var rng = random.new(seed), now = 520, events = Set<Text>()
  var desk = random_desk(edit rng)
  for _ in 0..12 {
    now += rng.below(25)
    desk.set_clock(0, now)
    board = shown(desk)
    van = rng.choice(vans.filter(it => board.has("VAN {it}"))) else break
    if rng.below(4) == 0 { _ = desk.send(random_time_off(edit rng, board, van, now)) }
    if rng.below(3) == 0 and coming(board, van).first() is some(run) {
      for key, row in delegates(board) {
        if field(row, "run") == run and rng.below(3) != 0 {
          _ = desk.send("BOARD {key[9..]} {run}")
        }
      }

      if rng.below(2) == 0 { _ = desk.send("DEPART {run}") }
    }

    before = shown(desk)
    line = random_correction(edit rng, before, van)
    words = line.words().list()
    reply = desk.send(line)
    expect "{line}: {reply}" == "{line}: {expected_reply(before, words, Day {}, now)}"
    events.add(reply)

    after = shown(desk)
    if reply != "OK" or corrected(before, words) == before {
      expect after == before
      continue
    }

    events.extend(check_step(Step { line, before, after, now }))
  }

  events
}

test "however its vans are corrected, the rules hold" (seed: u64) { _ = correct_vans(seed) }

test "the generated corrections reach the cases that they're meant to" {
  var events = Set<Text>()
  for seed in 0..30 { events.add_all(correct_vans(u64(seed))) }

  expect events.has("ERR in_use")
  expect events.has("a correction leaves a run too small")
  expect events.has("a longer trip doesn't fit")
  expect events.has("a longer trip holds a run, but fits")
  expect events.has("a van is now too small for a run that has left")
  expect events.has("a van with passengers takes someone who had no run")
}

// ## Boardings of overdue runs

// Each van is given time off from about when one of its runs is due back. Its next run is then held
// up, by the clock or by traffic, and someone boards it. Returns what the boardings did.
fn board_overdue_runs(seed: u64) -> Set<Text> {
  var rng = random.new(seed), events = Set<Text>()
  planned = random_desk(edit rng)
  board = shown(planned)
  for van in vans {
    last = rng.choice(coming(board, van)) else continue
    from = time_of(board, last) + number_field(board["VAN {van}"], "round-trip") + rng.below(10)
    until = if rng.below(3) == 0 { "47:59" } else { clock(from + 1 + rng.below(60)) }
    now = time_of(board, coming(board, van)[0]) + rng.below(15)

    var desk = copy planned
    desk.send_all(["OFF {van} {clock(from)} {until}", "FLIGHT other 15:00"])
    if rng.below(3) == 0 { desk.send_all(["BACK {van} {clock(now + rng.below(20))}"]) }
    desk.set_clock(0, now)
    if rng.below(4) != 0 { desk.send_all(["DELAY other 15:05"]) }

    before = shown(desk)
    run = coming(before, van).first() else continue
    rider = rng.choice(before.filter((_, row) => field(row, "run") == run).keys()) else continue
    line = "BOARD {rider[9..]} {run}"
    desk.send_all([line])
    events.extend(check_step(Step { line, before, after: shown(desk), now }))
  }

  events
}

test "a run that a boarding brings before a period keeps nobody on its van waiting" (seed: u64) {
  _ = board_overdue_runs(seed)
}

test "the generated boardings reach both cases" {
  var events = Set<Text>()
  for seed in 0..10 { events.add_all(board_overdue_runs(u64(seed))) }

  expect events.has("a boarding brings a run before a period")
  expect events.has("a boarding brings no run before a period")
}
