// Plays generated days, and checks the rules in NOTES.md after each step. It reads the board as a
// client would, from the rows that it's sent, and calls none of the planner's code.
import random
import ./access { Role }
import ./desk { Desk, planned_desk }
import ./view { View }

const wait_limit = 30
const vans: List<Str> = ["red", "blue", "green"]

// A client's copy of the board: each row's details, under its first two words.
type Mirror = Map<Text, Text>

fn apply(edit mirror: Mirror, changes: Str) {
  for line in changes.lines() {
    words = line.words().list()
    key = "{words[1]} {words[2]}"
    if words[0] == "+" { mirror[key] = words[3..].join(" ") } else { mirror.swap_remove(key) }
  }
}

fn shown(desk: Desk, role: Role = :coordinator) -> Mirror {
  var mirror = Map<Text, Text>()
  for row in desk.rows("", role) {
    size = mirror.size
    apply(edit mirror, "+ {row}")
    expect mirror.size == size + 1  // Nobody is listed twice.
  }

  mirror
}

fn field(details: Str, name: Str) -> Text? {
  details.words().list().filter_map(word => word.strip_prefix("{name}=")).first().map(it => copy it)
}

// Reads a count, or a time as minutes. It's 0 if the row has no such field.
fn number(details: Str, name: Str) -> Int {
  text = field(details, name) else return 0
  var total = 0
  for part in text.split(':') {
    total = 60 * total + (part.to_int() else panic("not a number"))
  }

  total
}

fn has_flag(details: Str, flag: Str) -> Bool { details.words().has(flag) }

fn van_of(details: Str) -> Text? { field(details, "run").map(run => copy run.cut('/').0) }

fn delegates(board: Mirror) -> Mirror { board.filter((key, _) => key.starts_with("DELEGATE ")) }

fn riders(board: Mirror, run: Str) -> List<Text> {
  delegates(board).values().filter(details => field(details, "run") == run)
}

// Returns a van's coming runs, in order.
fn coming(board: Mirror, van: Str) -> List<Text> {
  board.filter_map((key, details) => {
    if key.starts_with("RUN {van}/") and field(details, "leaves") is not none {
      copy key[4..]
    } else {
      none
    }
  })
}

fn check_plan(board: Mirror, now: Int) {
  for van in vans {
    limits = board["VAN {van}"]
    var free_at = max(now, number(limits, "back"))
    for at, run in coming(board, van) {
      aboard = riders(board, run)
      wheelchairs = aboard.count(rider => has_flag(rider, "wheelchair"))
      expect wheelchairs <= number(limits, "wheelchairs")
      expect aboard.size - wheelchairs <= number(limits, "seats")
      expect aboard.sum(rider => number(rider, "bags")) <= number(limits, "bags")
      expect at == 0 or not aboard.any(rider => has_flag(rider, "boarded"))

      leaves = number(board["RUN {run}"], "leaves")
      expect leaves >= free_at and aboard.all(rider => number(rider, "ready") <= leaves)
      free_at = leaves + number(limits, "round-trip")
    }
  }

  for _, details in delegates(board) { expect board.has("RUN {field(details, "run") else ""}") }
}

fn check_change(before: Mirror, after: Mirror, line: Str) {
  for key, was in delegates(before) {
    if has_flag(was, "boarded") { expect field(after[key], "run") == field(was, "run") }
    now = after.get(key) else {
      expect line == "CANCEL {key[9..]}"
      continue
    }

    if van_of(now) == van_of(was) { continue }
    expect has_flag(now, "pending")
    for van in [van_of(was), van_of(now)] { expect awaiting(after, key[9..]).has(van else "") }
  }
}

fn awaiting(board: Mirror, name: Str) -> List<Text> {
  list = field(board.get("TRANSFER {name}") else return [], "awaiting") else ""
  list.split(',').map(van => copy van)
}

// Returns how long each rider would wait, if every van kept its runs and left as soon as it could.
fn least_waits(board: Mirror, ready: Map<Text, Int>, now: Int) -> Map<Text, Int> {
  var waits = Map<Text, Int>()
  for van in vans {
    var free_at = max(now, number(board["VAN {van}"], "back"))
    for run in coming(board, van) {
      aboard = ready.filter((key, _) => field(board[key], "run") == run)
      leaves = max(free_at, aboard.values().max() else panic("a run has a passenger"))
      for key, time in aboard { waits[key] = leaves - time }

      free_at = leaves + number(board["VAN {van}"], "round-trip")
    }
  }

  waits
}

// Whether the vans could keep their runs and passengers, with nobody put past the waiting limit, or
// further past it than they were.
fn delay_fits(board: Mirror, flight: Str, due: Int, held: Map<Text, Int>, now: Int) -> Bool {
  var ready = Map<Text, Int>(), delayed = Map<Text, Int>()
  for key, rider in delegates(board) {
    ready[key] = number(rider, "ready")
    is_delayed = field(rider, "flight") == flight and not has_flag(rider, "boarded")
    delayed[key] = if is_delayed { max(due, held.get(key[9..]) else 0) } else { ready[key] }
  }

  waited = least_waits(board, ready, now)
  least_waits(board, delayed, now).all((key, wait) => wait <= max(wait_limit, waited[key]))
}

fn clock(minutes: Int) -> Text { "{(minutes / 60).zero_pad(2)}:{(minutes % 60).zero_pad(2)}" }

fn random_desk(edit rng: random.Rng) -> Desk {
  flights = List.filled_by(5, flight => {
    var words = "f{flight} {clock(540 + rng.below(240))}"
    for seat in 0..rng.below(5) {
      words += " d{4 * flight + seat}:{if rng.below(6) == 0 { "w" } else { "{rng.below(4)}" }}"
    }

    words
  })

  planned_desk(["red 3 5 1 45", "blue 4 6 0 60", "green 2 3 1 30"], flights.map(it => it[..]))
}

test "whatever is reported, the rules hold and each driver's mirror is right" (seed: u64) {
  var rng = random.new(seed), now = 520, held = Map<Text, Int>()
  var desk = random_desk(edit rng)
  var views = vans.map(_ => View.empty()), mirrors = vans.map(_ => Map<Text, Text>())
  for _ in 0..30 {
    now += rng.below(12)
    desk.set_clock(0, now)
    before = shown(desk)
    name = "d{rng.below(20)}"
    flight = "f{rng.below(5)}"
    van = vans[rng.below(3)]
    next_run = coming(before, van).first() else "red/1"
    next_rider =
      rng.choice(before.filter((_, row) => field(row, "run") == next_run).keys()) else "DELEGATE d0"
    time = now - 20 + rng.below(150)
    spread = if rng.below(2) == 0 { 30 } else { 150 }
    due = number(before["FLIGHT {flight}"], "due") - 10 + rng.below(spread)
    line = match rng.below(12) {
      0..=3 => "DELAY {flight} {clock(due)}"
      4 => "BAGS {name} {rng.below(7)} {clock(time)}"
      5 | 6 => "BOARD {next_rider[9..]} {next_run}"
      7 => "DEPART {next_run}"
      8 => "BACK {van} {clock(time)}"
      9 => "CANCEL {name}"
      10 => "DELEGATE {name} {flight} 1 seat"
      else => "PLAN"
    }

    if desk.send(line) != "OK" { continue }
    after = shown(desk)
    is_repeat = (line.starts_with("BOARD") and has_flag(before[next_rider], "boarded"))
      or (line.starts_with("DEPART") and field(before["RUN {next_run}"], "left") is not none)
    if is_repeat {
      expect after == before  // A repeat changes nothing, not even the time of an overdue run.
      continue
    }

    check_plan(after, now)
    check_change(before, after, line)
    if line.starts_with("BAGS") { held[name] = time }
    if line.starts_with("CANCEL") { held.swap_remove(name) }
    if line.starts_with("DELAY") and delay_fits(before, flight, due, held, now) {
      expect delegates(before).all((key, was) => field(after[key], "run") == field(was, "run"))
    }

    for at, own in vans {
      view = View.of(desk.board, :driver(own))
      apply(edit mirrors[at], view.changes_since(views[at]))
      views[at] = view
      expect mirrors[at] == shown(desk, :driver(own))
      expect delegates(mirrors[at]) == delegates(after).filter((_, row) => van_of(row) == own)
    }
  }
}
