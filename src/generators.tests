// Draws the boards and the commands that rules.tests plays.
import random
import ./access { Role }
import ./desk { Desk, planned_desk }
import ./model { driver_of, rows_for_driver, vans }
import ./rows { coming, field, Mirror, number_field, periods, time_field }

pub fn clock(time: Int) -> Text { "{(time / 60).zero_pad(2)}:{(time % 60).zero_pad(2)}" }

// Some days begin with too few vans, or none for a wheelchair, or none with room for someone's
// bags.
pub fn random_desk(edit rng: random.Rng) -> Desk {
  flights = List.filled_by(5, flight => {
    var words = "f{flight} {clock(540 + rng.below(240))}"
    for seat in 0..rng.below(5) {
      words += " d{4 * flight + seat}:" + match rng.below(12) {
        0 | 1 => "w"
        2 => "7"
        else => "{rng.below(4)}"
      }
    }

    words
  })

  fleet: List<Str> = ["red 3 5 1 45", "blue 4 6 0 60", "green 2 3 1 30"]
  planned_desk(fleet.filter(_ => rng.below(5) != 0), flights.map(it => it[..]))
}

// It's often about a period that the van already has, and may then repeat it.
pub fn random_time_off(edit rng: random.Rng, board: Mirror, van: Str, now: Int) -> Text {
  known = rng.choice(periods(board.get("VAN {van}") else ""))
  from = if known is some((start, _)) and rng.below(3) != 0 {
    start
  } else {
    now - 20 + rng.below(200)
  }

  match rng.below(8) {
    0 | 1 => "ON {van} {clock(from)}"
    2 => "OFF {van} {clock(from)} 47:59"
    3 if known is some((start, until)) => "OFF {van} {clock(start)} {clock(until)}"
    else => "OFF {van} {clock(from)} {clock(from + 1 + rng.below(60))}"
  }
}

// Returns a VAN that changes some of a van's numbers by a little, and seldom all of them.
pub fn random_correction(edit rng: random.Rng, board: Mirror, van: Str) -> Text {
  var line = "VAN {van}"
  for (name, spread) in [("seats", 2), ("bags", 4), ("wheelchairs", 1), ("round-trip", 25)] {
    was = number_field(board["VAN {van}"], name)
    least = max(was - spread, Int(name == "round-trip"))
    line += " {if rng.below(2) == 0 { was } else { least + rng.below(2 * spread + 1) }}"
  }

  line
}

// Returns a command and its sender. It's often one that the board would accept.
pub fn random_command(edit rng: random.Rng, board: Mirror, now: Int) -> (Role, Text) {
  name = "d{rng.below(20)}"
  flight = "f{rng.below(5)}"
  van = vans[rng.below(vans.size)]
  run = coming(board, van).first() else "{van}/1"
  rider = rng.choice(board.filter((_, row) => field(row, "run") == run).keys()) else "DELEGATE d0"
  time = clock(now - 20 + rng.below(150))
  spread = if rng.below(2) == 0 { 30 } else { 150 }
  due = clock(time_field(board["FLIGHT {flight}"], "due") - 10 + rng.below(spread))
  place = if rng.below(6) == 0 { "wheelchair" } else { "seat" }
  room = "{rng.below(4)} {rng.below(9)} {rng.below(2)}"
  reporter = if rng.below(2) == 0 { driver_of(van) } else { Role.greeter }
  match rng.below(29) {
    0..=3 => (:greeter, "DELAY {flight} {due}")
    4 => (:greeter, "BAGS {name} {rng.below(8)} {time}")
    5 | 6 => (reporter, "BOARD {rider[9..]} {run}")
    7 => (reporter, "DEPART {run}")
    8 => (reporter, "BACK {van} {time}")
    9 => (:coordinator, "CANCEL {name}")
    10 => (:coordinator, "DELEGATE {name} {flight} {rng.below(8)} {place}")
    11 => (:coordinator, "VAN {van} {room} {20 + rng.below(60)}")
    12 => (:coordinator, "PLAN")
    13 => (reporter, "BOARD {name} {van}/{1 + rng.below(3)}")
    14 => (reporter, "DEPART {van}/{1 + rng.below(3)}")
    15 | 16 => (:coordinator, "DAY 1970-01-01 +{clock(40 * rng.below(2))} {15 + 15 * rng.below(3)}")
    17 | 18 => (:greeter, "REBOOK {name} f{rng.below(6)}")
    19..=23 => (
      if rng.below(2) == 0 { driver_of(van) } else { :coordinator },
      random_time_off(edit rng, board, van, now),
    )
    else => {
      transfers = rows_for_driver(board, van).keys().filter(key => key.starts_with("TRANSFER "))
      key = rng.choice(transfers) else return (driver_of(van), "ACK {name} 1")
      is_stale = rng.below(5) == 0
      quoted = number_field(board[key], "number") - Int(is_stale)
      (driver_of(van), if rng.below(3) == 0 { "ACKTO {quoted}" } else { "ACK {key[9..]} {quoted}" })
    }
  }
}
