// Parses a line into a request. README.md lists the commands.
import time
import ./board { Day }
import ./rejection { Rejection }
import ./terms { Count, Minutes, Name, Needs, Room, RunId, Time }
import ./time_off { Period }

const last_hour = 47  // A reported time may be on the board's day or the next.

pub type Request = show | watch | command(Command)

// A request that changes the board.
pub type Command =
  | day(Day)
  | van(van: Name, room: Room, round_trip: Minutes)
  | flight(flight: Name, due: Time)
  | delegate(name: Name, flight: Name, needs: Needs)
  | cancel(name: Name)
  | plan
  | delay(flight: Name, due: Time)
  | rebook(name: Name, flight: Name)
  | bags(name: Name, bags: Count, held_until: Time)
  | board(name: Name, run: RunId)
  | depart(run: RunId)
  | back(van: Name, back_at: Time)
  | off(van: Name, period: Period)
  | on(van: Name, from: Time)
  | acknowledge(name: Name, number: Int)
  | acknowledge_up_to(number: Int)

const verbs: List<Text> = [
  "SHOW", "WATCH", "DAY", "VAN", "FLIGHT", "DELEGATE", "CANCEL", "PLAN", "DELAY", "REBOOK", "BAGS",
  "BOARD", "DEPART", "BACK", "OFF", "ON", "ACK", "ACKTO",
]

// Returns the token in a connection's first line.
pub fn parse_sign_in(line: [u8]) -> Text? {
  ["AUTH", token] = (try line.utf8()).words().list() else return none
  token
}

pub fn parse(line: [u8]) -> Request {
  text = line.utf8() else fail Rejection.unknown
  words = text.words().list()
  match words {
    ["SHOW"] => :show
    ["WATCH"] => :watch
    [verb, ..] => :command(parse_command(verb, words[1..]))
    [] => fail Rejection.unknown
  }
}

fn parse_command(verb: Str, arguments: [Str]) -> Command {
  match (verb, arguments) {
    ("DAY", [date, offset, wait_limit]) =>
      :day(Day { midnight: parse_midnight(date, offset), wait_limit: parse_minutes(wait_limit) })
    ("VAN", [van, seats, bags, wheelchairs, round_trip]) => {
      room = Room {
        seats: parse_count(seats),
        bags: parse_count(bags),
        wheelchairs: parse_count(wheelchairs),
      }

      :van(parse_name(van), room, parse_minutes(round_trip))
    }
    ("FLIGHT", [flight, due]) => :flight(parse_name(flight), parse_time(due))
    ("DELEGATE", [name, flight, bags, place]) =>
      :delegate(parse_name(name), parse_name(flight), parse_needs(bags, place))
    ("CANCEL", [name]) => :cancel(parse_name(name))
    ("PLAN", []) => :plan
    ("DELAY", [flight, due]) => :delay(parse_name(flight), parse_time(due))
    ("REBOOK", [name, flight]) => :rebook(parse_name(name), parse_name(flight))
    ("BAGS", [name, bags, held_until]) =>
      :bags(parse_name(name), parse_count(bags), parse_time(held_until))
    ("BOARD", [name, run]) => :board(parse_name(name), parse_run(run))
    ("DEPART", [run]) => :depart(parse_run(run))
    ("BACK", [van, back_at]) => :back(parse_name(van), parse_time(back_at))
    ("OFF", [van, from, until]) => :off(parse_name(van), parse_period(from, until))
    ("ON", [van, from]) => :on(parse_name(van), parse_time(from))
    ("ACK", [name, number]) => :acknowledge(parse_name(name), parse_number(number))
    ("ACKTO", [number]) => :acknowledge_up_to(parse_number(number))
    else => fail if verbs.has(verb) { Rejection.args } else { Rejection.unknown }
  }
}

fn parse_name(word: Str) -> Name { Name.of(word.lower_ascii()) else fail Rejection.bad }

fn parse_number(word: Str) -> Int { word.parse_digits(10) else fail Rejection.bad }

fn parse_count(word: Str) -> Count { Count.of(parse_number(word)) else fail Rejection.bad }

fn parse_minutes(word: Str) -> Minutes { Minutes.of(parse_number(word)) else fail Rejection.bad }

fn parse_midnight(date: Str, offset: Str) -> Moment {
  // Anything before the sign or the Z would be read as a fraction of a second.
  if offset.get(0) is not some('+' | '-' | 'Z' | 'z') { fail Rejection.bad }
  time.parse("{date}T00:00:00{offset}") else fail Rejection.bad
}

fn parse_time(word: Str) -> Time {
  if word.size != 5 { fail Rejection.bad }
  (hours, some(minutes)) = word.cut(':') else fail Rejection.bad
  hour = parse_number(hours)
  minute = parse_number(minutes)
  if hours.size != 2 or hour > last_hour or minute > 59 { fail Rejection.bad }
  60 * hour + minute
}

fn parse_period(from_word: Str, until_word: Str) -> Period {
  from = parse_time(from_word)
  until = parse_time(until_word)
  if until <= from { fail Rejection.bad }
  Period { from, until }
}

fn parse_needs(bags: Str, place: Str) -> Needs {
  if place is not "seat" | "wheelchair" { fail Rejection.bad }
  Needs { bags: parse_count(bags), uses_wheelchair: place == "wheelchair" }
}

fn parse_run(word: Str) -> RunId {
  (van, some(number)) = word.cut('/') else fail Rejection.bad
  RunId { van: parse_name(van), number: parse_number(number) }
}
