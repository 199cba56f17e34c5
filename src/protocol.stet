// Parses a line into a request. README.md lists the commands.
import ./rejection { Rejection }
import ./terms { Count, Minutes, Name, Room }

pub type Request = show | command(Command)

// A request that changes the board.
pub type Command = | van(van: Name, room: Room, round_trip: Minutes)

const verbs: List<Text> = ["SHOW", "VAN"]

// Returns the token in a connection's first line.
pub fn parse_sign_in(line: [u8]) -> Text? {
  ["AUTH", token] = (try line.utf8()).words().list() else return none
  token
}

pub fn parse(line: [u8]) -> Request {
  text = line.utf8() else fail Rejection.unknown
  words = text.words().list()
  match words {
    ["SHOW"] => :show
    [verb, ..] => :command(parse_command(verb, words[1..]))
    [] => fail Rejection.unknown
  }
}

fn parse_command(verb: Str, arguments: [Str]) -> Command {
  match (verb, arguments) {
    ("VAN", [van, seats, bags, wheelchairs, round_trip]) => {
      room = Room {
        seats: parse_count(seats),
        bags: parse_count(bags),
        wheelchairs: parse_count(wheelchairs),
      }

      :van(parse_name(van), room, parse_minutes(round_trip))
    }
    else => fail if verbs.has(verb) { Rejection.args } else { Rejection.unknown }
  }
}

fn parse_name(word: Str) -> Name { Name.of(word.lower_ascii()) else fail Rejection.bad }

fn parse_number(word: Str) -> Int { word.parse_digits(10) else fail Rejection.bad }

fn parse_count(word: Str) -> Count { Count.of(parse_number(word)) else fail Rejection.bad }

fn parse_minutes(word: Str) -> Minutes { Minutes.of(parse_number(word)) else fail Rejection.bad }
