// A board that tests can send lines to, with no server and no disk.
import ./access { Role }
import ./board { Board }
import ./commands
import ./protocol
import ./terms
import ./view { View }

pub data Desk { board: Board = Board(), now: Moment = Moment.epoch() }

// Returns the reply, without a rejection's message. A rejected command's draft is discarded, as the
// store would discard it.
pub fn Desk.send_as(edit self, role: Role, line: Str) -> Text {
  var draft = copy @board
  {
    :command(command) = protocol.parse(line) else panic("that isn't a command")
    commands.run(edit draft, role, command, @now)
  } catch e {
    return "ERR {e.name}"
  }

  @board = draft
  "OK"
}

pub fn Desk.send(edit self, line: Str) -> Text { @send_as(:coordinator, line) }

pub fn Desk.send_all(edit self, lines: [Str]) {
  for line in lines { expect (line, @send(line)) == (line, "OK") }
}

pub fn desk_after(lines: [Str]) -> Desk {
  var desk = Desk {}
  desk.send_all(lines)
  desk
}

// Returns the rows that begin with `prefix`, of those that the role is shown.
pub fn Desk.rows(self, prefix: Str, role: Role = :coordinator) -> List<Text> {
  View.of(@board, role).text().lines().filter(row => row.starts_with(prefix)).map(row => copy row)
}

// A board for the day that a Desk's clock starts on, with a waiting limit of 30 minutes. Each
// flight is its name, its time and its delegates, as in "ba1 09:00 ann bo:3 cy:w". A delegate has
// one bag, or as many as the number says, and "w" is for a wheelchair.
pub fn planned_desk(vans: [Str], flights: [Str]) -> Desk {
  var desk = desk_after(["DAY 1970-01-01 +00:00 30"])
  for van in vans { desk.send_all(["VAN {van}"]) }

  for flight in flights {
    words = flight.words().list()
    desk.send_all(["FLIGHT {words[0]} {words[1]}"])
    for word in words[2..] {
      (name, extra) = word.cut(':')
      needs = if extra == "w" { "1 wheelchair" } else { "{extra else "1"} seat" }
      desk.send_all(["DELEGATE {name} {words[0]} {needs}"])
    }
  }

  desk.send_all(["PLAN"])
  desk
}

// README.md's example, from after its DAY up to PLAN. Ann (09:00) and Bo (09:10) are both on red/1.
pub const example: List<Str> = [
  "VAN red 4 6 1 90",
  "VAN blue 7 9 0 90",
  "FLIGHT ba117 09:00",
  "FLIGHT lh400 09:10",
  "DELEGATE ann ba117 1 wheelchair",
  "DELEGATE bo lh400 2 seat",
  "PLAN",
]

pub fn example_desk(date: Str = "1970-01-01") -> Desk {
  var desk = desk_after(["DAY {date} +00:00 30"])
  desk.send_all(example)
  desk
}

// The same pair, Ann and Bo, on flights a and b of a day that's years ahead of any test's clock.
pub const pair: List<Str> = [
  "DAY 2035-05-14 +02:00 30",
  "VAN red 4 6 1 90",
  "VAN blue 7 9 0 90",
  "FLIGHT a 09:00",
  "FLIGHT b 09:10",
  "DELEGATE ann a 1 wheelchair",
  "DELEGATE bo b 2 seat",
  "PLAN",
]

// Returns each coming run, as in "red/1 09:00 ann bo".
pub fn Desk.runs(self) -> List<Text> {
  manifests = @board.roster.manifests()
  var runs = List<Text>()
  for van, schedule in @board.schedules {
    for departure in schedule.coming {
      run = terms.RunId { van, number: departure.number }
      runs.push("{run} {terms.clock_text(departure.leaves)} {manifests[run].join(" ")}")
    }
  }

  runs
}

// Returns the names of those who are marked as late.
pub fn Desk.late(self) -> List<Text> {
  @rows("DELEGATE").filter(row => row.words().has("late")).map(row => copy row.words().list()[1])
}

// Sets the time at the airport, on whichever day the board is for.
pub fn Desk.set_clock(edit self, hour: Int, minute: Int) {
  day = @board.day else panic("the board has a day")
  @now = day.midnight + 1h * hour + 1m * minute
}
