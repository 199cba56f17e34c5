// A board that tests can send lines to, with no server and no disk.
import ./access { Role }
import ./board { Board }
import ./commands
import ./protocol
import ./view { View }

pub data Desk { board: Board = Board() }

// Returns the reply, without a rejection's message. A rejected command's draft is discarded, as the
// store would discard it.
pub fn Desk.send_as(edit self, role: Role, line: Str) -> Text {
  var draft = copy @board
  {
    :command(command) = protocol.parse(line) else panic("that isn't a command")
    commands.run(edit draft, role, command)
  } catch e {
    return "ERR {e.name}"
  }

  @board = draft
  "OK"
}

pub fn Desk.send(edit self, line: Str) -> Text { @send_as(:coordinator, line) }

pub fn Desk.send_all(edit self, lines: [Str]) {
  for line in lines { expect (line, @send(line)) == (line, "OK") }
}

pub fn desk_after(lines: [Str]) -> Desk {
  var desk = Desk {}
  desk.send_all(lines)
  desk
}

// Returns the rows that begin with `prefix`, of those that the role is shown.
pub fn Desk.rows(self, prefix: Str, role: Role = :coordinator) -> List<Text> {
  View.of(@board, role).text().lines().filter(row => row.starts_with(prefix)).map(row => copy row)
}
