// Handles one connection. A command gets its reply only once it's safely on disk, and a client is
// shown only what's on disk.
import error
import net
import server/auth_throttle
import server/config
import server/listener
import server/rules
import ./access { Role }
import ./commands
import ./protocol
import ./rejection { Rejection }
import ./state { database }
import ./view { View }

const max_line_size = 1_024

pub const options: listener.Options = listener.Options {
  request_read_timeout: 30s,
  shutdown_timeout: 4s,
  files_per_connection: 0,
  memory_per_connection: 1 << 20,  // Mostly for its mirror of the board.
}

// What a client that's watching has been sent. One that falls behind skips ahead to the latest
// board, so it needs no queue.
type Mirror { view: View, revision: Int }

type Session { role: Role, mirror: Mirror? = none }

pub fn handle_connection(edit connection: listener.Connection, tokens: config.Tokens) {
  role = sign_in(edit connection, tokens) else return
  var session = Session { role }
  connection.idle_timeout = forever  // A client may have nothing to report for hours.
  loop {
    line = session.next_line(edit connection)
    reply = session.respond(line) catch e {
      match e {
        // The client may be speaking another protocol, so its later lines mustn't run as commands.
        Rejection(:unknown) => return connection.send(refusal(:unknown))
        Rejection(reason) => refusal(reason)
        error.Error(failure) => {
          Log.line("can't save a change: {failure}")
          return connection.send("ERR down the change may not have been saved\n")
        }
      }
    }

    connection.send(reply)
  }
}

// Returns none if the connection should be closed.
fn sign_in(edit connection: listener.Connection, tokens: config.Tokens) -> Role? {
  connection.mark_idle()
  token = protocol.parse_sign_in(connection.read_line(max_line_size)) else {
    connection.send("ERR auth begin with AUTH and your token\n")
    return none
  }

  match auth_throttle.verify_token_text(connection.socket, token, tokens) {
    :valid(account) => {
      connection.send("OK\n")
      return access.role_of(account) else panic("main has checked every name in TOKENS")
    }
    :invalid => connection.send("ERR auth that token is wrong\n")
    :try_later => connection.send("ERR auth too many wrong tokens, so try later\n")
  }

  none
}

// The protocol has no message for the end of a connection.
pub fn send_goodbye(_socket: net.Conn, _reason: listener.EndReason) {}

fn refusal(reason: Rejection) -> Text { "ERR {reason.name} {reason.message}\n" }

// Waits for the client's next line, and keeps its mirror up to date meanwhile.
fn Session.next_line(edit self, edit connection: listener.Connection) -> List<u8> {
  loop {
    connection.send(@catch_up())
    connection.mark_idle()  // A shutdown doesn't wait for a connection that is between requests.
    revision = @mirror?.revision else return connection.read_line(max_line_size)
    news = database.watch(state => state.revision != revision) catch _ {
      fail listener.EndReason.aborted
    }

    return connection.read_line_or(max_line_size, news.key, () => news.is_due()) else continue
  }
}

// Returns a batch of changes for the client's mirror, or nothing if it wouldn't change.
fn Session.catch_up(edit self) -> Text {
  edit mirror = @mirror else return ""
  state = database.state()
  if state.revision == mirror.revision { return "" }

  view = View.of(state.board, @role)
  changes = view.changes_since(mirror.view)
  mirror = Mirror { view, revision: state.revision }
  if changes.is_empty() { "" } else { "{changes}SYNC\n" }
}

fn Session.respond(edit self, line: [u8]) -> Text {
  role = @role
  match protocol.parse(line) {
    :show => "{View.of(database.state().board, role).text()}OK\n"
    :watch => {
      state = database.state()
      view = View.of(state.board, role)

      // The client may have kept its mirror, and the board may have changed since its last batch.
      changes = view.changes_since(@mirror?.view else View.empty(), sends_every_row: true)
      @mirror = Mirror { view, revision: state.revision }
      "OK\n{changes}SYNC\n"
    }
    :command(command) => {
      database.change(
        rules.no_caller(),
        (state, tx) => commands.run(edit state.board, role, command, tx.now),
      )
      "OK\n"
    }
  }
}
