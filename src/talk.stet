// Handles one connection. A command gets its reply only once it's safely on disk, and a client is
// shown only what's on disk.
import error
import net
import server/auth_throttle
import server/config
import server/listener
import server/rules
import ./access { Role }
import ./commands
import ./protocol
import ./rejection { Rejection }
import ./state { database }
import ./view { View }

const max_line_size = 1_024

pub const options: listener.Options = listener.Options {
  request_read_timeout: 30s,
  shutdown_timeout: 4s,
  files_per_connection: 0,
}

pub fn handle_connection(edit connection: listener.Connection, tokens: config.Tokens) {
  role = sign_in(edit connection, tokens) else return
  connection.idle_timeout = forever  // A greeter may have nothing to report for hours.
  loop {
    connection.mark_idle()  // A shutdown doesn't wait for a connection that is between requests.
    line = connection.read_line(max_line_size)
    reply = respond(role, line) catch e {
      match e {
        // The client may be speaking another protocol, so its later lines mustn't run as commands.
        Rejection(:unknown) => return connection.send(refusal(:unknown))
        Rejection(reason) => refusal(reason)
        error.Error(failure) => {
          Log.line("can't save a change: {failure}")
          return connection.send("ERR down the change may not have been saved\n")
        }
      }
    }

    connection.send(reply)
  }
}

// Returns none if the connection should be closed.
fn sign_in(edit connection: listener.Connection, tokens: config.Tokens) -> Role? {
  connection.mark_idle()
  token = protocol.parse_sign_in(connection.read_line(max_line_size)) else {
    connection.send("ERR auth begin with AUTH and your token\n")
    return none
  }

  match auth_throttle.verify_token_text(connection.socket, token, tokens) {
    :valid(account) => {
      connection.send("OK\n")
      return access.role_of(account) else panic("main has checked every name in TOKENS")
    }
    :invalid => connection.send("ERR auth that token is wrong\n")
    :try_later => connection.send("ERR auth too many wrong tokens, so try later\n")
  }

  none
}

// The protocol has no message for the end of a connection.
pub fn send_goodbye(_socket: net.Conn, _reason: listener.EndReason) {}

fn refusal(reason: Rejection) -> Text { "ERR {reason.name} {reason.message}\n" }

fn respond(role: Role, line: [u8]) -> Text {
  match protocol.parse(line) {
    :show => "{View.of(database.state().board, role).text()}OK\n"
    :command(command) => {
      database.change(
        rules.no_caller(),
        (state, tx) => commands.run(edit state.board, role, command, tx.now),
      )
      "OK\n"
    }
  }
}
