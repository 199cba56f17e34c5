// Handles one connection. A command gets its reply only once it's safely on disk, and a client is
// shown only what's on disk.
import error
import net
import server/listener
import server/rules
import ./commands
import ./protocol
import ./rejection { Rejection }
import ./state { database }
import ./view { View }

const max_line_size = 1_024

pub const options: listener.Options = listener.Options {
  request_read_timeout: 30s,
  shutdown_timeout: 4s,
  files_per_connection: 0,
}

pub fn handle_connection(edit connection: listener.Connection) {
  loop {
    connection.mark_idle()  // A shutdown doesn't wait for a connection that is between requests.
    line = connection.read_line(max_line_size)
    reply = respond(line) catch e {
      match e {
        // The client may be speaking another protocol, so its later lines mustn't run as commands.
        Rejection(:unknown) => return connection.send(refusal(:unknown))
        Rejection(reason) => refusal(reason)
        error.Error(failure) => {
          Log.line("can't save a change: {failure}")
          return connection.send("ERR down the change may not have been saved\n")
        }
      }
    }

    connection.send(reply)
  }
}

// The protocol has no message for the end of a connection.
pub fn send_goodbye(_socket: net.Conn, _reason: listener.EndReason) {}

fn refusal(reason: Rejection) -> Text { "ERR {reason.name} {reason.message}\n" }

fn respond(line: [u8]) -> Text {
  match protocol.parse(line) {
    :show => "{View.of(database.state().board).text()}OK\n"
    :command(command) => {
      database.change(rules.no_caller(), (state, _) => commands.run(edit state.board, command))
      "OK\n"
    }
  }
}
