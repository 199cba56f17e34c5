// TOKENS=NAME:TOKEN,… pickup --listen HOST:PORT [--data DIR]
//
// Plans airport pickups, and repairs the plan as flights slip. README.md lists the commands.
import cli
import net
import system
import tasks
import server/config
import server/listener
import server/saved_state
import ./access
import ./privacy
import ./state { database }
import ./talk

data Options is cli.Cli {
  listen: net.Address,  // where clients connect
  data: cli.File?,      // the folder that holds the board (data by default)
}

fn read_tokens() -> config.Tokens {
  tokens = config.tokens_from_env("TOKENS")
  if tokens.names().any(name => access.role_of(name) is none) {
    fail config.exit_error(2, "a name in TOKENS must be coordinator, greeter-WHO or driver-VAN")
  }

  tokens
}

fn run_listener(address: net.Address, tokens: config.Tokens) {
  has_listened = listener.serve(
    address.host,
    address.port,
    talk.options,
    port => Console.line("listening on {address.line_with_port(port)}"),
    connection => talk.handle_connection(edit connection, tokens),
    talk.send_goodbye,
  )
  if not has_listened { tasks.quit(1) }
}

// The exit code is 2 for a bad setting, 3 if the data is in use, 4 if it's damaged, and 1 for any
// other failure.
fn main() {
  system.private_file_modes()  // so that this machine's other users can't read what it saves
  options = cli.read<Options>("pickup")
  tokens = read_tokens()
  data: Path = options.data?.path() else "data"
  with saved_state.Store = database.open_in(data, saved_state.Options {}) {
    database.upkeep().run(() => run_listener(options.listen, tokens))
  }
}
