// TOKENS=NAME:TOKEN,… contact-router --listen HOST:PORT [--data DIR] [--notice MS]
//
// Plans routes for batches of data through future satellite passes. README.md has the protocol.
import cli
import net
import system
import tasks
import server/config
import server/listener
import server/saved_state
import ./expiry
import ./state { database }
import ./talk
import ./units { Name, Notice }

data Options is cli.Cli {
  listen: net.Address,  // where stations and peers connect
  data: cli.File?,      // the folder that holds the plan (data by default)
  notice: Notice = 0,   // how many milliseconds ahead a hop has to be, to be booked or displaced
}

fn read_tokens() -> config.Tokens {
  tokens = config.tokens_from_env("TOKENS")
  if tokens.names().any(name => Name.of(name) is none) {
    fail config.exit_error(2, "a name in TOKENS has to be 1 to 32 of a-z, 0-9, '-', '_' and '.'")
  }

  tokens
}

fn run_listener(address: net.Address, tokens: config.Tokens, notice: Notice) {
  has_listened = listener.serve(
    address.host,
    address.port,
    talk.options,
    port => Console.line("listening on {address.line_with_port(port)}"),
    connection => talk.handle_connection(edit connection, tokens, notice),
    talk.send_goodbye,
    background: expiry.forget_old_regularly,
  )
  if not has_listened { tasks.quit(1) }
}

// The exit code is 2 for a bad setting, 3 if the data is in use, 4 if it's damaged, and 1 for any
// other failure.
fn main() {
  system.private_file_modes()  // so that this machine's other users can't read what it saves
  options = cli.read<Options>("contact-router")
  tokens = read_tokens()
  data: Path = options.data?.path() else "data"
  with saved_state.Store = database.open_in(data) {
    database.upkeep().run(() => run_listener(options.listen, tokens, options.notice))
  }
}
