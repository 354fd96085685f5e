// Handles one connection. A write gets its reply only once it's safely on disk, and a read sees
// only what's on disk.
import error
import net
import server/auth_throttle
import server/config
import server/listener
import server/rules
import ./commands
import ./protocol { Command }
import ./rejection { Rejection }
import ./queries
import ./state { database }
import ./units { Name, Time }

const max_line_size = 1_024

pub const options: listener.Options = listener.Options {
  request_read_timeout: 30s,
  shutdown_timeout: 4s,
  files_per_connection: 0,
}

pub fn handle_connection(edit connection: listener.Connection, tokens: config.Tokens) {
  connection.mark_idle()
  first_line = connection.read_line(max_line_size)
  caller = sign_in(connection, first_line, tokens) catch reason {
    return connection.send("ERR {reason.name}\n")
  }

  send_ok(edit connection, [])
  loop {
    connection.mark_idle()  // A shutdown doesn't wait for a connection that is between requests.
    line = connection.read_line(max_line_size)
    lines = respond(caller, line) catch e {
      match e {
        // The client may be speaking another protocol, so its later lines mustn't run as commands.
        Rejection(:unknown) => return connection.send("ERR unknown\n")
        Rejection(reason) => {
          connection.send("ERR {reason.name}\n")
          continue
        }
        error.Error(failure) => {
          Log.line("can't save a change: {failure}")
          return connection.send("ERR down\n")
        }
      }
    }

    send_ok(edit connection, lines)
  }
}

// Returns the caller's name.
fn sign_in(connection: listener.Connection, line: [u8], tokens: config.Tokens) -> Name {
  match auth_throttle.verify_token_text(connection.socket, protocol.parse_sign_in(line), tokens) {
    :valid(name) => Name.of(name) else panic("main has checked every name in TOKENS")
    :invalid => fail Rejection.auth
    :try_later => fail Rejection.later
  }
}

fn respond(caller: Name, line: [u8]) -> List<Text> {
  match protocol.parse(line) {
    :command(command) => run_command(caller, command)
    :look_up(name) => queries.look_up(database.state(), caller, name)
  }
}

fn run_command(caller: Name, command: Command) -> List<Text> {
  database.change(rules.no_caller(), (state, tx) => {
    now = Time.of(tx.now.ms()) else panic("the clock is set to before 1970 or after 9999")
    commands.run(edit state, caller, command, now)
  })
}

fn send_ok(edit connection: listener.Connection, lines: [Text]) {
  connection.send("OK {lines.size}\n")
  for line in lines { connection.send("{line}\n") }
}

// The protocol has no message for the end of a connection.
pub fn send_goodbye(_socket: net.Conn, _reason: listener.EndReason) {}
