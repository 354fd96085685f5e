// Handles one connection. A write gets its reply only once it's safely on disk, and a read sees
// only what's on disk.
import error
import net
import server/auth_throttle
import server/config
import server/listener
import server/rules
import ./commands
import ./memory
import ./places { Places }
import ./protocol { Command }
import ./quotas { Quotas }
import ./rejection { Rejection }
import ./queries
import ./replies { ok, refuse, send_now }
import ./shares
import ./state { database }
import ./units { Name, Notice, time_of }
import ./watcher { Watcher }

const max_line_size = 1_024
const max_watch = 30s

pub const options: listener.Options = listener.Options {
  request_read_timeout: 30s,
  shutdown_timeout: 4s,
  files_per_connection: 0,
}

pub fn handle_connection(
  edit connection: listener.Connection,
  tokens: config.Tokens,
  notice: Notice,
) {
  connection.mark_idle()
  first_line = connection.read_line(max_line_size)
  caller = sign_in(connection, first_line, tokens) catch reason {
    return refuse(edit connection, reason)
  }

  _place = Places.take_place(caller) else return refuse(edit connection, :busy)
  serve(edit connection, caller, notice)
}

fn serve(edit connection: listener.Connection, caller: Name, notice: Notice) {
  // **No reply is held back.** Each one has left before the connection's next request is read.
  claim before listener.Connection.read_line {
    after listener.Connection.send returned _ { listener.Connection.flush returned _ }
  }

  send_now(edit connection, ok([]))
  loop {
    connection.mark_idle()  // A shutdown doesn't wait for a connection that is between requests.
    line = connection.read_line(max_line_size)
    respond(edit connection, caller, line, notice) catch e {
      match e {
        // The client may be speaking another protocol, so its later lines mustn't run as commands.
        Rejection(:unknown) => return refuse(edit connection, :unknown)
        Rejection(reason) => refuse(edit connection, reason)
        listener.EndReason(reason) => fail reason
        error.Error(failure) => {
          Log.line("the store failed: {failure}")
          return send_now(edit connection, "ERR down\n")
        }
      }
    }
  }
}

// Returns the caller's name.
fn sign_in(connection: listener.Connection, line: [u8], tokens: config.Tokens) -> Name {
  match auth_throttle.verify_token_text(connection.socket, protocol.parse_sign_in(line), tokens) {
    :valid(name) => Name.of(name) else panic("main has checked every name in TOKENS")
    :invalid => fail Rejection.auth
    :try_later => fail Rejection.later
  }
}

fn respond(edit connection: listener.Connection, caller: Name, line: [u8], notice: Notice) {
  message = protocol.parse(line)
  var watcher = Watcher.connected
  if message is :watch(cursor) { wait_for_news(edit connection, edit watcher, caller, cursor) }

  largest = memory.largest_reply(database.state(), caller, message, Quotas {})
  hold = shares.wait_for_room(edit connection, caller, memory.kind_of(message), largest)
  reply = match message {
    :command(command) => run_command(caller, command, notice)
    :look_up(name) => ok(queries.look_up(database.state(), caller, name))
    :watch(cursor) => watcher.rest_of_reply(queries.news(database.state(), caller, cursor))
  }

  hold.start_sending(reply.size)
  send_now(edit connection, reply)
}

fn run_command(caller: Name, command: Command, notice: Notice) -> Text {
  database.change(rules.no_caller(), (state, tx) => {
    if command is :cancel(_) | :drop(_) { tx.allow_when_full() }
    ok(commands.run(edit state, caller, command, time_of(tx.now), notice, Quotas {}))
  })
}

// It returns early if the server is shutting down.
fn wait_for_news(
  edit connection: listener.Connection,
  edit watcher: Watcher,
  caller: Name,
  cursor: Int,
) {
  if cursor > database.state().last_revision { return }  // `queries.news` refuses it.

  give_up_at = Clock.monotonic() + max_watch
  while Clock.monotonic() < give_up_at and not listener.is_draining() {
    if queries.has_news(database.state(), caller, cursor) { break }
    watcher.wait(edit connection, caller, state => queries.has_news(state, caller, cursor))
  }
}

// The protocol has no message for the end of a connection.
pub fn send_goodbye(_socket: net.Conn, _reason: listener.EndReason) {}
