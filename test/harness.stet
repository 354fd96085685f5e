// Starts the built server, and talks to it on real sockets. The scripts share it.
import exec
import net
import settings
import tasks
import server/listener

pub type Client { socket: net.Conn, connection: listener.Connection }

pub const max_connections = 256

const tokens = exec.EnvVar {
  name: "TOKENS",
  value: "ann:token-for-ann-0000,bob:token-for-bob-0000,cy:token-for-cy-0000",
}

fn port_number() -> net.Port { settings.port("PORT") else panic("PORT isn't set") }

// A node that has a data folder of its own, so it starts empty.
pub type Server { memory: Literal?, notice: Int, data: Text }

// `memory` is its limit, such as "1G".
pub fn Server.new(memory: Literal? = none, notice: Int = 0) -> Server {
  Server { memory, notice, data: "data-{Clock.now().micros()}" }
}

// Starts the server, and shuts it down after the scenario. A second run is a restart.
pub fn Server.run(self, scenario: fn()) {
  var settings: List<exec.EnvVar> = [tokens]
  if @memory is some(limit) {
    settings.push(exec.EnvVar { name: "STET_MEMORY", value: "{limit}" })
  }

  program = Env.get("PROGRAM") else panic("PROGRAM isn't set")
  address: Text = "127.0.0.1:{port_number()}"
  command =
    exec.any_program(program, ["--listen", address, "--data", @data, "--notice", "{@notice}"])
  how = exec.Start { output: :pipe, error: :inherit, settings }
  :started(server) = exec.start(command, how) else panic("the server didn't start")
  if Exec.stream(server, :output)?.next() is none { panic("the server didn't start") }

  scenario()
  if exec.stop(server, :term, 10s) is not :exited(0) { panic("the server didn't stop cleanly") }
}

pub fn connect() -> Client {
  socket = net.connect("127.0.0.1", port_number()) catch e { panic("can't connect: {e}") }
  connection = listener.wrap_outgoing(socket.id(), 5m)
  Client { socket, connection }
}

// Returns none if the caller has too many connections.
pub fn try_sign_in(caller: Str) -> Client? {
  var client = connect()
  match client.status_of("AUTH token-for-{caller}-0000") {
    "OK 0" => client
    "ERR busy" => none
    else => panic("{caller} can't sign in")
  }
}

// It tries again for a while, since the server may not have seen the end of earlier connections.
pub fn sign_in(caller: Str) -> Client {
  for _ in 0..6_000 {
    if try_sign_in(caller) is some(client) { return client }
    _ = tasks.sleep(10ms)
  }

  panic("none of {caller}'s places came free")
}

pub fn sign_in_many(caller: Str, count: Int) -> List<Client> {
  var clients = List<Client>()
  for _ in 0..count { clients.push(sign_in(caller)) }
  clients
}

// Signs in on as many connections as the server lets one caller have.
pub fn take_every_place(caller: Str) -> List<Client> {
  clients = sign_in_many(caller, max_connections)
  confirm(try_sign_in(caller) is none, "{caller} can have no more connections")
  clients
}

pub fn Client.send(edit self, request: Str) {
  @connection.send("{request}\n") catch e { panic("can't send {request}: {e}") }
}

// Sends a request, and reads just the first line of its reply.
pub fn Client.status_of(edit self, request: Str) -> Text {
  @send(request)
  @read_line()
}

// Returns the lines after the reply's "OK", and panics on any other reply.
pub fn Client.ask(edit self, request: Str) -> List<Text> {
  @send(request)
  @reply_to(request)
}

// The second half of `ask`, for a request that has been sent already.
pub fn Client.reply_to(edit self, request: Str) -> List<Text> {
  status = @read_line()
  count = status.strip_prefix("OK ")?.to_int() else panic("{request} got {status}")
  var lines = List<Text>()
  for _ in 0..count { lines.push(@read_line()) }
  lines
}

// Sends requests without waiting for their replies. The server may have closed the connection.
pub fn Client.send_unread(edit self, requests: Str) {
  @connection.send(requests) catch _ {}
}

// Whether the server closes the connection cleanly, with nothing more to say.
pub fn Client.is_closed(edit self) -> Bool {
  _ = @connection.read_some(1) catch reason { return reason is :closed }
  false
}

pub fn Client.close_sending_side(self) { Net.shutdown(@socket) }
pub fn Client.close(take self) { Net.close(@socket) }
pub fn Client.reset(take self) { net.reset(@socket) }

fn Client.read_line(edit self) -> Text {
  line = @connection.read_line(1_024) catch e { panic("there was no reply: {e}") }
  line.utf8_lossy()
}

// Sends so many requests, from 50 connections at once.
pub fn send_all(caller: Str, count: Int, request: pure fn(Int) -> Text) {
  _ = tasks.map_index(50, first => {
    var client = sign_in(caller)
    for i in first..count by 50 { _ = client.ask(request(i)) }
  })
}

pub fn confirm(holds: Bool, rule: Str) {
  if not holds { panic("it isn't true that {rule}") }
}
