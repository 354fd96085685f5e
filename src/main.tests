// These tests run the real main on a simulated network, disk and clock.
import server/scenarios { checkpoint, power_loss, send_sigterm, start, write_bytes }

with scenarios

fn with_server(scenario: fn()) {
  scenarios.run(main, settings: ["--listen", "127.0.0.1:8090"], scenario)
}

// Returns the time that's so many seconds after a moment in 2096, long after a scene begins.
fn at(seconds: Int) -> Int { 4_000_000_000_000 + seconds * 1_000 }

// Sends a request on the named connection, which stays open. Returns the reply, which is empty if
// there wasn't one.
fn send(connection: Str, request: Str) -> Text {
  write_bytes(connection, "{request}\n", 10s).bytes().utf8_lossy().trim_end()
}

test "an advertised window survives a power failure" {
  with_server(() => {
    expect send("before", "CONTACT pass sat oslo {at(0)} {at(60)} 100") == "OK 0"

    power_loss()
    start([])
    expect send("after", "CONTACT pass sat oslo {at(0)} {at(61)} 100") == "ERR exists"
    expect send("after", "CONTACT old sat oslo 0 1 100") == "ERR past"
  })
}

test "a line that isn't a command closes the connection, and the lines after it aren't run" {
  with_server(() => {
    reply = write_bytes("stranger", "HELLO\nCONTACT pass sat oslo {at(0)} {at(60)} 1\n", 1s)
    expect reply.bytes() == "ERR unknown\n"
    expect reply.is_closed()
    expect send("oslo", "CONTACT pass sat oslo {at(0)} {at(60)} 2") == "OK 0"
  })
}

test "a shutdown doesn't wait for an idle client" {
  with_server(() => {
    expect send("oslo", "CONTACT") == "ERR args"
    since = checkpoint()
    send_sigterm()
    expect since.exit_codes() == [0]
    elapsed_ms = checkpoint().at - since.at
    expect elapsed_ms < 1_000
  })
}
