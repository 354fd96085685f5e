// These tests run the real main on a simulated network, disk and clock.
import json
import net
import tasks
import server/listener
import server/scenarios { checkpoint, power_loss, send_sigterm, start, write_bytes }

with scenarios

const tokens = "TOKENS=oslo:token-for-oslo-0000,nome:token-for-nome-0000,ops:token-for-ops-0000"

// Starts the server, and signs in on a connection for each caller, which has the caller's name.
fn with_server(scenario: fn()) {
  scenarios.run(main, settings: [tokens, "--listen", "127.0.0.1:8090"], () => {
    for caller in ["oslo", "nome", "ops"] { sign_in(caller, caller) }
    scenario()
  })
}

fn sign_in(connection: Str, caller: Str) {
  expect send(connection, "AUTH token-for-{caller}-0000") == "OK 0"
}

// Returns the time that's so many seconds after a moment in 2096, long after a scene begins.
fn at(seconds: Int) -> Int { 4_000_000_000_000 + seconds * 1_000 }

// Sends a request on the named connection, which stays open. Returns the reply, which is empty if
// there wasn't one.
fn send(connection: Str, request: Str) -> Text {
  write_bytes(connection, "{request}\n", 10s).bytes().utf8_lossy().trim_end()
}

test "an advertised window survives a power failure" {
  with_server(() => {
    expect send("oslo", "CONTACT pass sat oslo {at(0)} {at(60)} 100") == "OK 0"

    power_loss()
    start([])
    sign_in("after", "oslo")
    expect send("after", "CONTACT pass sat oslo {at(0)} {at(61)} 100") == "ERR exists"
    expect send("after", "CONTACT old sat oslo 0 1 100") == "ERR past"
  })
}

test "a line that isn't a command closes the connection, and the lines after it aren't run" {
  with_server(() => {
    reply = write_bytes("oslo", "HELLO\nCONTACT pass sat oslo {at(0)} {at(60)} 1\n", 1s)
    expect reply.bytes() == "ERR unknown\n"
    expect reply.is_closed()
    sign_in("again", "oslo")
    expect send("again", "CONTACT pass sat oslo {at(0)} {at(60)} 2") == "OK 0"
  })
}

test "a caller who hasn't given a right token is turned away" {
  with_server(() => {
    request = "CONTACT pass sat oslo {at(0)} {at(60)} 1"
    reply = write_bytes("stranger", "{each("AUTH wrong", "AUTH", request)}\n{request}\n", 1s)
    expect reply.bytes() == "ERR auth\n"
    expect reply.is_closed()
  })
}

test "two stations can use the same name" {
  with_server(() => {
    expect send("oslo", "CONTACT pass sat oslo {at(0)} {at(60)} 100") == "OK 0"
    expect send("nome", "CONTACT pass sat nome {at(0)} {at(60)} 100") == "OK 0"
  })
}

test "the server won't start with a caller's name that could pass for part of an id" {
  scenarios.run(main, autostart: false, settings: ["TOKENS=a/b:token-for-ab-0000"], () => {
    expect scenarios.run_command("--listen 127.0.0.1:8090").exit_code == 2
  })
}

test "a shutdown doesn't wait for an idle client" {
  with_server(() => {
    expect send("oslo", "CONTACT") == "ERR args"
    since = checkpoint()
    send_sigterm()
    expect since.exit_codes() == [0]
    elapsed_ms = checkpoint().at - since.at
    expect elapsed_ms < 1_000
  })
}

test "peers that ask at once don't get the same room" {
  with_server(() => {
    expect send("oslo", "CONTACT pass sat oslo {at(0)} {at(60)} 100") == "OK 0"
    request = "ROUTE b sat oslo 2500 normal 0 {at(60)}"
    replies =
      simulate(only: [], () => tasks.map(["oslo", "nome", "ops"], peer => send(peer, request)))
    expect replies.map(reply => copy reply.cut_last('\n').1 else reply).sorted() == [
      "ERR undeliverable",
      "HOP oslo/pass sat oslo {at(0)} {at(25)}",
      "HOP oslo/pass sat oslo {at(25)} {at(50)}",
    ]
  })
}

test "a route that can't be saved books nothing" {
  with_server(() => {
    expect send("oslo", "CONTACT pass sat oslo {at(0)} {at(60)} 100") == "OK 0"
    scenarios.set_disk_fault(:full)
    expect send("ops", "ROUTE b sat oslo 6000 normal 0 {at(60)}") == "ERR down"

    scenarios.set_disk_fault(:ok)
    expect send("nome", "ROUTE b sat oslo 6000 normal 0 {at(60)}")
      .starts_with("OK 2\nROUTED nome/b")
  })
}

// Oslo's pass is the first, and Nome's is the fallback.
fn advertise_two_passes() {
  expect send("oslo", "CONTACT pass sat home {at(0)} {at(60)} 100") == "OK 0"
  expect send("nome", "CONTACT pass sat home {at(100)} {at(160)} 100") == "OK 0"
}

fn route_by(station: Str, depart: Int) -> Text {
  arrive = at(depart + 10)
  "OK 2\nROUTED ops/b {arrive}\nHOP {station}/pass sat home {at(depart)} {arrive}"
}

test "a route that races with a cancellation doesn't stay on the canceled window" {
  with_server(() => {
    advertise_two_passes()
    _ = simulate(
      only: [],
      () => tasks.all(
        () => send("ops", "ROUTE b sat home 1000 normal 0 {at(900)}"),
        () => send("oslo", "CANCEL pass"),
      ),
    )
    expect send("ops", "BATCH b") == route_by("nome", 100)
  })
}

// This runs many times, each with a different fault inside `simulate`: a crash, a power loss, a
// full disk or a failed sync, at each write and sync in turn.
test "whatever fails, a cancellation and its replanning happen together, and a confirmed one is kept" {
  with_server(() => {
    advertise_two_passes()
    expect send("ops", "ROUTE b sat home 1000 normal 0 {at(900)}") == route_by("oslo", 0)
    reply = simulate(() => send("oslo", "CANCEL pass"))

    for caller in ["ops", "oslo"] { sign_in("{caller}-again", caller) }

    // The write goes first, since it waits for a cancellation that's still being saved.
    window = send("oslo-again", "CONTACT pass sat home {at(0)} {at(60)} 100")
    route = send("ops-again", "BATCH b")
    was_saved = route == route_by("nome", 100) and window == "ERR withdrawn"
    was_dropped = route == route_by("oslo", 0) and window == "OK 0"
    expect was_saved or (was_dropped and not reply.starts_with("OK"))
  })
}

test "a cancellation that outlives its connection is seen only once it's saved, and then whole" {
  with_server(() => {
    advertise_two_passes()
    expect send("ops", "ROUTE b sat home 1000 normal 0 {at(900)}") == route_by("oslo", 0)
    sign_in("again", "oslo")

    scenarios.set_disk_fault(:slow(2s))
    expect write_bytes("oslo", "CANCEL pass\n", 100ms).bytes() == ""
    scenarios.close("oslo")
    expect send("ops", "BATCH b") == route_by("oslo", 0)
    expect send("again", "CONTACT pass sat home {at(0)} {at(60)} 100") == "ERR withdrawn"
    expect send("ops", "BATCH b") == route_by("nome", 100)
  })
}

fn receive(connection: Str, timeout: Duration) -> Text {
  write_bytes(connection, "", timeout).bytes().utf8_lossy().trim_end()
}

test "a watching owner hears of a cancellation at once, and one that was away hears later" {
  with_server(() => {
    expect send("oslo", "CONTACT pass sat home {at(0)} {at(60)} 100") == "OK 0"
    expect send("ops", "ROUTE b sat home 1000 normal 0 {at(900)}") == route_by("oslo", 0)
    expect send("ops", "WATCH 1") == ""

    report = "OK 2\nCURSOR 2\nUNDELIVERABLE ops/b sat"
    expect send("oslo", "CANCEL pass") == "OK 1\nUNDELIVERABLE ops/b sat"
    expect receive("ops", 10ms) == report

    power_loss()
    start([])
    sign_in("back", "ops")
    expect send("back", "WATCH 1") == report
  })
}

test "a watch with no news ends after 30 seconds, or at a shutdown" {
  with_server(() => {
    expect send("ops", "WATCH 1") == "ERR bad"
    expect send("ops", "WATCH 0") == ""
    expect receive("ops", 19s) == ""
    expect receive("ops", 3s) == "OK 1\nCURSOR 0"

    expect send("ops", "WATCH 0") == ""
    since = checkpoint()
    send_sigterm()
    expect since.exit_codes() == [0]
    expect receive("ops", 1s) == "OK 1\nCURSOR 0"
  })
}

test "the server follows its clock, and forgets a batch a day after it arrives" {
  with_server(() => {
    advertise_two_passes()
    expect send("ops", "ROUTE b sat home 1000 normal 0 {at(900)}") == route_by("oslo", 0)

    scenarios.move_clock(Duration.from_ms(at(20) - checkpoint().at))
    expect send("oslo", "CANCEL pass") == "OK 0"  // The batch has already crossed it.
    expect send("ops", "BATCH b") == route_by("oslo", 0)

    scenarios.move_clock(24h)
    scenarios.wait(61s)
    sign_in("later", "ops")
    expect send("later", "BATCH b") == "ERR missing"
  })
}

test "the server won't start with a notice that isn't 0 to 3,600,000 whole milliseconds" {
  notice = each("-1", "1.5", "3600001", "5s", "''")
  scenarios.run(main, autostart: false, settings: [tokens], () => {
    ended = scenarios.run_command("--listen 127.0.0.1:8090 --notice {notice}")
    expect ended.exit_code == 2 and ended.stderr.contains("--notice")
  })
}

test "a restart with another notice moves no route, and applies to later changes" {
  with_server(() => {
    advertise_two_passes()
    scenarios.move_clock(Duration.from_ms(at(-60) - checkpoint().at))
    expect send("ops", "ROUTE b sat home 1000 normal 0 {at(900)}") == route_by("oslo", 0)

    start(["--listen", "127.0.0.1:8090", "--notice", "3600000"])
    sign_in("patient", "ops")
    expect send("patient", "BATCH b") == route_by("oslo", 0)
    expect send("patient", "CONTACT long sat home {at(0)} {at(9_000)} 100") == "OK 0"
    horizon = checkpoint().at + 1 + 3_600_000  // The request takes 1 ms to reach the server.
    expect send("patient", "ROUTE c sat home 100 urgent 0 {at(9_000)}")
      == "OK 2\nROUTED ops/c {horizon + 1_000}\nHOP ops/long sat home {horizon} {horizon + 1_000}"

    start(["--listen", "127.0.0.1:8090"])
    sign_in("hasty", "oslo")
    expect send("hasty", "CANCEL pass") == "OK 1\nROUTED ops/b {at(10)}"
  })
}

// The shipment's three pieces fill Oslo's pass, and push a batch that was there on to Nome's.
fn ship_orbit() -> Text { "SHIP o sat home 6000 urgent 0 {at(900)} 2000" }

fn orbit_as_booked(owner: Str) -> Text {
  pieces = List.filled_by(3, i => {
    (depart, arrive) = (at(i * 20), at(i * 20 + 20))
    "ROUTED {owner}/o:{i + 1} {arrive}\nHOP oslo/pass sat home {depart} {arrive}"
  })

  "OK 7\nCOMPLETE {owner}/o {at(60)}\n{pieces.join("\n")}"
}

test "whatever fails, a shipment is booked whole or not at all, and a confirmed one is kept" {
  with_server(() => {
    advertise_two_passes()
    expect send("ops", "ROUTE b sat home 1000 normal 0 {at(900)}") == route_by("oslo", 0)
    reply = simulate(() => send("nome", ship_orbit()))

    for caller in ["ops", "nome"] { sign_in("{caller}-again", caller) }

    // The write goes first, since it waits for a shipment that's still being saved.
    name = send("nome-again", "ROUTE o sat nowhere 1 bulk 0 0")
    (orbit, route) = (send("nome-again", "BATCH o"), send("ops-again", "BATCH b"))
    if name == "ERR exists" {
      expect orbit == orbit_as_booked("nome") and route == route_by("nome", 100)
    } else {
      expect name == "ERR undeliverable" and not reply.starts_with("OK")
      expect orbit == "ERR missing" and route == route_by("oslo", 0)
      expect send("nome-again", "ROUTE c sat home 5000 bulk 0 {at(60)}").starts_with("OK 2")
    }
  })
}

test "a shipment that's refused at its last piece changes nothing for anybody" {
  with_server(() => {
    advertise_two_passes()
    expect send("ops", "ROUTE b sat home 1000 normal 0 {at(900)}") == route_by("oslo", 0)
    expect send("ops", "WATCH 1") == ""

    expect send("nome", "SHIP o sat home 6001 urgent 0 {at(60)} 2000") == "ERR undeliverable"
    expect receive("ops", 30s) == "OK 1\nCURSOR 1"
    expect send("ops", "BATCH b") == route_by("oslo", 0)
    expect send("nome", "BATCH o") == "ERR missing"
    expect send("nome", "WATCH 2") == "ERR bad"  // Nor did it use up a revision.
  })
}

test "of the shipments that race for one pass, one gets all of it" {
  with_server(() => {
    expect send("oslo", "CONTACT pass sat home {at(0)} {at(60)} 100") == "OK 0"
    peers = ["oslo", "nome", "ops"]
    replies = simulate(only: [], () => tasks.map(peers, peer => send(peer, ship_orbit())))
    expect replies.count(reply => reply == "ERR undeliverable") == 2
    expect peers.any(peer => replies.has(orbit_as_booked(peer)))
  })
}

test "a shipment that's short says the same after a restart" {
  with_server(() => {
    expect send("oslo", "CONTACT p sat gs {at(0)} {at(25)} 1000") == "OK 0"
    expect send("oslo", "CONTACT q sat gs {at(100)} {at(125)} 1000") == "OK 0"
    ship = "SHIP o sat gs 45000 normal {at(0)} {at(600)} 10000"
    expect send("ops", ship).starts_with("OK 11\nCOMPLETE ops/o {at(120)}\n")
    expect send("oslo", "CONTACT r sat gs {at(200)} {at(210)} 1000") == "OK 0"
    expect send("oslo", "CANCEL q") == "OK 2\nROUTED ops/o:3 {at(210)}\nUNDELIVERABLE ops/o:4 sat"
    (report, news) = (send("ops", "BATCH o"), send("ops", "WATCH 5"))
    expect report.starts_with("OK 10\nSHORT ops/o 10000\n")
      and news.ends_with("\nSHORT ops/o 10000")

    power_loss()
    start([])
    sign_in("back", "ops")
    expect send("back", "BATCH o") == report and send("back", ship) == report
    expect send("back", "WATCH 5") == news
  })
}

test "a watching owner hears of a correction at once, and the new times survive a restart" {
  with_server(() => {
    expect send("oslo", "CONTACT p sat gs {at(0)} {at(45)} 1000") == "OK 0"
    for name in ["a", "b", "c"] {
      expect send("ops", "ROUTE {name} sat gs 10000 normal 0 {at(600)}").starts_with("OK 2")
    }

    expect send("ops", "WATCH 3") == ""
    expect send("oslo", "RETIME p {at(2)} {at(47)}") == "OK 1\nROUTED ops/a {at(40)}"
    expect receive("ops", 10ms)
      == "OK 3\nCURSOR 4\nROUTED ops/a {at(40)}\nHOP oslo/p sat gs {at(30)} {at(40)}"

    power_loss()
    start([])
    sign_in("back", "oslo")
    expect send("back", "CONTACT p sat gs {at(2)} {at(47)} 1000") == "OK 0"
    expect send("back", "CONTACT p sat gs {at(0)} {at(45)} 1000") == "ERR exists"
    expect send("back", "RETIME p {at(2)} {at(47)}") == "OK 0"
  })
}

test "a route that races with a correction ends up within the new times" {
  with_server(() => {
    advertise_two_passes()
    _ = simulate(
      only: [],
      () => tasks.all(
        () => send("ops", "ROUTE b sat home 1000 normal 0 {at(900)}"),
        () => send("oslo", "RETIME pass {at(5)} {at(65)}"),
      ),
    )
    expect send("ops", "BATCH b") == route_by("oslo", 5)
  })
}

test "whatever fails, a correction and its replanning happen together, and a confirmed one is kept" {
  with_server(() => {
    advertise_two_passes()
    expect send("ops", "ROUTE b sat home 1000 normal 0 {at(900)}") == route_by("oslo", 0)
    reply = simulate(() => send("oslo", "RETIME pass {at(5)} {at(65)}"))

    for caller in ["ops", "oslo"] { sign_in("{caller}-again", caller) }

    // The write goes first, since it waits for a correction that's still being saved.
    window = send("oslo-again", "CONTACT pass sat home {at(5)} {at(65)} 100")
    route = send("ops-again", "BATCH b")
    was_saved = route == route_by("oslo", 5) and window == "OK 0"
    was_dropped = route == route_by("oslo", 0) and window == "ERR exists"
    expect was_saved or (was_dropped and not reply.starts_with("OK"))
  })
}

test "a correction that can't be saved changes nothing" {
  with_server(() => {
    advertise_two_passes()
    expect send("ops", "ROUTE b sat home 1000 normal 0 {at(900)}") == route_by("oslo", 0)
    scenarios.set_disk_fault(:full)
    expect send("oslo", "RETIME pass {at(5)} {at(65)}") == "ERR down"

    scenarios.set_disk_fault(:ok)
    sign_in("again", "oslo")
    expect send("again", "CONTACT pass sat home {at(0)} {at(60)} 100") == "OK 0"
    expect send("ops", "BATCH b") == route_by("oslo", 0)
  })
}

test "each reply is sent within the notice, whatever follows it on the connection" {
  with_server(() => {
    start(["--listen", "127.0.0.1:8090", "--notice", "1300"])
    sign_in("setup", "oslo")
    for k in 0..3 {
      expect send("setup", "CONTACT d{k} a{k} gs {at(0)} {at(60)} 1000") == "OK 0"
      expect send("setup", "ROUTE b{k} a{k} gs 1 normal 0 {at(60)}").starts_with("OK 2")
      expect send("setup", "CONTACT e{k} a{k} gs 0 {at(60)} 1000") == "OK 0"
    }

    scenarios.set_disk_fault(:slow(1s))
    requests = "AUTH token-for-oslo-0000\nBATCH none\nCANCEL d0\nCANCEL d1\nCANCEL d2"
    expect send("script", requests) == "OK 0\nERR missing"
    for k in 0..3 {
      reply = receive("script", 10s)
      expect reply.strip_prefix("OK 1\nROUTED oslo/b{k} ")?.to_int() is some(arrival)
        and checkpoint().at < arrival - 1  // Its one hop takes a millisecond.
    }
  })
}

test "of the connections that race for a caller's last place, one gets it" {
  with_server(() => {
    for i in 0..254 { sign_in("ops-{i}", "ops") }
    replies = tasks.map(["a", "b", "c"], name => send(name, "AUTH token-for-ops-0000"))
    expect replies.sorted() == ["ERR busy", "ERR busy", "OK 0"]
  })
}

// Starts the server with these options, and signs ann in.
fn with_ann(options: [Str] = [], scenario: fn()) {
  settings = ["TOKENS=ann:token-for-ann-0000,bob:token-for-bob-0000", "--listen", "127.0.0.1:8090"]
  scenarios.run(main, settings: settings + options, () => {
    sign_in("ann", "ann")
    scenario()
  })
}

fn contact_p(rate: Int = 1_000) -> Text { "CONTACT p sat gs {at(0)} {at(1_000_000)} {rate}" }

fn route_a_on_p() -> Text {
  "OK 2\nROUTED ann/a {at(1)}\nHOP ann/p sat gs {at(0)} {at(1)}"
}

fn book_a_on_p() {
  expect send("ann", contact_p()) == "OK 0"
  expect send("ann", "ROUTE a sat gs 1000 normal 0 {at(1_000_000)}") == route_a_on_p()
}

// Signs in on a new connection, sends these bytes in one write, and closes the sending side.
// Returns what the server sends in each second from then on, until it closes the connection.
fn send_and_half_close(caller: Str, bytes: Str) -> Map<Int, Text> {
  socket = net.connect("127.0.0.1", scenarios.port)
  var connection = listener.wrap_outgoing(socket.id(), 1m), received = Map<Int, Text>()
  connection.send("AUTH token-for-{caller}-0000\n")
  expect connection.read_line(1_024) == "OK 0"

  sent_at = Clock.monotonic()
  connection.send(bytes)
  Net.shutdown(socket)
  loop {
    part = connection.read_some(1_024) catch :closed { return received }
    received.get_or_insert((Clock.monotonic() - sent_at).seconds(), "").add(part.utf8_lossy())
  }
}

data CanceledWindow is json.Json { withdrawn_at: Int }

// What the node's clock said as it canceled the first window.
fn time_of_cancellation() -> Int {
  json.decode<CanceledWindow>(scenarios.stored_rows("contacts")[0].value).withdrawn_at
}

test "a cancellation's new route departs exactly the notice after it starts" {
  with_ann(["--notice", "30000"], () => {
    book_a_on_p()
    expect send("ann", "CONTACT q sat gs 0 {at(1_000_000)} 1000") == "OK 0"

    sent_at = checkpoint().at
    reply = send("ann", "CANCEL p")
    now = time_of_cancellation()
    expect sent_at <= now <= sent_at + 10
    expect reply == "OK 1\nROUTED ann/a {now + 31_000}"
    expect send("ann", "BATCH a")
      == "OK 2\nROUTED ann/a {now + 31_000}\nHOP ann/q sat gs {now + 30_000} {now + 31_000}"
  })
}

test "extra spaces, tabs and a carriage return don't change a request" {
  with_ann(() => {
    expect send("ann", "  CONTACT p\tsat  gs {at(0)} {at(1_000_000)} 1000 \r") == "OK 0"
    expect send("ann", contact_p()) == "OK 0"
    expect send("ann", contact_p(rate: 1)) == "ERR exists"
  })
}

test "a line may have 1,024 bytes, and a longer one closes the connection" {
  with_ann(() => {
    expect send("ann", "BATCH a".pad_end(1_024)) == "ERR missing"
    reply = write_bytes("ann", "{"BATCH a".pad_end(1_025)}\n", 1s)
    expect reply.bytes() == "" and reply.is_closed()
  })
}

test "a last line that has no newline isn't run" {
  with_ann(() => {
    expect send_and_half_close("ann", "{contact_p()}\nCANCEL p").values() == ["OK 0\n"]
    sign_in("again", "ann")
    expect send("again", contact_p()) == "OK 0"
  })
}

test "a connection can't sign in a second time" {
  with_ann(() => {
    reply = write_bytes("ann", "AUTH token-for-bob-0000\n", 1s)
    expect reply.bytes() == "ERR unknown\n" and reply.is_closed()
  })
}

test "a second server can't open the same data, and the first carries on" {
  with_ann(() => {
    book_a_on_p()
    expect scenarios.run_command("--listen 127.0.0.1:8091").exit_code == 3
    expect send("ann", "BATCH a") == route_a_on_p()
  })
}

test "a caller's new token takes over what the old one made" {
  with_ann(() => {
    book_a_on_p()
    start(["TOKENS=ann:new-token-for-ann-0000"])
    expect send("old", "AUTH token-for-ann-0000") == "ERR auth"
    expect send("new", "AUTH new-token-for-ann-0000") == "OK 0"
    expect send("new", "CANCEL p") == "OK 1\nUNDELIVERABLE ann/a sat"
    expect send("new", "DROP a") == "OK 0"
  })
}

test "a half-closed watch in its caller's last place gets its OK early, and the rest in time" {
  with_ann(() => {
    for i in 0..255 { sign_in("bob-{i}", "bob") }
    expect send_and_half_close("bob", "WATCH 0\nBATCH none\n")
      == Map.of_pairs([(0, "OK"), (30, " 1\nCURSOR 0\nERR missing\n")])
  })
}

test "while its caller has a free place, a half-closed watch gets its reply in one piece" {
  with_ann(() => {
    for i in 0..254 { sign_in("bob-{i}", "bob") }
    expect send_and_half_close("bob", "WATCH 0\nBATCH none\n")
      == Map.of_pairs([(30, "OK 1\nCURSOR 0\nERR missing\n")])
  })
}
