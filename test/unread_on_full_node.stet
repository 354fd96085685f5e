// On a full node, bob leaves each kind of reply unread in turn, and then all of them at once. Ann
// can still cancel and correct, and cy still hears of it. unread.stet says how the unread_ scripts
// differ.
import ./harness { confirm, max_connections, send_all, Server, sign_in }
import ./requests { advertise_chain, contact, count_routed, end, epoch, long_name, route, ship }
import ./unread { repeated, while_unread }

type Unread = shipment | batch | news | ship | route | retime | cancel | refusal

fn opens(turn: Int) -> Int { epoch + turn * 1_000 }

fn window(name: Str, from: Str, to: Str, turn: Int) -> Text {
  contact(name, from, to, opens(turn), opens(turn + 1))
}

fn shipment(name: Str, from: Str, to: Str, pieces: Int = 1_000) -> Text {
  ship(name, from, to, pieces, "urgent")
}

// Each cancellation or correction moves a whole shipment to a later turn.
fn request(kind: Unread, turn: Int) -> Text {
  match kind {
    :shipment => "BATCH large"
    :batch => "BATCH plain"
    :news => "WATCH 0"
    :ship => shipment("large", long_name(0), long_name(80))
    :route => route("plain", long_name(0), long_name(300), "urgent")
    :retime => "RETIME drifting {opens(turn + 1)} {opens(turn + 2)}"
    :cancel => "CANCEL turn{turn}"
    :refusal => "BATCH none"
  }
}

// It comes to 11,000 batches, and to 198,308 hops once most of them have to take the detour.
fn fill_node() {
  advertise_chain("ann", 300, long_name)
  send_all("ann", Unread.all.size + 1, i => window("pass{i}", "sat", "home", turn: i))
  send_all("bob", 1_000, i => window("turn{i}", "moon", "base", turn: i))
  var bob = sign_in("bob")
  for kind in [Unread.ship, :route] { _ = bob.ask(request(kind, 0)) }
  _ = bob.ask(window("drifting", "probe", "base", turn: 0))
  _ = bob.ask(shipment(long_name(0), "probe", "base", pieces: 400))
  _ = bob.ask(shipment(long_name(1), "moon", "base", pieces: 400))
  send_all("cy", 9, i => shipment(long_name(i), long_name(0), long_name(3)))
  send_all("cy", 1, _ => shipment("small", "sat", "home", pieces: 199))

  detour = [long_name(0)] + List.filled_by(9, i => long_name(1_000 + i)) + [long_name(1)]
  send_all("ann", 10, i => contact(long_name(1_000 + i), detour[i], detour[i + 1]))
}

// The connections take these kinds in rotation. A RETIME is sent once, since repeats move nothing.
fn lines_for(connection: Int, kinds: [Unread], first_turn: Int) -> Text {
  kind = kinds[connection % kinds.size]
  repeated(
    request(kind, first_turn + connection / kinds.size),
    if kind is :retime { 1 } else { 30 },
  )
}

fn despite(kinds: [Unread], first_turn: Int, scenario: fn()) {
  while_unread(connection => lines_for(connection, kinds, first_turn), 1s, () => {
    confirm_reads()
    scenario()
    confirm_reads()
  })
}

// These take milliseconds, unless they have to wait for bob's connections to be closed.
fn confirm_reads() {
  asked_at = Clock.monotonic()
  var cy = sign_in("cy")
  confirm(count_routed(cy.ask("WATCH 0")) == 100, "cy gets its news")
  confirm(cy.ask("BATCH {long_name(0)}")[0].starts_with("COMPLETE"), "cy can look up a shipment")
  confirm(Clock.monotonic() - asked_at < 10s, "cy doesn't wait for bob")
}

fn confirm_moves(change: Str, pieces: Int) {
  var ann = sign_in("ann")
  confirm(count_routed(ann.ask(change)) == pieces, "{change} is done")
}

fn main() {
  Server(memory: "1G").run(() => {
    fill_node()
    for i, kind in Unread.all {
      despite([kind], first_turn: 0, () => {
        confirm_moves("RETIME pass{i} {opens(i) + 500} {end}", 199)
        confirm_moves("CANCEL pass{i}", 199)
      })
    }

    despite(Unread.all, first_turn: max_connections, () => {
      confirm_moves("CANCEL {long_name(0)}", 10_001)
      confirm_moves("RETIME {long_name(1_000)} {epoch + 100_000} {end}", 10_001)
    })
  })
}
