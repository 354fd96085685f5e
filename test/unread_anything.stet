// On a full node with the memory that README.md advises, bob leaves each kind of reply unread in
// turn, and then all of them at once. Ann can still cancel and correct, and cy still hears of it.
import tasks
import ./harness { confirm, flood, send_all, sign_in, with_empty_server }

const epoch = 4_000_000_000_000
const end = epoch + 1_000_000_000

type Unread = shipment | batch | news | ship | route | retime | cancel | refusal

fn long(i: Int) -> Text { i.zero_pad(32) }
fn link(name: Str, from: Str, to: Str) -> Text { "CONTACT {name} {from} {to} {epoch} {end} 1000" }
fn times(turn: Int) -> Text { "{epoch + turn * 1_000} {epoch + (turn + 1) * 1_000}" }

fn ship(name: Str, from: Str, to: Str, pieces: Int = 1_000) -> Text {
  "SHIP {name} {from} {to} {pieces} urgent 0 {end} 1"
}

// Each cancellation or correction moves a whole shipment to a later turn.
fn request(kind: Unread, turn: Int) -> Text {
  match kind {
    :shipment => "BATCH large"
    :batch => "BATCH plain"
    :news => "WATCH 0"
    :ship => ship("large", long(0), long(80))
    :route => "ROUTE plain {long(0)} {long(300)} 1 urgent 0 {end}"
    :retime => "RETIME drifting {times(turn + 1)}"
    :cancel => "CANCEL turn{turn}"
    :refusal => "BATCH none"
  }
}

// It comes to 11,000 batches, and to 198,308 hops once most of them have to take the detour.
fn fill_node() {
  send_all("ann", 300, i => link(long(i), long(i), long(i + 1)))
  send_all("ann", Unread.all.size + 1, i => "CONTACT pass{i} sat home {times(i)} 1000")
  send_all("bob", 1_000, i => "CONTACT turn{i} moon base {times(i)} 1000")
  var bob = sign_in("bob")
  for kind in [Unread.ship, :route] { _ = bob.ask(request(kind, 0)) }
  _ = bob.ask("CONTACT drifting probe base {times(0)} 1000")
  _ = bob.ask(ship(long(0), "probe", "base", pieces: 400))
  _ = bob.ask(ship(long(1), "moon", "base", pieces: 400))
  send_all("cy", 9, i => ship(long(i), long(0), long(3)))
  send_all("cy", 1, _ => ship("small", "sat", "home", pieces: 199))

  detour = [long(0)] + List.filled_by(9, i => long(1_000 + i)) + [long(1)]
  send_all("ann", 10, i => link(long(1_000 + i), detour[i], detour[i + 1]))
}

fn despite(kinds: [Unread], first_turn: Int, scenario: fn()) {
  var stalled = flood("bob", 3_000)
  for i, edit client in stalled {
    line = request(kinds[i % kinds.size], first_turn + i / kinds.size)
    client.send_unread("{line}\n".repeat(if line.starts_with("RETIME") { 1 } else { 30 }))
  }

  _ = tasks.sleep(1s)
  confirm_reads()
  scenario()
  confirm_reads()
  for client in take stalled { client.reset() }
}

// These take milliseconds, unless they have to wait for bob's connections to be closed.
fn confirm_reads() {
  asked_at = Clock.monotonic()
  var cy = sign_in("cy")
  confirm(cy.ask("WATCH 0").count(line => line.starts_with("ROUTED")) == 100, "cy gets its news")
  confirm(cy.ask("BATCH {long(0)}")[0].starts_with("COMPLETE"), "cy can look up a shipment")
  confirm(Clock.monotonic() - asked_at < 10s, "cy doesn't wait for bob")
}

fn confirm_moves(change: Str, pieces: Int) {
  var ann = sign_in("ann")
  confirm(ann.ask(change).count(line => line.starts_with("ROUTED")) == pieces, "{change} is done")
}

fn main() {
  with_empty_server("1G", () => {
    fill_node()
    for i, kind in Unread.all {
      despite([kind], first_turn: 0, () => {
        confirm_moves("RETIME pass{i} {epoch + i * 1_000 + 500} {end}", 199)
        confirm_moves("CANCEL pass{i}", 199)
      })
    }

    despite(Unread.all, first_turn: 256, () => {
      confirm_moves("CANCEL {long(0)}", 10_001)
      confirm_moves("RETIME {long(1_000)} {epoch + 100_000} {end}", 10_001)
    })
  })
}
