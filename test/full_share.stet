// Bob leaves large replies unread. That holds up only his own large ones, which are answered once
// he reads.
import tasks
import ./harness { confirm, send_all, Server, sign_in, sign_in_many }
import ./requests { advertise_chain, contact, long_name, ship }

// Its reply takes about 140 KB for each hop.
fn shipment(name: Str, hops: Int) -> Text {
  ship(name, long_name(0), long_name(hops), pieces: 1_000)
}

fn book_large(hops: Int) {
  advertise_chain("bob", hops, long_name)
  send_all("bob", 1, _ => contact("spare", "sat", "home"))
  send_all("bob", 1, _ => shipment("large", hops))
}

fn fill_shares() {
  book_large(hops: 70)
  var bob = sign_in("bob"), clients = sign_in_many("bob", 255)

  // Two replies fill a share, and the others wait behind them.
  for i, edit client in clients[..9] {
    client.send(if i % 2 == 0 { "BATCH large" } else { shipment("large", hops: 70) })
    client.close_sending_side()
    _ = tasks.sleep(300ms)
  }

  since = Clock.monotonic()
  confirm(bob.ask("CANCEL spare").is_empty(), "he can still cancel")
  confirm(bob.ask("WATCH 0")[0] == "CURSOR 100", "he still gets his news")
  confirm(bob.status_of("BATCH none") == "ERR missing", "a small reply doesn't wait")
  clients.remove(8).reset()
  _ = sign_in("bob")  // A connection that's reset as it waits frees its place.
  confirm(Clock.monotonic() - since < 10s, "none of that waits for the unread replies")

  tasks.each(edit clients[..8], (_, client) => {
    confirm(client.reply_to("a held request").size == 71_001, "it gets its whole reply")
  })
}

// The largest reply that a shipment can have would take over half of this node's memory.
fn run_short() {
  book_large(hops: 20)
  var stalled = sign_in("bob"), shipper = sign_in("bob"), bob = sign_in("bob"), ann = sign_in("ann")
  stalled.send_unread("BATCH large\n".repeat(10))
  _ = tasks.sleep(2s)
  shipper.send(shipment("new", hops: 1))
  _ = tasks.sleep(300ms)

  confirm(ann.ask(shipment("new", hops: 1)).size == 2_001, "another caller can ship")
  confirm(bob.ask("CANCEL spare").is_empty(), "he can still cancel")
  confirm(bob.status_of("BATCH new") == "ERR missing", "his shipment waits while memory is short")
  for _ in 0..10 { _ = stalled.reply_to("BATCH large") }
  confirm(shipper.reply_to("SHIP new").size == 2_001, "it's booked once he has read")
}

fn main() {
  Server(memory: "256M").run(fill_shares)
  Server(memory: "64M").run(run_short)
}
