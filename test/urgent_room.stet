// Fills the built server to its real quota of hops, and then to its quota of batches. Each time,
// there's still room for urgent batches, up to their own limits.
import ./harness { confirm, send_all, Server, sign_in }
import ./requests { advertise_chain, contact, count_routed, route, short_name }

fn batch(name: Str, priority: Str, hops: Int) -> Text {
  route(name, short_name(0), short_name(hops), priority)
}

fn confirm_full(priority: Str) {
  var client = sign_in("bob")
  status = client.status_of(batch("extra", priority, hops: 1))
  confirm(status == "ERR full", "one more {priority} batch is refused")
}

fn fill(bulk: Int, urgent: Int, hops: Int) {
  send_all("bob", bulk, i => batch("b{i}", "bulk", hops))
  confirm_full("normal")
  send_all("bob", urgent, i => batch("b{bulk + i}", "urgent", hops))
  confirm_full("urgent")
}

fn main() {
  Server(notice: 5_000).run(() => {
    advertise_chain("ann", 1_000, short_name)
    fill(bulk: 100, urgent: 10, hops: 1_000)
    send_all("bob", 110, i => "DROP b{i}")
    fill(bulk: 10_000, urgent: 1_000, hops: 1)

    var station = sign_in("ann")
    _ = station.ask(contact("spare", short_name(0), short_name(1)))
    moved = count_routed(station.ask("CANCEL {short_name(0)}"))
    confirm(moved == 11_000, "a cancellation moves every batch")
  })
}
