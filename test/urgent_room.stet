// Fills the built server to its real quota of hops, and then to its quota of batches. Each time,
// there's still room for urgent batches, up to their own limits.
import ./harness { confirm, send_all, sign_in, with_server }

const epoch = 4_000_000_000_000
const end = epoch + 1_000_000

fn route(name: Str, priority: Str, hops: Int) -> Text {
  "ROUTE {name} stop0 stop{hops} 1 {priority} 0 {end}"
}

fn confirm_full(priority: Str) {
  var client = sign_in("ops")
  status = client.status_of(route("extra", priority, hops: 1))
  confirm(status == "ERR full", "one more {priority} batch is refused")
}

fn fill(bulk: Int, urgent: Int, hops: Int) {
  send_all("ops", bulk, i => route("b{i}", "bulk", hops))
  confirm_full("normal")
  send_all("ops", urgent, i => route("b{bulk + i}", "urgent", hops))
  confirm_full("urgent")
}

fn main() {
  with_server(options: ["--notice", "5000"], () => {
    send_all("oslo", 1_000, i => "CONTACT c{i} stop{i} stop{i + 1} {epoch} {end} 1000")
    fill(bulk: 100, urgent: 10, hops: 1_000)
    send_all("ops", 110, i => "DROP b{i}")
    fill(bulk: 10_000, urgent: 1_000, hops: 1)

    var station = sign_in("oslo")
    _ = station.ask("CONTACT spare stop0 stop1 {epoch} {end} 1000")
    moved = station.ask("CANCEL c0").count(line => line.starts_with("ROUTED"))
    confirm(moved == 11_000, "a cancellation moves every batch")
  })
}
