// What the unread_ scripts share. In each scenario, bob asks for replies that he never reads, and
// that mustn't use up the memory that other callers need.
//
// - unread_on_full_node tries every kind of reply, with the 1G that README.md advises.
// - unread_routes tries the longest replies about plain batches at 256M, and small ones at 256M and
//   at 1G.
// - unread_shipments tries replies about shipments, and corrections that move them, at 128M.
import tasks
import ./harness { confirm, send_all, sign_in, take_every_place }
import ./requests { contact, epoch, route }

// Bob sends `requests(i)` on the i-th of all the connections that he may have. The scenario starts
// once his replies have had time to pile up.
pub fn while_unread(requests: fn(Int) -> Text, pile_up_for: Duration, scenario: fn()) {
  var stalled = take_every_place("bob")
  for i, edit client in stalled { client.send_unread(requests(i)) }
  _ = tasks.sleep(pile_up_for)

  scenario()
  for client in take stalled { client.reset() }
}

pub fn repeated(request: Str, times: Int) -> Text { "{request}\n".repeat(times) }

// Ann's passes open one after another, so what's booked on each moves to the next as it's canceled.
pub fn advertise_passes(count: Int, from: Str, to: Str) {
  send_all("ann", count, i => contact("pass{i}", from, to, opens: epoch + i * 10_000))
}

// Gives ann a cancellation that needs memory, for each of her passes but the last.
pub fn book_on_passes(passes: Int, batches: Int) {
  advertise_passes(passes, "sat", "home")
  send_all("ann", batches, i => route("b{i}", "sat", "home"))
}

pub fn confirm_cancels(pass: Int, batches: Int) {
  var ann = sign_in("ann")
  confirm(ann.ask("CANCEL pass{pass}").size == batches, "every batch is reported")
  confirm(ann.ask("WATCH 0").size == 201, "their owner gets a page of news")
}
