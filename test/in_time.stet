// A station makes several slow changes, each of which moves a shipment to a hop that's about to
// depart. A change's time depends on the machine, so this checks that each is heard of before the
// next is saved. A notice that covers one change is then enough.
import tasks
import ./harness { confirm, send_all, Server, sign_in, sign_in_many }
import ./requests { advertise_chain, contact, end, epoch, ship, short_name }

fn owner(k: Int) -> Str {
  if k == 0 { "bob" } else { "cy" }
}

// The chain makes each search slow, once a shipment has lost its direct window.
fn build_slow_network(shipments: Int, pieces: Int) {
  now = Clock.now().ms()
  advertise_chain("ann", 9_000, short_name, opens: now)
  var ann = sign_in("ann")
  for k in 0..shipments {
    var peer = sign_in(owner(k))
    _ = ann.ask(contact("d{k}", "a{k}", "gs", opens: now + 600_000))
    _ = peer.ask(ship("o{k}", "a{k}", "gs", pieces))
    _ = ann.ask(contact("e{k}", "a{k}", short_name(0), opens: now))
  }

  _ = ann.ask(contact("f", short_name(0), "gs"))
}

fn has_moved(k: Int) -> Bool {
  var peer = sign_in(owner(k))
  not peer.ask("BATCH o{k}")[2].starts_with("HOP ann/d{k} ")
}

fn cancel_in_one_write() {
  build_slow_network(shipments: 6, pieces: 1_000)
  var ann = sign_in("ann")
  requests = List.filled_by(6, k => "CANCEL d{k}")
  ann.send(requests.join("\n"))
  for k, request in requests {
    outcomes = ann.reply_to(request)
    confirm(outcomes.size == 1_000, "every piece is reported")
    confirm(outcomes[0].starts_with("ROUTED {owner(k)}/o{k}:1 "), "replies keep their order")
    confirm(k == 5 or not has_moved(k + 1), "a reply comes before the next change is saved")
  }
}

fn watch_during_corrections() {
  build_slow_network(shipments: 14, pieces: 500)
  var bob = sign_in("bob"), stations = sign_in_many("ann", 14)
  bob.send("WATCH 500")
  for k, edit ann in stations {
    _ = tasks.sleep(10ms)
    ann.send("RETIME d{k} {end + 1} {end + 2}")
  }

  confirm(bob.reply_to("WATCH")[2].starts_with("HOP ann/e0 "), "bob hears of his new route")
  confirm(not has_moved(1), "he hears before the next correction is saved")
  for edit ann in stations {
    confirm(ann.reply_to("RETIME").size == 500, "every piece is reported")
  }
}

fn look_up_during_cancellation() {
  send_all("ann", 3, k => contact("x{k}", "moon", "home"))
  send_all("ann", 1, _ => contact("d", short_name(0), "gs"))
  send_all("ann", 9, k => ship("o{k}", short_name(0), "gs", pieces: 1_000))
  advertise_chain("ann", 9_000, short_name)
  var ann = sign_in("ann"), bob = sign_in("bob"), stations = sign_in_many("ann", 3)
  _ = bob.ask(ship("small", "moon", "home", pieces: 3))

  ann.send("CANCEL d")
  _ = tasks.sleep(100ms)
  for k, edit station in stations { station.send("RETIME x{k} {epoch} {end - 1}") }
  _ = tasks.sleep(100ms)

  small = bob.ask("BATCH small")
  confirm(small.size == 7 and small[0] == "COMPLETE bob/small {epoch + 1}", "bob gets his answer")
  var owner = sign_in("ann")
  confirm(owner.ask("BATCH o0")[0].starts_with("COMPLETE"), "the cancellation is still running")

  confirm(ann.reply_to("CANCEL").size == 9_000, "every piece is reported")
  for edit station in stations { _ = station.reply_to("RETIME") }
}

fn main() {
  Server(memory: "1G", notice: 1_300).run(cancel_in_one_write)
  Server(memory: "1G", notice: 1_300).run(watch_during_corrections)
  Server(memory: "1G").run(look_up_during_cancellation)
}
