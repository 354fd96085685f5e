// One caller asks about its shipments on many connections, and reads none of the replies. That
// mustn't use up the memory that another caller's cancellation needs.
import exec
import tasks
import ./harness { Client, confirm, flood, send_all, sign_in, with_server }

const epoch = 4_000_000_000_000
const end = epoch + 1_000_000
const chain_size = 1_000
const batch_count = 6_000

fn stop(i: Int) -> Text { i.zero_pad(32) }

fn ship(name: Str, pieces: Int, hops: Int) -> Text {
  "SHIP {name} {stop(0)} {stop(hops)} {pieces} bulk 0 {end} 1"
}

// The batches move from each pass to the next as it's canceled.
fn confirm_cancels(pass: Int) {
  var station = sign_in("oslo")
  confirm(station.ask("CANCEL pass{pass}").size == batch_count, "every batch is reported")
  confirm(station.ask("WATCH 0").size == 201, "their owner gets a page of news")
}

fn cancel_despite(request: Str, connection_count: Int, pass: Int) {
  var stalled = flood("ops", connection_count)
  for edit client in stalled { client.send_unread("{request}\n".repeat(40)) }
  _ = tasks.sleep(3s)
  confirm_cancels(pass)
}

// Each shipment is dropped once it's booked, so there's no saved one to tell its reply's size from.
fn cancel_despite_new_shipments(pass: Int) {
  var stalled = List<Client>(), owner = sign_in("ops")
  for i in 0..80 {
    var client = sign_in("ops")
    client.send_unread("{ship("new{i}", pieces: 8, hops: chain_size)}\n")
    stalled.push(client)
    for _ in 0..10 {
      _ = tasks.sleep(10ms)
      if owner.status_of("DROP new{i}") == "OK 0" { break }
    }
  }

  confirm_cancels(pass)
}

fn main() {
  with_server([exec.EnvVar { name: "STET_MEMORY", value: "128M" }], () => {
    send_all("oslo", 6, i => "CONTACT pass{i} sat home {epoch + i * 10_000} {end} 1000")
    send_all("oslo", batch_count, i => "ROUTE b{i} sat home 1 bulk 0 {end}")
    send_all("ops", chain_size, i => "CONTACT {stop(i)} {stop(i)} {stop(i + 1)} {epoch} {end} 1000")

    // Each of these replies is too small for the listener to hold it back by its own size.
    send_all("ops", 1, _ => ship("small", pieces: 15, hops: 9))
    cancel_despite("BATCH small", 1_500, pass: 0)
    cancel_despite("WATCH 0", 1_500, pass: 1)

    // The first of these requests books it, and the others are repeats.
    cancel_despite(ship("long", pieces: 3, hops: chain_size), 400, pass: 2)
    cancel_despite("BATCH long", 400, pass: 3)
    cancel_despite_new_shipments(pass: 4)
  })
}
