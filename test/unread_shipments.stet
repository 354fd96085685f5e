// Bob leaves replies about shipments unread. unread.stet says how the unread_ scripts differ.
import tasks
import ./harness { Client, confirm, max_connections, send_all, Server, sign_in }
import ./requests { advertise_chain, contact, epoch, long_name, ship }
import ./unread { book_on_passes, confirm_cancels, repeated, while_unread }

const batches = 6_000
const chain_size = 1_000

fn shipment(name: Str, pieces: Int, hops: Int) -> Text {
  ship(name, long_name(0), long_name(hops), pieces, "bulk")
}

fn cancel_despite(request: Str, pass: Int) {
  while_unread(_ => repeated(request, 40), 3s, () => confirm_cancels(pass, batches))
}

// These replies are too small to wait for a share.
fn small_replies() {
  send_all("bob", 1, _ => shipment("small", pieces: 15, hops: 9))
  cancel_despite("BATCH small", pass: 0)
  cancel_despite("WATCH 0", pass: 1)
}

// These list thousands of hops. The first SHIP books the shipment, and the others are repeats.
fn large_replies() {
  cancel_despite(shipment("long", pieces: 3, hops: chain_size), pass: 2)
  cancel_despite("BATCH long", pass: 3)
}

// Each shipment is dropped once it's booked, so there's no saved one to tell its reply's size from.
fn new_shipments() {
  var stalled = List<Client>(), owner = sign_in("bob")
  for i in 0..80 {
    var client = sign_in("bob")
    client.send_unread("{shipment("new{i}", pieces: 8, hops: chain_size)}\n")
    stalled.push(client)
    for _ in 0..10 {
      _ = tasks.sleep(10ms)
      if owner.status_of("DROP new{i}") == "OK 0" { break }
    }
  }

  confirm_cancels(pass: 4, batches)
}

// No two turns overlap, so each correction moves every piece, and lists it.
fn twenty_corrections(connection: Int) -> Text {
  List
    .filled_by(20, i => {
      opens = epoch + (connection * 20 + i) * 5_000
      "RETIME drifting {opens} {opens + 5_000}\n"
    })
    .join("")
}

// Bob moves his shipments again and again, so these replies come from real changes.
fn corrections() {
  book_on_passes(passes: 2, batches)
  send_all("bob", 1, _ => contact("drifting", "probe", "base", closes: epoch + 5_000))
  send_all("bob", 4, i => ship(long_name(i), "probe", "base", 1_000, "bulk"))

  while_unread(twenty_corrections, 3s, () => {
    confirm_cancels(pass: 0, batches)

    // Filling memory takes a minute, so this checks that the corrections were held back. Each one
    // that went ahead of the cancellation has moved the cursor on by 4,000.
    var ann = sign_in("ann")
    cursor = ann.ask("WATCH 0")[0].trim_prefix("CURSOR ").to_int() else panic("it's a number")
    confirm(
      cursor < max_connections * 4_000,
      "corrections wait for memory, and a cancellation doesn't",
    )
  })
}

fn main() {
  Server(memory: "128M").run(() => {
    book_on_passes(passes: 6, batches)
    advertise_chain("bob", chain_size, long_name)
    small_replies()
    large_replies()
    new_shipments()
  })

  Server(memory: "128M").run(corrections)
}
