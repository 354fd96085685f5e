// Takes the built server to its real quotas with shipments, first of hops and then of batches.
import ./harness { confirm, send_all, sign_in, with_server }

const epoch = 4_000_000_000_000
const end = epoch + 1_000_000

fn stop(i: Int) -> Text { i.zero_pad(32) }

fn ask_for(verb: Str, name: Str, bytes: Int, priority: Str, hops: Int) -> Text {
  "{verb} {name} {stop(0)} {stop(hops)} {bytes} {priority} 0 {end}"
}

fn ship(name: Str, pieces: Int, priority: Str, hops: Int = 1) -> Text {
  "{ask_for("SHIP", name, pieces, priority, hops)} 1"
}

fn book_the_most_hops() {
  send_all("oslo", 111, i => "CONTACT {stop(i)} {stop(i)} {stop(i + 1)} {epoch} {end} 1000")
  var client = sign_in("ops")
  confirm(client.status_of(ship("o", 1_000, "normal", hops: 101)) == "ERR full", "hops count")
  confirm(client.status_of(ship("o", 1_000, "urgent", hops: 111)) == "ERR full", "hops count")

  reply = client.ask(ship("o", 1_000, "urgent", hops: 110))
  confirm(reply.size == 111_001, "every piece and hop is listed")
  confirm(reply[0] == "COMPLETE ops/o {epoch + 1_109}", "no piece waits for another")
  confirm(client.ask("BATCH o") == reply, "it's saved as it was reported")
}

fn strand_and_drop_it() {
  var client = sign_in("ops"), station = sign_in("oslo")
  confirm(client.ask("BATCH o").size == 111_001, "it survives a restart")
  confirm(station.ask("CANCEL {stop(109)}").size == 1_000, "every piece is reported")
  confirm(client.ask("WATCH 0").last() == "SHORT ops/o 1000", "its owner hears")
  _ = client.ask("DROP o")
}

fn book_the_most_batches() {
  send_all("ops", 9_998, i => ask_for("ROUTE", "b{i}", 1, "bulk", hops: 1))
  var client = sign_in("ops")
  confirm(client.status_of(ship("three", 3, "normal")) == "ERR full", "each piece counts")
  confirm(client.ask(ship("two", 2, "normal"))[0].starts_with("COMPLETE"), "two pieces fit")
  confirm(client.ask(ship("o", 1_000, "urgent"))[0].starts_with("COMPLETE"), "urgent ones fit")
  confirm(client.status_of(ask_for("ROUTE", "b", 1, "urgent", 1)) == "ERR full", "no more do")
}

fn main() {
  with_server(book_the_most_hops)
  with_server(() => {
    strand_and_drop_it()
    book_the_most_batches()
  })
}
