// Takes the built server to its real quotas with shipments, first of hops and then of batches.
import ./harness { confirm, send_all, Server, sign_in }
import ./requests { advertise_chain, epoch, long_name, route, ship }

fn shipment(name: Str, pieces: Int, priority: Str, hops: Int = 1) -> Text {
  ship(name, long_name(0), long_name(hops), pieces, priority)
}

fn route_one_hop(name: Str, priority: Str) -> Text {
  route(name, long_name(0), long_name(1), priority)
}

fn book_the_most_hops() {
  advertise_chain("ann", 111, long_name)
  var client = sign_in("bob")
  confirm(client.status_of(shipment("o", 1_000, "normal", hops: 101)) == "ERR full", "hops count")
  confirm(client.status_of(shipment("o", 1_000, "urgent", hops: 111)) == "ERR full", "hops count")

  reply = client.ask(shipment("o", 1_000, "urgent", hops: 110))
  confirm(reply.size == 111_001, "every piece and hop is listed")
  confirm(reply[0] == "COMPLETE bob/o {epoch + 1_109}", "no piece waits for another")
  confirm(client.ask("BATCH o") == reply, "it's saved as it was reported")
}

fn strand_and_drop_it() {
  var client = sign_in("bob"), station = sign_in("ann")
  confirm(client.ask("BATCH o").size == 111_001, "it survives a restart")
  confirm(station.ask("CANCEL {long_name(109)}").size == 1_000, "every piece is reported")
  confirm(client.ask("WATCH 0").last() == "SHORT bob/o 1000", "its owner hears")
  _ = client.ask("DROP o")
}

fn book_the_most_batches() {
  send_all("bob", 9_998, i => route_one_hop("b{i}", "bulk"))
  var client = sign_in("bob")
  confirm(client.status_of(shipment("three", 3, "normal")) == "ERR full", "each piece counts")
  confirm(client.ask(shipment("two", 2, "normal"))[0].starts_with("COMPLETE"), "two pieces fit")
  confirm(client.ask(shipment("o", 1_000, "urgent"))[0].starts_with("COMPLETE"), "urgent ones fit")
  confirm(client.status_of(route_one_hop("b", "urgent")) == "ERR full", "no more do")
}

fn main() {
  server = Server()
  server.run(book_the_most_hops)
  server.run(() => {
    strand_and_drop_it()
    book_the_most_batches()
  })
}
