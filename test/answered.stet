// A node with memory to spare answers each correction and shipment.
import ./harness { confirm, send_all, Server, sign_in, sign_in_many }
import ./requests { contact, end, epoch, ship }

fn window(k: Int) -> Text { contact("p{k}", "sat", "gs", closes: epoch + 60_000) }

// Sends 100 requests at once, each on a connection that then closes its sending side.
fn ask_half_closed(request: fn(Int) -> Text) -> List<List<Text>> {
  send_all("ann", 100, window)
  var clients = sign_in_many("ann", 100), replies = List<List<Text>>()
  for k, edit client in clients {
    client.send(request(k))
    client.close_sending_side()
  }

  for k, edit client in clients { replies.push(client.reply_to(request(k))) }
  replies
}

fn correct_half_closed() {
  replies = ask_half_closed(k => "RETIME p{k} {epoch} {epoch + 30_000}")
  confirm(replies.all(lines => lines.is_empty()), "each correction moves nothing")
  var ann = sign_in("ann")
  for k in 0..100 {
    confirm(ann.status_of(window(k)) == "ERR exists", "p{k} has its new times")
  }
}

fn ship_half_closed() {
  replies = ask_half_closed(k => "SHIP o{k} sat gs 3000 normal 0 {end} 1000")
  confirm(
    replies.all(lines => lines.size == 7 and lines[0].starts_with("COMPLETE")),
    "all are booked",
  )
}

fn ship_on_idle_node() {
  send_all("ann", 120, i => contact("p{i}", "sat{i}", "gs"))
  var ann = sign_in("ann")
  asked_at = Clock.monotonic()
  lines = ann.ask(ship("o", "sat0", "gs", pieces: 1_000))
  confirm(lines.size == 2_001 and lines[0] == "COMPLETE ann/o {epoch + 1_000}", "it's booked")
  confirm(Clock.monotonic() - asked_at < 10s, "it doesn't wait for memory")
}

fn main() {
  Server(memory: "64M").run(ship_on_idle_node)
  limits: List<Literal?> = ["1G", none]
  for memory in limits {
    Server(memory).run(correct_half_closed)
    Server(memory).run(ship_half_closed)
  }
}
