// Bob leaves more replies unread than his shares hold. That holds up only his own large ones, which
// are answered once he reads.
import tasks
import ./harness { confirm, flood, send_all, sign_in, with_empty_server }

const epoch = 4_000_000_000_000
const end = epoch + 1_000_000_000
const hops = 70  // A reply is then over 9 MB, and a share is 8 MB.
const line_count = 1 + 1_000 * (1 + hops)

fn stop(i: Int) -> Text { i.zero_pad(32) }
fn ship() -> Text { "SHIP large {stop(0)} {stop(hops)} 1000 normal 0 {end} 1" }

fn main() {
  with_empty_server("128M", () => {
    send_all("bob", hops + 1, i => "CONTACT {stop(i)} {stop(i)} {stop(i + 1)} {epoch} {end} 1000")
    var bob = sign_in("bob"), clients = flood("bob", 255)
    _ = bob.ask(ship())

    // The first two fill a share each, and the others wait behind them.
    for i, edit client in clients[..7] {
      client.send(if i % 2 == 0 { "BATCH large" } else { ship() })
      client.close_sending_side()
      _ = tasks.sleep(300ms)
    }

    since = Clock.monotonic()
    confirm(bob.ask("CANCEL {stop(hops)}").is_empty(), "he can still cancel")
    confirm(bob.ask("WATCH 0")[0] == "CURSOR 100", "he still gets his news")
    confirm(bob.status_of("BATCH none") == "ERR missing", "a small reply doesn't wait")
    clients.remove(6).reset()
    _ = sign_in("bob")  // A connection that's reset as it waits frees its place.
    confirm(Clock.monotonic() - since < 10s, "none of that waits for the unread replies")

    tasks.each(edit clients[..6], (_, client) => {
      confirm(client.reply_to("a held request").size == line_count, "it gets its whole reply")
    })
  })
}
