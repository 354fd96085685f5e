// Bob leaves replies about plain batches unread. unread.stet says how the unread_ scripts differ.
import ./harness { confirm, send_all, Server, sign_in }
import ./requests { advertise_chain, count_routed, end, epoch, long_name, route, ship, short_name }
import ./unread { advertise_passes, book_on_passes, confirm_cancels, repeated, while_unread }

fn long_route(i: Int, hops: Int) -> Text { route("long{i}", long_name(0), long_name(hops)) }

// A look-up, a repeated ROUTE and the news each list thousands of hops. Bob's shares have to hold
// them back.
fn large_replies() {
  (batches, hops) = (3_000, 2_000)
  book_on_passes(passes: 4, batches)
  advertise_chain("bob", hops, long_name)
  send_all("bob", 10, i => long_route(i, hops))

  requests: List<Text> = ["BATCH long0", long_route(0, hops), "WATCH 0"]
  for pass, request in requests {
    while_unread(_ => repeated(request, 30), 5s, () => confirm_cancels(pass, batches))
  }
}

// These replies are too small to wait for a share, so only the limit on bob's connections bounds
// what they hold.
fn small_replies() {
  advertise_passes(2, "sat", short_name(0))
  advertise_chain("ann", 9, short_name)
  send_all("cy", 9, k => ship("b{k}", "sat", short_name(9), 1_000, "bulk"))
  advertise_chain("bob", 150, long_name)
  send_all("bob", 1, i => long_route(i, hops: 150))

  while_unread(_ => repeated("BATCH long0", 300), 8s, () => {
    var ann = sign_in("ann")
    confirm(count_routed(ann.ask("CANCEL pass0")) == 9_000, "a cancellation moves every piece")
    correction = "RETIME {short_name(0)} {epoch} {end - 1}"
    confirm(ann.ask(correction).is_empty(), "a correction is answered")

    var cy = sign_in("cy")
    confirm(count_routed(cy.ask("WATCH 0")) == 100, "their owner hears")
    confirm(cy.ask("BATCH b0")[0].starts_with("COMPLETE"), "it can look them up")
  })
}

fn main() {
  Server(memory: "256M").run(large_replies)
  Server(memory: "256M").run(small_replies)
  Server(memory: "1G").run(small_replies)
}
