// Three callers send a random mix of requests at once, during a slow cancellation, and some close
// their sending sides. Whatever the memory limit, each gets its whole reply, and no read waits for
// a change.
import random
import tasks
import ./harness { confirm, send_all, Server, sign_in }
import ./requests { advertise_chain, contact, end, epoch, long_name, route, ship, short_name }

const callers: List<Text> = ["ann", "bob", "cy"]
const request_count = 180

table Kind      | is_read: Bool | lines: Int {
  advertise     | false         | 0
  cancel        | false         | 3
  retime        | false         | 3
  route         | false         | 2
  ship          | false         | 7
  ship_again    | false         | 11_001
  drop          | false         | 0
  look_up       | true          | 7
  look_up_large | true          | 11_001
  watch         | true          | 1_102
}

fn ship_large() -> Text { ship("large", long_name(0), long_name(10), pieces: 1_000) }

// Each request has a window and a shipment of its own, so the order of the changes doesn't matter.
fn request(kind: Kind, k: Int) -> Text {
  match kind {
    :advertise => contact("new{k}", "moon", "home")
    :cancel => "CANCEL w{k}"
    :retime => "RETIME w{k} {epoch + 100} {end}"
    :route => route("new{k}", "sat{k}", "home", "normal")
    :ship => ship("new{k}", "sat{k}", "home", pieces: 3)
    :ship_again => ship_large()
    :drop => "DROP s{k}"
    :look_up => "BATCH s{k}"
    :look_up_large => "BATCH large"
    :watch => "WATCH 0"
  }
}

fn fill_node() {
  advertise_chain("ann", 10, long_name)
  for first, caller in callers {
    var client = sign_in(caller)
    _ = client.ask(ship_large())
    for k in first..request_count by callers.size {
      _ = client.ask(contact("w{k}", "sat{k}", "home"))
      _ = client.ask(ship("s{k}", "sat{k}", "home", pieces: 3))
    }
  }

  // Canceling this window is slow, since each piece then searches the whole chain.
  send_all("ann", 1, _ => contact("slow", short_name(0), "gs"))
  send_all("ann", 5, k => ship("slow{k}", short_name(0), "gs", pieces: 1_000))
  advertise_chain("ann", 9_000, short_name)
}

fn is_still_canceling() -> Bool {
  var ann = sign_in("ann")
  ann.ask("BATCH slow0")[0].starts_with("COMPLETE")
}

fn ask_all(seed: Int) {
  fill_node()
  var ann = sign_in("ann")
  ann.send("CANCEL slow")
  tasks.each_index(request_count, k => {
    var rng = random.new(u64(seed * request_count + k)), client = sign_in(callers[k % callers.size])
    kind = Kind.all[rng.below(Kind.all.size)]
    line = request(kind, k)
    client.send(line)
    if rng.below(2) == 0 { client.close_sending_side() }

    confirm(client.reply_to(line).size == kind.lines, "{line} gets its whole reply")
    if kind.is_read {
      confirm(is_still_canceling(), "{line} doesn't wait for a change")
    }
  })

  confirm(ann.reply_to("CANCEL slow").size == 5_000, "every piece is reported")
}

fn main() {
  limits: List<Literal?> = ["1G", none, "64M"]
  for seed, memory in limits { Server(memory).run(() => ask_all(seed)) }
}
