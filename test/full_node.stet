// Fills the built server to its quotas from 50 connections at once, with two weeks of passes. Then
// it cancels a station's link, restarts the server, and checks every route.
import random
import ./harness { confirm, send_all, Server, sign_in }
import ./requests { epoch }

const two_weeks = 14 * 86_400_000
const rate = 10_000_000
const bytes = 500_000_000

// The first 20 windows link each station to home, and the rest are passes of ten satellites.
fn window(i: Int) -> Text {
  if i < 20 {
    return "CONTACT c{i} station{i} home {epoch} {epoch + 2 * two_weeks} {rate}"
  }

  var rng = random.new(u64(i))
  start = epoch + rng.below(two_weeks)
  "CONTACT c{i} sat{i % 10} station{rng.below(20)} {start} {start + 600_000} {rate}"
}

fn batch(i: Int) -> Text {
  priority = ["bulk", "normal", "urgent"][i % 3]
  ready = epoch + (i % 24) * (two_weeks / 28)
  "ROUTE b{i} sat{i / 1_000} home {bytes} {priority} {ready} {epoch + 2 * two_weeks}"
}

fn number(word: Str) -> Int { word.to_int() else panic("{word} isn't a number") }

fn check_routes() {
  var client = sign_in("bob"), slots = List<(Text, Int, Int)>()
  for i in 0..10_000 {
    lines = client.ask("BATCH b{i}")
    confirm(lines[0].starts_with("ROUTED"), "every batch has a route")
    var stop: Text = "sat{i / 1_000}", time = epoch
    for line in lines[1..] {
      [_, contact, from, to, depart, arrive] = line.words().list() else panic("{line} isn't a hop")
      confirm(contact != "ann/c0", "no route uses the canceled link")
      confirm(from == stop and number(depart) >= time, "a batch leaves only once it has arrived")
      confirm((number(arrive) - number(depart)) * rate >= bytes * 1_000, "a slot is long enough")
      slots.push((contact, number(depart), number(arrive)))
      stop = to
      time = number(arrive)
    }

    confirm(stop == "home", "every route ends at home")
  }

  slots.sort()
  for i in 1..slots.size {
    confirm(slots[i - 1].0 != slots[i].0 or slots[i - 1].2 <= slots[i].1, "no two slots overlap")
  }
}

fn main() {
  server = Server()
  server.run(() => {
    send_all("ann", 10_000, window)
    send_all("bob", 10_000, batch)
    var station = sign_in("ann")
    confirm(station.ask("CANCEL c0").size > 100, "the cancellation moves many batches")
  })

  server.run(check_routes)
}
