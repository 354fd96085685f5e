// One caller asks about a plain batch on thousands of connections, and reads none of the replies.
// Each of those is small, and together they mustn't stop anyone else.
import tasks
import ./harness { confirm, flood, send_all, sign_in, with_empty_server }

const epoch = 4_000_000_000_000
const end = epoch + 1_000_000_000

fn stop(i: Int) -> Text { i.zero_pad(32) }

fn answer_despite(connections: Int) {
  send_all("ann", 2, i => "CONTACT pass{i} s0 s1 {epoch + i * 10_000} {end} 1000")
  send_all("ann", 9, i => "CONTACT link{i + 1} s{i + 1} s{i + 2} {epoch} {end} 1000")
  var cy = sign_in("cy")
  for k in 0..9 { _ = cy.ask("SHIP b{k} s0 s10 1000 bulk 0 {end} 1") }
  send_all("bob", 150, i => "CONTACT {stop(i)} {stop(i)} {stop(i + 1)} {epoch} {end} 1000")
  send_all("bob", 1, _ => "ROUTE long {stop(0)} {stop(150)} 1 bulk 0 {end}")

  var stalled = flood("bob", connections)
  for edit client in stalled { client.send_unread("BATCH long\n".repeat(300)) }
  _ = tasks.sleep(8s)

  var ann = sign_in("ann")
  moved = ann.ask("CANCEL pass0").count(line => line.starts_with("ROUTED"))
  confirm(moved == 9_000, "a cancellation moves every piece")
  confirm(ann.ask("RETIME link1 {epoch} {end - 1}").is_empty(), "a correction is answered")

  cy = sign_in("cy")
  confirm(cy.ask("WATCH 0").count(line => line.starts_with("ROUTED")) == 100, "their owner hears")
  confirm(cy.ask("BATCH b0")[0].starts_with("COMPLETE"), "it can look them up")
}

fn main() {
  with_empty_server("256M", () => answer_despite(6_000))
  with_empty_server("1G", () => answer_despite(12_000))
}
