// Corrects a window that every batch crosses, on a built server that's at its real quotas.
import ./harness { confirm, send_all, sign_in, with_server }

const epoch = 4_000_000_000_000
const end = epoch + 1_000_000
const opens = epoch + 20_000

// Every hop is outside the new times, and those have room for all the pieces but one.
fn correction() -> Text { "RETIME c5 {opens} {opens + 10_999}" }

fn main() {
  with_server(() => {
    send_all("oslo", 10, i => "CONTACT c{i} stop{i} stop{i + 1} {epoch} {end} 1000")
    var client = sign_in("ops")
    for i in 0..11 {
      _ = client.ask("SHIP o{i} stop0 stop10 1000 urgent 0 {end} 1")
    }

    var station = sign_in("oslo")
    outcomes = station.ask(correction())
    confirm(outcomes.count(line => line.starts_with("ROUTED")) == 10_999, "the window is filled")
    confirm(outcomes[10_999..] == ["UNDELIVERABLE ops/o10:1000 stop0"], "the newest is left over")
  })

  with_server(() => {
    var client = sign_in("ops"), station = sign_in("oslo")
    confirm(station.ask(correction()).is_empty(), "a repeat moves nothing")
    confirm(client.ask("BATCH o0")[0] == "COMPLETE ops/o0 {opens + 1_004}", "the routes are saved")
    confirm(client.ask("BATCH o10")[0] == "SHORT ops/o10 1", "so is the report")
  })
}
