// Corrects a window that every batch crosses, on a built server that's at its real quotas.
import ./harness { confirm, Server, sign_in }
import ./requests { advertise_chain, count_routed, epoch, ship, short_name }

const opens = epoch + 20_000

// Every hop is outside the new times, and those have room for all the pieces but one.
fn correction() -> Text { "RETIME {short_name(5)} {opens} {opens + 10_999}" }

fn main() {
  server = Server()
  server.run(() => {
    advertise_chain("ann", 10, short_name)
    var client = sign_in("bob")
    for i in 0..11 {
      _ = client.ask(ship("o{i}", short_name(0), short_name(10), 1_000, "urgent"))
    }

    var station = sign_in("ann")
    outcomes = station.ask(correction())
    confirm(count_routed(outcomes) == 10_999, "the window is filled")
    confirm(outcomes[10_999..] == ["UNDELIVERABLE bob/o10:1000 z0"], "the newest is left over")
  })

  server.run(() => {
    var client = sign_in("bob"), station = sign_in("ann")
    confirm(station.ask(correction()).is_empty(), "a repeat moves nothing")
    confirm(client.ask("BATCH o0")[0] == "COMPLETE bob/o0 {opens + 1_004}", "the routes are saved")
    confirm(client.ask("BATCH o10")[0] == "SHORT bob/o10 1", "so is the report")
  })
}
