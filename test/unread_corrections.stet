// One caller moves its shipments again and again by correcting their window, and reads none of the
// replies. That mustn't use up the memory that another caller's cancellation needs.
import exec
import tasks
import ./harness { confirm, flood, send_all, sign_in, with_server }

const epoch = 4_000_000_000_000
const end = epoch + 1_000_000_000

// No two turns overlap, so each correction lists every piece.
fn times(turn: Int) -> Text { "{epoch + turn * 5_000} {epoch + (turn + 1) * 5_000}" }

fn main() {
  with_server([exec.EnvVar { name: "STET_MEMORY", value: "128M" }], () => {
    send_all("oslo", 2, i => "CONTACT pass{i} sat home {epoch + i * 10_000} {end} 1000")
    send_all("oslo", 6_000, i => "ROUTE b{i} sat home 1 bulk 0 {end}")
    send_all("ops", 1, _ => "CONTACT drifting probe base {times(0)} 1000")
    send_all("ops", 4, i => "SHIP {i.zero_pad(32)} probe base 1000 bulk 0 {end} 1")

    var stalled = flood("ops", 600), turn = 0
    for edit client in stalled {
      client.send_unread(List.filled_by(20, i => "RETIME drifting {times(turn + i)}\n").join(""))
      turn += 20
    }

    _ = tasks.sleep(3s)
    var station = sign_in("oslo")
    confirm(station.ask("CANCEL pass0").size == 6_000, "every batch is reported")

    // Filling memory takes a minute, so this checks that the corrections were held back. Each one
    // that went ahead of the cancellation has moved the cursor on by 4,000.
    cursor = station.ask("WATCH 0")[0].trim_prefix("CURSOR ").to_int() else panic("it's a number")
    confirm(
      cursor < stalled.size * 4_000,
      "corrections wait for memory, and a cancellation doesn't",
    )
  })
}
