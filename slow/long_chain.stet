// The costliest cancellation that we know of within the quotas. It displaces 11,000 batches, and
// the only other way for each is a chain of 9,999 windows. It takes about a minute, so it's
// run by hand, in an empty folder, with PROGRAM and PORT set.
import /test/harness { confirm, send_all, sign_in, with_server }

const epoch = 4_000_000_000_000
const end = epoch + 1_000_000

fn main() {
  with_server(() => {
    send_all("oslo", 1, _ => "CONTACT direct stop0 stop9999 {epoch} {end} 1000")
    send_all("ops", 11_000, i => "ROUTE b{i} stop0 stop9999 1 urgent 0 {end}")
    send_all("oslo", 9_999, i => "CONTACT c{i} stop{i} stop{i + 1} {epoch} {end} 1000")

    var station = sign_in("oslo")
    outcomes = station.ask("CANCEL direct")
    confirm(outcomes.size == 11_000, "every batch is reported")
    confirm(outcomes[..20].all(line => line.starts_with("ROUTED")), "20 routes fit the quota")
    confirm(outcomes[20..].all(line => line.ends_with(" stop0 full")), "the rest are told why")
  })
}
