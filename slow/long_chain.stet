// The costliest cancellation that we know of within the quotas. It displaces 11,000 batches, and
// the only other way for each is a chain of 9,999 windows. It takes about a minute, so it's
// run by hand, in an empty folder, with PROGRAM and PORT set.
import /test/harness { confirm, send_all, Server, sign_in }
import /test/requests { advertise_chain, contact, route, short_name }

fn main() {
  Server().run(() => {
    (first, last) = (short_name(0), short_name(9_999))
    send_all("ann", 1, _ => contact("direct", first, last))
    send_all("bob", 11_000, i => route("b{i}", first, last, "urgent"))
    advertise_chain("ann", 9_999, short_name)

    var station = sign_in("ann")
    outcomes = station.ask("CANCEL direct")
    confirm(outcomes.size == 11_000, "every batch is reported")
    confirm(outcomes[..20].all(line => line.starts_with("ROUTED")), "20 routes fit the quota")
    confirm(outcomes[20..].all(line => line.ends_with(" {first} full")), "the rest are told why")
  })
}
