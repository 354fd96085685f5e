// The times, names and request lines that the scripts share.
import ./harness { send_all }

// Unless a script says otherwise, a window is open from `epoch` to `end`, and a batch is due at
// `end`. That's in 2096, so no hop begins while a script runs.
pub const epoch = 4_000_000_000_000
pub const end = epoch + 1_000_000_000

// It's as long as a name can be, so it makes the largest replies.
pub fn long_name(i: Int) -> Text { i.zero_pad(32) }

pub fn short_name(i: Int) -> Text { "z{i}" }

// The window carries a byte each millisecond, which is the size of every batch and piece below.
pub fn contact(name: Str, from: Str, to: Str, opens: Int = epoch, closes: Int = end) -> Text {
  "CONTACT {name} {from} {to} {opens} {closes} 1000"
}

pub fn route(name: Str, from: Str, to: Str, priority: Str = "bulk") -> Text {
  "ROUTE {name} {from} {to} 1 {priority} 0 {end}"
}

pub fn ship(name: Str, from: Str, to: Str, pieces: Int, priority: Str = "normal") -> Text {
  "SHIP {name} {from} {to} {pieces} {priority} 0 {end} 1"
}

// Joins `stop(0)` to `stop(links)` by a line of windows, each named after the stop that it leaves.
pub fn advertise_chain(caller: Str, links: Int, stop: pure fn(Int) -> Text, opens: Int = epoch) {
  send_all(caller, links, i => contact(stop(i), stop(i), stop(i + 1), opens))
}

pub fn count_routed(lines: [Text]) -> Int { lines.count(line => line.starts_with("ROUTED")) }
