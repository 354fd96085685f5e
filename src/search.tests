import ./contacts { Contact, Window }
import ./units { BatchNumber }

// Each window is (from, to, start, end), and carries one byte each millisecond.
fn network_of(windows: [(Str, Str, Int, Int)]) -> Network {
  var network = Network()
  for i, (from, to, start, end) in windows {
    network.add("c{i}", Frozen.of(Contact(Window { from, to, start, end, rate: 1_000 })))
  }

  network
}

const ten_bytes = Cargo { batch: BatchNumber(1), bytes: 10, priority: :bulk }
const yields = RightOfWay { priority: :bulk, horizon: 0 }

data Found { links: List<LinkIndex>, arrival: Time }

fn path_home(network: Network, deadline: Time = 1_000) -> Found? {
  trip = Trip { cargo: ten_bytes, from: "sat", to: "home", ready: 0, deadline }
  path = try earliest_path(network, trip, yields)
  Found { links: path.legs.map(leg => leg.link), arrival: path.arrival }
}

test "a later pass wins if it connects sooner" {
  network = network_of([
    ("sat", "oslo", 0, 10),
    ("oslo", "home", 500, 600),
    ("sat", "nome", 100, 200),
    ("nome", "home", 0, 600),
    ("sat", "home", 300, 400),
  ])
  expect path_home(network) == Found { links: [2, 3], arrival: 120 }
}

test "a batch misses a window that closes before all of it could arrive and leave again" {
  expect path_home(network_of([("sat", "oslo", 0, 50), ("oslo", "home", 0, 19)])) is none
  expect path_home(network_of([("sat", "oslo", 0, 50), ("oslo", "home", 0, 20)]))?.arrival == 20
}

test "a batch may arrive at its deadline, but not after it" {
  network = network_of([("sat", "home", 100, 200)])
  expect path_home(network, deadline: 110)?.arrival == 110
  expect path_home(network, deadline: 109) is none
}

test "a window goes one way, and a cycle doesn't trap the search" {
  windows = [("sat", "oslo", 0, 900), ("oslo", "sat", 0, 900), ("home", "oslo", 0, 900)]
  expect path_home(network_of(windows)) is none
  expect path_home(Network()) is none
}

test "earlier reservations delay a batch, and then send it another way" {
  var network = network_of([("sat", "home", 0, 100), ("sat", "home", 15, 100)])
  _ = network.book(0, ten_bytes, 0, yields)
  expect path_home(network) == Found { links: [0], arrival: 20 }
  _ = network.book(0, ten_bytes, 0, yields)
  expect path_home(network) == Found { links: [1], arrival: 25 }
}
