// A rate of 1000 is one byte each millisecond, so a hop takes as long as its batch is large.
import ./node { node_after }

const relay: [Str] = ["CONTACT pass sat oslo 100 200 1000", "CONTACT fiber oslo home 0 900 2000"]

test "a route waits for the pass, and leaves each stop once all of the batch is there" {
  var node = node_after(relay)
  route = node.send("ROUTE a sat home 40 normal 0 900")
  expect route
    == ["ROUTED me/a 160", "HOP me/pass sat oslo 100 140", "HOP me/fiber oslo home 140 160"]
  expect node.send("BATCH a") == route
  expect node.send("BATCH a", caller: "other") == ["ERR missing"]
}

test "a later batch queues behind an earlier one, until the pass is full" {
  var node = node_after(relay)
  expect node.send("ROUTE a sat home 40 normal 0 900")[0] == "ROUTED me/a 160"
  expect node.send("ROUTE b sat home 61 normal 0 900") == ["ERR undeliverable"]
  expect node.send("BATCH b") == ["ERR missing"]
  expect node.send("ROUTE b sat home 60 normal 0 900")[0] == "ROUTED me/b 230"
}

test "a repeated request gets the same answer, and books nothing more" {
  var node = node_after(relay)
  expect node.send("ROUTE a sat home 50 normal 0 900")
    == node.send("ROUTE a sat home 50 normal 0 900")
  expect node.send("ROUTE a sat home 49 normal 0 900") == ["ERR exists"]
  expect node.send(relay[0]) == []
  expect node.send("ROUTE b sat home 50 normal 0 900")[1] == "HOP me/pass sat oslo 150 200"
}

test "nothing is planned in the past" {
  var node = node_after(relay)
  node.now = 150
  expect node.send("ROUTE a sat oslo 10 normal 0 900")[1] == "HOP me/pass sat oslo 150 160"
  expect node.send("ROUTE b sat oslo 10 normal 0 149") == ["ERR undeliverable"]
  expect node.send("ROUTE c sat oslo 10 normal 180 170") == ["ERR undeliverable"]
  expect node.send("CONTACT gone sat oslo 100 150 1000") == ["ERR past"]
}

// The way through Oslo arrives at 160, and the way through Nome at 360.
const two_ways: [Str] = [
  "CONTACT pass sat oslo 100 200 1000",
  "CONTACT fiber oslo home 0 900 2000",
  "CONTACT later sat nome 300 380 1000",
  "CONTACT cable nome home 0 900 2000",
  "ROUTE a sat home 40 normal 0 900",
]

test "a cancellation moves the batches that still fit, oldest first, and reports the others" {
  var node = node_after(two_ways)
  expect node.send("ROUTE b sat home 10 normal 190 900")[0] == "ROUTED me/b 205"
  expect node.send("ROUTE c sat home 40 normal 0 900")[0] == "ROUTED me/c 200"
  expect node.send("CANCEL pass")
    == ["ROUTED me/a 360", "ROUTED me/b 365", "UNDELIVERABLE me/c sat"]
  expect node.send("BATCH a")
    == ["ROUTED me/a 360", "HOP me/later sat nome 300 340", "HOP me/cable nome home 340 360"]
  expect node.send("BATCH c") == ["UNDELIVERABLE me/c sat"]
}

test "a new route that would miss the deadline isn't taken" {
  var node = node_after(two_ways[..4])
  expect node.send("ROUTE a sat home 40 normal 0 359")[0] == "ROUTED me/a 160"
  expect node.send("CANCEL pass") == ["UNDELIVERABLE me/a sat"]
}

test "a replanned batch gives back the rest of its old route" {
  var node = node_after(two_ways)
  expect node.send("CANCEL fiber") == ["ROUTED me/a 360"]
  expect node.send("ROUTE b sat oslo 100 normal 0 900")[0] == "ROUTED me/b 200"
}

test "a batch that has left is replanned from where it's going, once it's there" {
  var node = node_after(two_ways + ["CONTACT radio oslo home 0 900 1000"])
  node.now = each(101, 139, 140)
  expect node.send("CANCEL fiber") == ["ROUTED me/a 180"]
  expect node.send("BATCH a")[1..]
    == ["HOP me/pass sat oslo 100 140", "HOP me/radio oslo home 140 180"]
}

test "a batch that's stranded on the way is reported with its stop" {
  var node = node_after(two_ways)
  node.now = 159
  expect node.send("CANCEL fiber") == ["UNDELIVERABLE me/a oslo"]
  expect node.send("BATCH a")[1..] == ["HOP me/pass sat oslo 100 140"]
}

test "a hop that's cut off has to be sent again, and one that has finished doesn't" {
  var cut_off = node_after(two_ways), finished = node_after(two_ways)
  cut_off.now = 139
  expect cut_off.send("CANCEL pass") == ["ROUTED me/a 360"]
  finished.now = 140
  expect finished.send("CANCEL pass") == []
  expect finished.send("BATCH a")[0] == "ROUTED me/a 160"
}

test "a stranded batch is replanned if the hop that it's still on is cut off" {
  var node = node_after(two_ways)
  node.now = 120
  expect node.send("CANCEL fiber") == ["UNDELIVERABLE me/a oslo"]
  expect node.send("CANCEL pass") == ["ROUTED me/a 360"]
}

test "only its owner can cancel a window, and it stays canceled" {
  var node = node_after(relay)
  expect node.send("CANCEL pass", caller: "other") == ["ERR missing"]
  for _ in 0..2 { expect node.send("CANCEL pass") == [] }
  expect node.send(relay[0]) == ["ERR withdrawn"]
  expect node.send("ROUTE a sat oslo 1 normal 0 900") == ["ERR undeliverable"]
}

test "only its owner can drop a batch, which frees its room and its name" {
  var node = node_after(relay + ["ROUTE a sat home 100 normal 0 900"])
  expect node.send("DROP a", caller: "other") == ["ERR missing"]
  expect node.send("DROP a") == []
  expect node.send("DROP a") == ["ERR missing"]
  expect node.send("ROUTE a sat home 98 normal 0 900")[0] == "ROUTED me/a 247"
}

test "a batch that hasn't left gives up its first hop too, if another way is better" {
  var node = node_after(two_ways + ["CONTACT radio oslo home 500 900 1000"])
  expect node.send("CANCEL fiber") == ["ROUTED me/a 360"]
}
