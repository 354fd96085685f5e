// A rate of 1000 is one byte each millisecond, so a hop takes as long as its batch is large.
import ./node { node_after }

const relay: [Str] = ["CONTACT pass sat oslo 100 200 1000", "CONTACT fiber oslo home 0 900 2000"]

test "a route waits for the pass, and leaves each stop once all of the batch is there" {
  var node = node_after(relay)
  route = node.send("ROUTE a sat home 40 0 900")
  expect route
    == ["ROUTED me/a 160", "HOP me/pass sat oslo 100 140", "HOP me/fiber oslo home 140 160"]
  expect node.send("BATCH a") == route
  expect node.send("BATCH a", caller: "other") == ["ERR missing"]
}

test "a later batch queues behind an earlier one, until the pass is full" {
  var node = node_after(relay)
  expect node.send("ROUTE a sat home 40 0 900")[0] == "ROUTED me/a 160"
  expect node.send("ROUTE b sat home 61 0 900") == ["ERR undeliverable"]
  expect node.send("BATCH b") == ["ERR missing"]
  expect node.send("ROUTE b sat home 60 0 900")[0] == "ROUTED me/b 230"
}

test "a repeated request gets the same answer, and books nothing more" {
  var node = node_after(relay)
  expect node.send("ROUTE a sat home 50 0 900") == node.send("ROUTE a sat home 50 0 900")
  expect node.send("ROUTE a sat home 49 0 900") == ["ERR exists"]
  expect node.send(relay[0]) == []
  expect node.send("ROUTE b sat home 50 0 900")[1] == "HOP me/pass sat oslo 150 200"
}

test "nothing is planned in the past" {
  var node = node_after(relay)
  node.now = 150
  expect node.send("ROUTE a sat oslo 10 0 900")[1] == "HOP me/pass sat oslo 150 160"
  expect node.send("ROUTE b sat oslo 10 0 149") == ["ERR undeliverable"]
  expect node.send("ROUTE c sat oslo 10 180 170") == ["ERR undeliverable"]
  expect node.send("CONTACT gone sat oslo 100 150 1000") == ["ERR past"]
}
