// Tests of the notice that senders get. A rate of 1000 is one byte each millisecond.
import ./node { Node, node_after }

test "a new batch departs at the horizon, and no sooner" {
  pass = ["CONTACT p sat gs 0 60000 1000"]
  var node = node_after(pass, notice: 5_000), hasty = node_after(pass)
  expect node.send("ROUTE a sat gs 10000 normal 0 14999") == ["ERR undeliverable"]
  expect node.send("ROUTE a sat gs 10000 normal 0 15000")[1..] == ["HOP me/p sat gs 5000 15000"]
  expect hasty.send("ROUTE a sat gs 10000 normal 0 14999")[1..] == ["HOP me/p sat gs 0 10000"]
}

test "a batch that's cut off in mid-pass is sent again from the horizon" {
  passes = ["CONTACT p sat gs 0 600000 2000", "CONTACT q sat gs 0 600000 1000"]
  var node = node_after(passes, notice: 5_000)
  expect node.send("ROUTE a sat gs 60000 normal 0 600000")[1..] == ["HOP me/p sat gs 5000 35000"]
  node.now = 10_000
  expect node.send("CANCEL p") == ["ROUTED me/a 75000"]
  expect node.send("BATCH a")[1..] == ["HOP me/q sat gs 15000 75000"]
}

test "a hop that departs at the horizon can be displaced, and one before it can't" {
  var node = node_after(["CONTACT p sat gs 10000 100000 1000"], notice: 5_000)
  booked = node.send("ROUTE a sat gs 20000 bulk 0 600000")
  expect booked[1..] == ["HOP me/p sat gs 10000 30000"]

  var late = copy node
  node.now = 5_000
  expect node.send("ROUTE storm sat gs 10000 urgent 0 600000")
    == ["ROUTED me/storm 20000", "HOP me/p sat gs 10000 20000", "ROUTED me/a 40000"]

  late.now = 5_001
  expect late.send("ROUTE storm sat gs 10000 urgent 0 600000")
    == ["ROUTED me/storm 40000", "HOP me/p sat gs 30000 40000"]
  expect late.send("BATCH a") == booked
}

const on_pass = "HOP me/p sat gs 10000 11000"

// Returns a node whose batch crosses the pass p and then the fiber f. The fiber g opens later.
fn relay() -> Node {
  windows = [
    "CONTACT p sat gs 10000 100000 1000",
    "CONTACT f gs center 0 100000 1000",
    "CONTACT g gs center 50000 100000 1000",
  ]
  var node = node_after(windows, notice: 5_000)
  expect node.send("ROUTE a sat center 1000 normal 0 600000")[1..]
    == [on_pass, "HOP me/f gs center 11000 12000"]
  node
}

test "a replanned batch keeps a hop before the horizon, even if it's then undeliverable" {
  var node = relay()
  node.now = 8_000
  expect node.send("CANCEL f") == ["ROUTED me/a 51000"]
  expect node.send("BATCH a")[1..] == [on_pass, "HOP me/g gs center 50000 51000"]
  expect node.send("CANCEL g") == ["UNDELIVERABLE me/a gs"]
  expect node.send("BATCH a")[1..] == [on_pass]
}

test "a cancellation cuts off a hop and the later ones, however soon they depart" {
  var node = relay()
  node.now = 8_000
  expect node.send("CANCEL p") == ["UNDELIVERABLE me/a sat"]
  expect node.send("BATCH a") == ["UNDELIVERABLE me/a sat"]
}

test "after the notice is shortened, the hop that a stranded batch kept can be displaced" {
  var node = relay()
  node.now = 8_000
  expect node.send("CANCEL g") == [] and node.send("CANCEL f") == ["UNDELIVERABLE me/a gs"]
  node.notice = 2_000
  expect node.send("ROUTE storm sat gs 1000 urgent 0 600000")
    == ["ROUTED me/storm 11000", on_pass, "UNDELIVERABLE me/a sat"]
}

test "a dropped hop that's under way is booked again only from the horizon" {
  var node = node_after(["CONTACT p sat gs 0 600000 1000"], notice: 5_000)
  expect node.send("ROUTE a sat gs 60000 normal 0 600000")[1..] == ["HOP me/p sat gs 5000 65000"]
  node.now = 20_000
  expect node.send("DROP a") == []
  expect node.send("ROUTE b sat gs 1000 normal 0 600000")[1..] == ["HOP me/p sat gs 25000 26000"]
}

test "what's past and what's forgotten go by the clock" {
  var node = relay()
  node.tidy_at(86_411_999)
  expect node.send("BATCH a")[0] == "ROUTED me/a 12000"
  expect node.send("CONTACT brief sat gs 0 86412000 1000") == []

  node.tidy_at(86_412_000)
  expect node.send("BATCH a") == ["ERR missing"]
  expect node.send("CONTACT gone sat gs 0 86412000 1000") == ["ERR past"]
}

test "a horizon after the year 9999 leaves no route, and a cancellation still works" {
  end = 253_402_300_799_999
  passes = ["CONTACT p sat gs 0 {end} 1000", "CONTACT q sat gs 0 {end} 1000"]
  var node = node_after([passes[0], "ROUTE a sat gs 1 bulk {end - 1} {end}", passes[1]], 5_000)
  node.now = end - 10
  expect node.send("ROUTE b sat gs 1 urgent 0 {end}") == ["ERR undeliverable"]
  expect node.send("CANCEL p") == ["UNDELIVERABLE me/a sat"]
}
