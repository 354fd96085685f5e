// Tests of RETIME. A rate of 1000 is one byte each millisecond.
import ./node { Node, node_after }

const day = 86_400_000

fn route(name: Str, priority: Str = "normal", to: Str = "gs") -> Text {
  "ROUTE {name} sat {to} 10000 {priority} 0 600000"
}

// Its batches depart at 0, 10,000 and 20,000.
fn three_batches() -> Node {
  node_after(["CONTACT p sat gs 0 45000 1000", route("a"), route("b"), route("c")])
}

test "a correction replans only the batches that don't fit the new times" {
  var node = three_batches()
  expect node.send("RETIME p 2000 47000") == ["ROUTED me/a 40000"]
  expect node.send("BATCH b")[1..] == ["HOP me/p sat gs 10000 20000"]
  expect node.send("BATCH c")[1..] == ["HOP me/p sat gs 20000 30000"]
  expect node.send("WATCH 3") == ["CURSOR 4", "ROUTED me/a 40000", "HOP me/p sat gs 30000 40000"]
}

test "a corrected window goes by its new times, and is its owner's to correct until it's canceled" {
  var node = three_batches()
  expect node.send("RETIME p 2000 47000") == ["ROUTED me/a 40000"]
  expect node.send("RETIME p 2000 47000") == []
  expect node.send("CONTACT p sat gs 2000 47000 1000") == []
  expect node.send("CONTACT p sat gs 0 45000 1000") == ["ERR exists"]
  expect node.send("RETIME p 5000 5000") == ["ERR bad"]
  expect node.send("RETIME p 0 45000", "bob") == ["ERR missing"]

  expect node.send("CANCEL p").size == 3
  expect node.send("RETIME p 2000 47000") == ["ERR withdrawn"]
}

test "pieces that lose their hops are replanned, and room that's gained later rescues none" {
  var node = node_after([
    "CONTACT p sat gs 0 30000 1000",
    "CONTACT q sat gs 100000 110000 1000",
    "SHIP o sat gs 30000 normal 0 600000 10000",
  ])
  expect node.send("RETIME p 0 10000") == ["ROUTED me/o:2 110000", "UNDELIVERABLE me/o:3 sat"]
  report = node.send("BATCH o")
  expect report[0] == "SHORT me/o 10000"

  expect node.send("RETIME p 0 40000") == []
  expect node.send("BATCH o") == report
  expect node.send("ROUTE a sat gs 30000 normal 0 600000")[1..] == ["HOP me/p sat gs 10000 40000"]
}

test "a batch that loses its hop may displace a lower priority from the corrected window" {
  var node = node_after(["CONTACT p sat gs 0 30000 1000", route("u", "urgent"), route("a", "bulk")])
  expect node.send("RETIME p 2000 32000") == ["ROUTED me/u 12000", "ROUTED me/a 22000"]
}

test "a batch that loses a hop loses its later ones too" {
  var node = node_after(["CONTACT p sat gs 0 50000 1000", "CONTACT f gs center 0 100000 1000"])
  expect node.send(route("a", to: "center"))[0] == "ROUTED me/a 20000"
  expect node.send("RETIME p 5000 55000") == ["ROUTED me/a 25000"]
  expect node.send("BATCH a")[1..]
    == ["HOP me/p sat gs 5000 15000", "HOP me/f gs center 15000 25000"]
}

test "new times may start in the past, but not end there" {
  var node = node_after(["CONTACT p sat gs 20000 40000 1000", route("a")])
  node.now = 11_000
  expect node.send("RETIME p 0 11000") == ["ERR past"]
  expect node.send("BATCH a")[1..] == ["HOP me/p sat gs 20000 30000"]
  expect node.send("RETIME p 8000 28000") == ["ROUTED me/a 21000"]
}

test "a window that has ended accepts the times that it has, or a later end" {
  var node = three_batches()
  node.now = 50_000
  expect node.send("RETIME p 0 45000") == []
  expect node.send("RETIME p 1 45000") == ["ERR past"]
  expect node.send("RETIME p 0 60000") == []
  expect node.send(route("d"))[1..] == ["HOP me/p sat gs 50000 60000"]
}

test "a correction can't take a hop that's under way or finished, but can take later ones" {
  var node = three_batches()
  node.now = each(1, 10_000, 20_000)
  news = node.send("WATCH 0")
  expect node.send("RETIME p 1 29999") == ["ERR begun"]
  expect node.send("WATCH 0") == news and node.send("CONTACT p sat gs 0 45000 1000") == []
  expect node.send("RETIME p 0 29999") == ["UNDELIVERABLE me/c sat"]
}

test "a correction can take a hop that departs at the horizon, and none before it" {
  var node = node_after(["CONTACT p sat gs 10000 50000 1000", route("a")], notice: 5_000)
  var late = copy node
  node.now = 5_000
  expect node.send("RETIME p 12000 50000") == ["ROUTED me/a 22000"]

  late.now = 5_001
  expect late.send("RETIME p {each("12000 50000", "10000 19999")}") == ["ERR begun"]
  expect late.send("RETIME p 10000 20000") == []
}

test "a batch that loses a hop to a correction keeps the one that it has begun" {
  var node = node_after([
    "CONTACT p sat gs 0 50000 1000",
    "CONTACT f gs center 0 100000 1000",
    route("a", to: "center"),
  ])
  node.now = 1
  expect node.send("RETIME f 0 19999") == ["UNDELIVERABLE me/a gs"]
  expect node.send("BATCH a")[1..] == ["HOP me/p sat gs 0 10000"]
}

test "a corrected window is forgotten a day after its new end" {
  end = each(10_000, 90_000)
  var node = node_after(["CONTACT p sat gs 0 50000 1000", "RETIME p 0 {end}"])
  node.tidy_at(day + end - 1)
  expect node.send("RETIME p 0 {end}") == []
  node.tidy_at(day + end)
  expect node.send("RETIME p 0 {end}") == ["ERR missing"]
}
