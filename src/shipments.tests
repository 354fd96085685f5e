// A rate of 1000 is one byte each millisecond.
import ./node { Node, node_after }
import ./quotas { Admission }

fn sizes_of(bytes: ByteCount, piece_bytes: ByteCount) -> List<Int> {
  request = Request { from: "sat", to: "gs", bytes, priority: :normal, ready: 0, deadline: 9 }
  order = Order { request, piece_bytes }
  List.filled_by(order.piece_count(), i => order.request_for(i + 1).bytes)
}

test "the last piece takes what's left, and is never empty" {
  expect sizes_of(25, 10) == [10, 10, 5]
  expect sizes_of(30, 10) == [10, 10, 10]
  expect sizes_of(31, 10) == [10, 10, 10, 1]
  expect sizes_of(5, 1_000_000_000_000_000) == [5]
  expect sizes_of(1_000_000_000_000_000, 1_000_000_000_000) == List.filled(1_000, 1_000_000_000_000)
}

const ship_orbit = "SHIP o sat gs 45000 normal 0 600000 10000"

const orbit_as_booked: List<Text> = [
  "COMPLETE me/o 120000",
  "ROUTED me/o:1 10000",
  "HOP me/p sat gs 0 10000",
  "ROUTED me/o:2 20000",
  "HOP me/p sat gs 10000 20000",
  "ROUTED me/o:3 110000",
  "HOP me/q sat gs 100000 110000",
  "ROUTED me/o:4 120000",
  "HOP me/q sat gs 110000 120000",
  "ROUTED me/o:5 25000",
  "HOP me/p sat gs 20000 25000",
]

const two_passes: [Str] = ["CONTACT p sat gs 0 25000 1000", "CONTACT q sat gs 100000 125000 1000"]

test "a shipment is spread over passes that couldn't take it as one batch" {
  var node = node_after(two_passes)
  expect node.send("ROUTE o sat gs 45000 normal 0 600000") == ["ERR undeliverable"]
  expect node.send(ship_orbit) == orbit_as_booked
  expect node.send("BATCH o") == orbit_as_booked
  expect node.send("BATCH o", caller: "other") == ["ERR missing"]
}

test "a piece that becomes undeliverable leaves the others their routes" {
  var node = node_after(two_passes + [ship_orbit, "CONTACT r sat gs 200000 210000 1000"])
  expect node.send("CANCEL q") == ["ROUTED me/o:3 210000", "UNDELIVERABLE me/o:4 sat"]

  moved: List<Text> = [
    "ROUTED me/o:3 210000",
    "HOP me/r sat gs 200000 210000",
    "UNDELIVERABLE me/o:4 sat",
  ]
  report = node.send("BATCH o")
  expect report[0] == "SHORT me/o 10000"
  expect report[1..] == orbit_as_booked[1..5] + moved + orbit_as_booked[9..]
  expect node.send(ship_orbit) == report
  expect node.send("WATCH 5") == ["CURSOR 7"] + moved + ["SHORT me/o 10000"]
}

test "a repeated shipment books nothing, and shipments and batches share their names" {
  var node = node_after(two_passes + [ship_orbit])
  expect node.send(ship_orbit) == orbit_as_booked
  expect node.send("SHIP o sat gs 45000 normal 0 600000 9000") == ["ERR exists"]
  expect node.send("ROUTE o sat gs {each(45_000, 10_000)} normal 0 600000") == ["ERR exists"]
  expect node.send("BATCH o:1") == ["ERR bad"] and node.send("DROP o:1") == ["ERR bad"]

  expect node.send("SHIP s sat gs 500 normal 0 600000 10000")
    == ["COMPLETE me/s 120500", "ROUTED me/s:1 120500", "HOP me/q sat gs 120000 120500"]
  expect node.send("SHIP s sat gs 500 normal 0 600000 500") == ["ERR exists"]
  expect node.send("ROUTE b sat gs 500 normal 0 600000")[0] == "ROUTED me/b 121000"
  expect node.send("SHIP b sat gs 500 normal 0 600000 500") == ["ERR exists"]
  expect node.send("SHIP o sat gs 1 normal 0 600000 1", caller: "other")[0]
    == "COMPLETE other/o 121001"
}

test "no piece waits for another" {
  var node = node_after(["CONTACT p sat gs 0 100000 1000", "CONTACT f gs center 0 100000 1000"])
  expect node.send("SHIP o sat center 30000 normal 0 600000 10000") == [
    "COMPLETE me/o 40000",
    "ROUTED me/o:1 20000",
    "HOP me/p sat gs 0 10000",
    "HOP me/f gs center 10000 20000",
    "ROUTED me/o:2 30000",
    "HOP me/p sat gs 10000 20000",
    "HOP me/f gs center 20000 30000",
    "ROUTED me/o:3 40000",
    "HOP me/p sat gs 20000 30000",
    "HOP me/f gs center 30000 40000",
  ]
}

test "a refused shipment displaces nobody, and a booked one has each batch replanned once" {
  var node = node_after(["CONTACT p sat gs 0 30000 1000", "ROUTE a sat gs 10000 bulk 0 600000"])
  expect node.send("SHIP o sat gs 40000 urgent 0 600000 10000") == ["ERR undeliverable"]
  expect node.send("BATCH a") == ["ROUTED me/a 10000", "HOP me/p sat gs 0 10000"]
  expect node.send("WATCH 1") == ["CURSOR 1"]
  expect node.send("BATCH o") == ["ERR missing"]

  expect node.send("SHIP o sat gs 20000 urgent 0 600000 10000") == [
    "COMPLETE me/o 20000",
    "ROUTED me/o:1 10000",
    "HOP me/p sat gs 0 10000",
    "ROUTED me/o:2 20000",
    "HOP me/p sat gs 10000 20000",
    "ROUTED me/a 30000",
  ]
}

test "each piece counts toward the limits, and the first that can't be booked gives the error" {
  var node = node_after(["CONTACT p sat gs 0 3 1000"])
  node.quotas.ordinary = Admission { batches: 4, hops: 2 }
  node.quotas.urgent = Admission { batches: 4, hops: 3 }
  expect node.send("SHIP o sat nowhere 5 urgent 0 9 1") == ["ERR full"]
  expect node.send("SHIP o sat gs 4 normal 0 9 1") == ["ERR full"]
  expect node.send("SHIP o sat gs 4 urgent 0 9 1") == ["ERR undeliverable"]
  expect node.send("SHIP o sat gs 3 urgent 0 9 1")[0] == "COMPLETE me/o 3"
}

test "a piece that has begun isn't displaced, and a drop frees the room of them all" {
  var node = node_after(
    ["CONTACT p sat gs 10000 40000 1000", "SHIP o sat gs 30000 bulk 0 600000 10000"],
    notice: 5_000,
  )
  node.now = 6_000
  expect node.send("ROUTE storm sat gs 10000 urgent 0 600000")
    == ["ROUTED me/storm 30000", "HOP me/p sat gs 20000 30000", "UNDELIVERABLE me/o:2 sat"]
  expect node.send("BATCH o")[4..] == ["ROUTED me/o:3 40000", "HOP me/p sat gs 30000 40000"]

  expect node.send("DROP o", caller: "other") == ["ERR missing"]
  expect node.send("DROP o") == []
  expect node.send("BATCH o") == ["ERR missing"] and node.state.batches.size() == 1
  expect node.send("ROUTE b sat gs 9000 bulk 0 600000")[1..] == ["HOP me/p sat gs 11000 20000"]
  expect node.send("ROUTE o sat gs 10000 bulk 0 600000")[1..] == ["HOP me/p sat gs 30000 40000"]
}
