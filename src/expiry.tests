import ./node { node_after }

const day = 86_400_000

test "a batch is kept for a day after it arrives, and so are the contacts that it crossed" {
  var node = node_after([
    "CONTACT unused sat nome 0 10 1000",
    "CONTACT pass sat oslo 0 10 1000",
    "CONTACT fiber oslo home 100 110 1000",
    "ROUTE a sat home 10 bulk 0 999999999",
  ])
  node.tidy_at(day + 109)
  expect node.send("BATCH a")[0] == "ROUTED me/a 110"
  expect node.state.contacts.all().keys() == ["me/fiber", "me/pass"]

  node.tidy_at(day + 110)
  expect node.send("BATCH a") == ["ERR missing"]
  expect node.state.contacts.size() == 0
}

test "a report is kept for a day after the deadline, and a canceled window for a day" {
  var node = node_after([
    "CONTACT pass sat home 0 999999999 1000",
    "ROUTE a sat home 10 bulk 0 500",
    "CANCEL pass",
  ])
  node.tidy_at(day - 1)
  expect node.send("CANCEL pass") == []

  node.tidy_at(day + 499)
  expect node.send("CANCEL pass") == ["ERR missing"]
  expect node.send("BATCH a") == ["UNDELIVERABLE me/a sat"]

  node.tidy_at(day + 500)
  expect node.send("BATCH a") == ["ERR missing"]
}

test "a shipment is forgotten whole, once every piece is old enough" {
  var node =
    node_after(["CONTACT p sat gs 0 10000 1000", "CONTACT q sat gs 36000000 36010000 1000"])
  booked = node.send("SHIP o sat gs 20000 normal 0 40000000 10000")
  expect booked[0] == "COMPLETE me/o 36010000" and booked.size == 5

  node.tidy_at(each(25h.ms(), day + 36_009_999))
  expect node.send("BATCH o") == booked

  node.tidy_at(each(35h.ms(), day + 36_010_000))
  expect node.send("BATCH o") == ["ERR missing"]
  expect node.state.batches.size() == 0 and node.state.contacts.size() == 0
}

test "an undeliverable piece keeps its shipment until a day after the deadline" {
  var node = node_after([
    "CONTACT p sat gs 0 10 1000",
    "CONTACT q sat gs 20 30 1000",
    "SHIP o sat gs 20 normal 0 500 10",
    "CANCEL q",
  ])
  node.tidy_at(day + 499)
  expect node.send("BATCH o")
    == ["SHORT me/o 10", "ROUTED me/o:1 10", "HOP me/p sat gs 0 10", "UNDELIVERABLE me/o:2 sat"]

  node.tidy_at(day + 500)
  expect node.send("BATCH o") == ["ERR missing"]
}
