import ./node { node_after }

const day = 86_400_000

test "a batch is kept for a day after it arrives, and so are the contacts that it crossed" {
  var node = node_after([
    "CONTACT unused sat nome 0 10 1000",
    "CONTACT pass sat oslo 0 10 1000",
    "CONTACT fiber oslo home 100 110 1000",
    "ROUTE a sat home 10 bulk 0 999999999",
  ])
  node.tidy_at(day + 109)
  expect node.send("BATCH a")[0] == "ROUTED me/a 110"
  expect node.state.contacts.all().keys() == ["me/fiber", "me/pass"]

  node.tidy_at(day + 110)
  expect node.send("BATCH a") == ["ERR missing"]
  expect node.state.contacts.size() == 0
}

test "a report is kept for a day after the deadline, and a canceled window for a day" {
  var node = node_after([
    "CONTACT pass sat home 0 999999999 1000",
    "ROUTE a sat home 10 bulk 0 500",
    "CANCEL pass",
  ])
  node.tidy_at(day - 1)
  expect node.send("CANCEL pass") == []

  node.tidy_at(day + 499)
  expect node.send("CANCEL pass") == ["ERR missing"]
  expect node.send("BATCH a") == ["UNDELIVERABLE me/a sat"]

  node.tidy_at(day + 500)
  expect node.send("BATCH a") == ["ERR missing"]
}
