import ./node { node_after }

test "an owner's news has the latest state of each of its batches, and nobody else's" {
  var node = node_after(["CONTACT pass sat home 100 200 1000", "ROUTE a sat home 60 bulk 0 900"])
  expect node.send("WATCH 0") == ["CURSOR 1", "ROUTED me/a 160", "HOP me/pass sat home 100 160"]
  expect node.send("WATCH 1") == ["CURSOR 1"]

  _ = node.send("ROUTE storm sat home 60 urgent 0 900", caller: "me2")
  expect node.send("WATCH {each(0, 1)}") == ["CURSOR 3", "UNDELIVERABLE me/a sat"]
  expect node.send("WATCH 0", caller: "m") == ["CURSOR 0"]
  expect node.send("WATCH 4") == ["ERR bad"]
}

test "news comes 100 batches at a time, and none is skipped" {
  var node = node_after(["CONTACT pass sat home 0 900 1000"])
  for name in 1..=101 { _ = node.send("ROUTE {name} sat home 1 bulk 0 900") }
  expect node.send("CANCEL pass").size == 101

  page = node.send("WATCH 101")
  expect page.size == 101 and page[0] == "CURSOR 201" and page[100] == "UNDELIVERABLE me/100 sat"
  expect node.send("WATCH 201") == ["CURSOR 202", "UNDELIVERABLE me/101 sat"]
}

test "a page ends with the current summary of each shipment on it, in the order they appear" {
  var node = node_after([
    "CONTACT pass sat home 0 900 1000",
    "SHIP z sat home 98 bulk 0 101 1",
    "ROUTE b sat home 1 bulk 0 900",
    "SHIP a sat home 2 bulk 0 101 1",
    "ROUTE storm sat home 1 urgent 0 900",
  ])
  first = node.send("WATCH 0")
  expect first.size == 203 and first[0] == "CURSOR 101" and first[1] == "ROUTED me/z:2 2"
  expect first[201..] == ["SHORT me/z 1", "COMPLETE me/a 101"]
  expect node.send("WATCH 100") == [
    "CURSOR 103",
    "ROUTED me/a:2 101",
    "HOP me/pass sat home 100 101",
    "ROUTED me/storm 1",
    "HOP me/pass sat home 0 1",
    "UNDELIVERABLE me/z:1 sat",
    "COMPLETE me/a 101",
    "SHORT me/z 1",
  ]
}

test "each piece counts as one of a page's 100, and the summary is of the whole shipment" {
  var node = node_after(["CONTACT pass sat home 0 900 1000", "SHIP o sat home 101 bulk 0 900 1"])
  page = node.send("WATCH 0")
  expect page[0] == "CURSOR 100"
  expect page[199..] == ["ROUTED me/o:100 100", "HOP me/pass sat home 99 100", "COMPLETE me/o 101"]
  expect node.send("WATCH 100")
    == ["CURSOR 101", "ROUTED me/o:101 101", "HOP me/pass sat home 100 101", "COMPLETE me/o 101"]
  expect node.send("WATCH 101") == ["CURSOR 101"]
}
