import ./node { node_after }

test "an owner's news has the latest state of each of its batches, and nobody else's" {
  var node = node_after(["CONTACT pass sat home 100 200 1000", "ROUTE a sat home 60 bulk 0 900"])
  expect node.send("WATCH 0") == ["CURSOR 1", "ROUTED me/a 160", "HOP me/pass sat home 100 160"]
  expect node.send("WATCH 1") == ["CURSOR 1"]

  _ = node.send("ROUTE storm sat home 60 urgent 0 900", caller: "me2")
  expect node.send("WATCH {each(0, 1)}") == ["CURSOR 3", "UNDELIVERABLE me/a sat"]
  expect node.send("WATCH 0", caller: "m") == ["CURSOR 0"]
  expect node.send("WATCH 4") == ["ERR bad"]
}

test "news comes 100 batches at a time, and none is skipped" {
  var node = node_after(["CONTACT pass sat home 0 900 1000"])
  for name in 1..=101 { _ = node.send("ROUTE {name} sat home 1 bulk 0 900") }
  expect node.send("CANCEL pass").size == 101

  page = node.send("WATCH 101")
  expect page.size == 101 and page[0] == "CURSOR 201" and page[100] == "UNDELIVERABLE me/100 sat"
  expect node.send("WATCH 201") == ["CURSOR 202", "UNDELIVERABLE me/101 sat"]
}
