import ./node { node_after }

test "a full node refuses new windows and batches, but still answers repeats and cancels" {
  lines = ["CONTACT pass sat home 0 900 1000", "ROUTE a sat home 1 bulk 0 900"]
  var node = node_after(lines)
  node.quotas.contacts = 2
  node.quotas.ordinary.batches = 2
  expect node.send("CONTACT spare sat home 100 900 1000") == []
  expect node.send("CONTACT extra sat home 0 900 1000") == ["ERR full"]
  expect node.send("ROUTE b sat home 1 bulk 0 900")[0] == "ROUTED me/b 2"
  expect node.send("ROUTE c sat home 1 bulk 0 900") == ["ERR full"]

  expect node.send(lines[0]) == [] and node.send(lines[1])[0] == "ROUTED me/a 1"
  expect node.send("CANCEL pass") == ["ROUTED me/a 101", "ROUTED me/b 102"]
}

test "replanning may use more hops than new batches can, and says so if it runs out" {
  var node = node_after([
    "CONTACT direct sat home 0 900 1000",
    "CONTACT pass sat oslo 100 900 1000",
    "CONTACT fiber oslo home 0 900 1000",
  ])
  node.quotas.ordinary.hops = 3
  node.quotas.hops_to_replan = 4
  for name in 1..=3 {
    expect node.send("ROUTE {name} sat home 1 bulk 0 900")[0] == "ROUTED me/{name} {name}"
  }

  expect node.send("ROUTE 4 sat home 1 bulk 0 900") == ["ERR full"]
  expect node.send("CANCEL direct")
    == ["ROUTED me/1 102", "ROUTED me/2 103", "UNDELIVERABLE me/3 sat full"]
  expect node.send("BATCH 3") == ["UNDELIVERABLE me/3 sat full"]
}

test "a batch that was over the quota isn't reported so once it has no route at all" {
  var node = node_after([
    "CONTACT pass sat oslo 0 900 1000",
    "CONTACT fiber oslo home 0 900 1000",
    "ROUTE a sat home 10 bulk 0 900",
    "CONTACT relay oslo nome 0 900 1000",
    "CONTACT cable nome home 0 900 1000",
  ])
  node.quotas.ordinary.hops = 2
  node.quotas.hops_to_replan = 2
  node.now = 5
  expect node.send("CANCEL fiber") == ["UNDELIVERABLE me/a oslo full"]
  expect node.send("CANCEL pass") == ["UNDELIVERABLE me/a sat"]
}

test "an urgent batch has higher limits, which count every batch, and nothing is thrown out" {
  var node = node_after(["CONTACT pass sat home 0 900 1000"])
  node.quotas.ordinary = Admission { batches: 2, hops: 2 }
  node.quotas.urgent = each(Admission { batches: 3, hops: 9 }, Admission { batches: 9, hops: 3 })
  expect node.send("ROUTE a sat home 1 urgent 0 900")[0] == "ROUTED me/a 1"
  expect node.send("ROUTE b sat home 1 bulk 0 900")[0] == "ROUTED me/b 2"
  expect node.send("ROUTE c sat home 1 {each("bulk", "normal")} 0 900") == ["ERR full"]

  expect node.send("ROUTE c sat home 1 urgent 0 900")
    == ["ROUTED me/c 2", "HOP me/pass sat home 1 2", "ROUTED me/b 3"]
  expect node.send("ROUTE d sat home 1 urgent 0 900") == ["ERR full"]
  expect node.send("BATCH b")[0] == "ROUTED me/b 3"
}
