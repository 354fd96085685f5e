// Tests of who displaces whom. A rate of 1000 is one byte each millisecond.
import ./node { node_after }

test "a higher priority takes the slot, and each batch that it displaces is listed" {
  var node = node_after([
    "CONTACT first sat home 100 200 1000",
    "CONTACT second sat home 300 400 1000",
    "ROUTE normal sat home 100 normal 0 900",
    "ROUTE bulk sat home 100 bulk 0 900",
  ])
  expect node.send("ROUTE storm sat home 1 urgent 0 900") == [
    "ROUTED me/storm 101",
    "HOP me/first sat home 100 101",
    "ROUTED me/normal 400",
    "UNDELIVERABLE me/bulk sat",
  ]
}

test "a batch never displaces its equal, or one that has begun" {
  var node = node_after(["CONTACT pass sat home 100 200 1000", "ROUTE a sat home 60 normal 0 900"])
  expect node.send("ROUTE b sat home 41 normal 0 900") == ["ERR undeliverable"]
  node.now = 101
  expect node.send("ROUTE c sat home 40 urgent 0 900")
    == ["ROUTED me/c 200", "HOP me/pass sat home 160 200"]
}

test "a batch that can't be delivered displaces nobody" {
  var node = node_after(["CONTACT pass sat oslo 100 200 1000", "ROUTE a sat oslo 60 bulk 0 900"])
  expect node.send("ROUTE storm sat home 60 urgent 0 900") == ["ERR undeliverable"]
  expect node.send("BATCH a")[0] == "ROUTED me/a 160"
}

test "nobody is displaced if another way arrives as early" {
  var node = node_after([
    "CONTACT pass sat oslo 0 10 1000",
    "CONTACT other sat oslo 50 60 1000",
    "CONTACT fiber oslo home 100 900 1000",
    "ROUTE a sat oslo 10 bulk 0 900",
  ])
  expect node.send("ROUTE storm sat home 10 urgent 0 900")
    == ["ROUTED me/storm 110", "HOP me/other sat oslo 50 60", "HOP me/fiber oslo home 100 110"]
}

test "bulk is displaced rather than normal, if either would do" {
  var node = node_after([
    "CONTACT a sat home 0 10 1000",
    "CONTACT b sat home 0 10 1000",
    "ROUTE normal sat home 10 normal 0 900",
    "ROUTE bulk sat home 10 bulk 0 900",
  ])
  expect node.send("ROUTE storm sat home 10 urgent 0 900")[2..] == ["UNDELIVERABLE me/bulk sat"]
}

test "a batch that has to displace on one hop still waits its turn on another" {
  var node = node_after([
    "CONTACT pass sat oslo 0 100 1000",
    "CONTACT fiber oslo home 100 900 1000",
    "ROUTE a sat oslo 10 bulk 0 900",
    "ROUTE b oslo home 10 bulk 0 900",
  ])
  expect node.send("ROUTE storm sat home 10 urgent 0 900") == [
    "ROUTED me/storm 110",
    "HOP me/pass sat oslo 10 20",
    "HOP me/fiber oslo home 100 110",
    "ROUTED me/b 120",
  ]
}

test "a batch takes free room on every hop that can wait, and not just on the last of them" {
  var node = node_after([
    "CONTACT pass sat oslo 0 100 1000",
    "CONTACT relay oslo nome 10 100 1000",
    "CONTACT fiber nome home 100 900 1000",
    "ROUTE a sat oslo 10 bulk 0 10",
    "ROUTE b oslo nome 40 bulk 0 900",
    "ROUTE c nome home 10 bulk 0 900",
  ])
  expect node.send("ROUTE storm sat home 10 urgent 0 900") == [
    "ROUTED me/storm 110",
    "HOP me/pass sat oslo 10 20",
    "HOP me/relay oslo nome 50 60",
    "HOP me/fiber nome home 100 110",
    "ROUTED me/c 120",
  ]
}

test "a batch that has to displace on one hop takes a later pass that's free on another" {
  var node = node_after([
    "CONTACT pass sat oslo 0 10 1000",
    "CONTACT second sat oslo 50 60 1000",
    "CONTACT fiber oslo home 100 900 1000",
    "ROUTE a sat oslo 10 bulk 0 10",
    "ROUTE b oslo home 10 bulk 0 900",
  ])
  expect node.send("ROUTE storm sat home 10 urgent 0 900") == [
    "ROUTED me/storm 110",
    "HOP me/second sat oslo 50 60",
    "HOP me/fiber oslo home 100 110",
    "ROUTED me/b 120",
  ]
}

test "nobody is displaced to catch a free hop that could just as well be later" {
  var node = node_after([
    "CONTACT pass sat oslo 0 100 1000",
    "CONTACT relay oslo nome 0 100 1000",
    "CONTACT fiber nome home 100 900 1000",
    "ROUTE a sat oslo 10 bulk 0 10",
    "ROUTE b nome home 10 bulk 0 900",
  ])
  expect node.send("ROUTE storm sat home 10 urgent 0 900") == [
    "ROUTED me/storm 110",
    "HOP me/pass sat oslo 10 20",
    "HOP me/relay oslo nome 20 30",
    "HOP me/fiber nome home 100 110",
    "ROUTED me/b 120",
  ]
}

test "a batch that has to displace on one hop goes through a station that's free on another" {
  var node = node_after([
    "CONTACT pass sat oslo 0 10 1000",
    "CONTACT second sat nome 20 30 1000",
    "CONTACT relay oslo hub 0 100 1000",
    "CONTACT cable nome hub 0 100 1000",
    "CONTACT fiber hub home 100 900 1000",
    "ROUTE a sat oslo 10 {each("bulk", "normal")} 0 10",
    "ROUTE b hub home 10 normal 0 900",
  ])
  expect node.send("ROUTE storm sat home 10 urgent 0 900") == [
    "ROUTED me/storm 110",
    "HOP me/second sat nome 20 30",
    "HOP me/cable nome hub 30 40",
    "HOP me/fiber hub home 100 110",
    "ROUTED me/b 120",
  ]
}

test "a batch that's displaced from one hop keeps its place on another, if there's room for both" {
  var node = node_after([
    "CONTACT pass sat oslo 0 10 1000",
    "CONTACT second sat oslo 50 60 1000",
    "CONTACT fiber oslo home 100 900 1000",
    "ROUTE a sat home 10 bulk 0 900",
  ])
  expect node.send("ROUTE storm sat home 10 urgent 0 900")[1] == "HOP me/second sat oslo 50 60"
  expect node.send("BATCH a")[1..]
    == ["HOP me/pass sat oslo 0 10", "HOP me/fiber oslo home 110 120"]
}

test "a batch isn't spared by a way that's over the quota of hops" {
  var node = node_after([
    "CONTACT direct sat hub 0 10 1000",
    "CONTACT pass sat nome 0 100 1000",
    "CONTACT cable nome hub 0 100 1000",
    "CONTACT fiber hub home 100 900 1000",
    "ROUTE a sat hub 10 bulk 0 900",
    "ROUTE b hub home 10 bulk 0 900",
  ])
  (max_hops, first_contact) = each((4, "me/direct"), (5, "me/pass"))
  node.quotas.urgent.hops = max_hops
  expect node.send("ROUTE storm sat home 10 urgent 0 900")[1].starts_with("HOP {first_contact} ")
}

test "after a cancellation, the higher priority gets the room that's left" {
  var node = node_after([
    "CONTACT first sat home 100 200 1000",
    "CONTACT second sat home 300 350 1000",
    "ROUTE bulk sat home 50 bulk 0 900",
    "ROUTE storm sat home 50 urgent 150 900",
  ])
  expect node.send("CANCEL first") == ["ROUTED me/storm 350", "UNDELIVERABLE me/bulk sat"]
}
