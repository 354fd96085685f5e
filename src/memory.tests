import ./node { Node }

test "the longest names and the latest times make a line of the size that's allowed for" {
  var node = Node {}
  (a, b) = ("a".repeat(32), "b".repeat(32))
  caller = Name.of(a) else panic("it's a name")
  times = "253402300000000 253402300799999"
  lines = node.send("CONTACT {a} {a} {b} {times} 1000", caller)
    + node.send("SHIP {a} {a} {b} 1000 bulk {times} 1", caller)
    + node.send("CANCEL {a}", caller)
    + node.send("WATCH 0", caller)
  expect lines.map(line => "{line}\n".size).max() == longest_line
}
