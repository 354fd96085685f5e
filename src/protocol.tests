test "a malformed request is told why" {
  for (line, reason) in [
    ("", "unknown"),
    ("contact p a b 0 1 1", "unknown"),
    ("CONTACT p a b 0 1", "args"),
    ("CONTACT p a a 0 1 1", "bad"),
    ("CONTACT p a b 1 1 1", "bad"),
    ("CONTACT p a b -1 1 1", "bad"),
    ("CONTACT p a b 0 253402300800000 1", "bad"),
    ("CONTACT p a b 0 1 0", "bad"),
    ("CONTACT p a b 0 1 1000000000001", "bad"),
    ("CONTACT p a b 0 1 99999999999999999999", "bad"),
    ("CONTACT p/q a b 0 1 1", "bad"),
    ("CONTACT p A b 0 1 1", "bad"),
    ("CONTACT p a {"b".repeat(33)} 0 1 1", "bad"),
    ("RETIME p 0", "args"),
    ("RETIME p 0 1 1", "args"),
    ("RETIME p 1 0", "bad"),
    ("RETIME p -1 1", "bad"),
    ("RETIME p 0 253402300800000", "bad"),
    ("RETIME me/p 0 1", "bad"),
    ("ROUTE b a b 1 normal 0", "args"),
    ("ROUTE b a a 1 normal 0 9", "bad"),
    ("ROUTE b a b 0 normal 0 9", "bad"),
    ("ROUTE b a b 1000000000000001 normal 0 9", "bad"),
    ("ROUTE b a b 1 high 0 9", "bad"),
    ("SHIP s a b 1 normal 0 9", "args"),
    ("SHIP s a a 1 normal 0 9 1", "bad"),
    ("SHIP s a b 1 normal 0 9 0", "bad"),
    ("SHIP s a b 1 normal 0 9 1000000000000001", "bad"),
    ("SHIP s a b 1001 normal 0 9 1", "bad"),
    ("SHIP s a b 7001 normal 0 9 7", "bad"),
    ("SHIP s:1 a b 1 normal 0 9 1", "bad"),
    ("BATCH", "args"),
  ] {
    expect rejection_of(line) == reason
  }
}

fn rejection_of(line: Str) -> Text {
  _ = parse(line) catch reason { return reason.name }
  "accepted"
}

test "no line makes the parser panic" (line: List<u8>) {
  _ = parse(line) catch _ { return }
}
