// It's open from 1,000 to 2,000, and carries one byte each millisecond.
fn one_pass() -> Contact {
  Contact(Window { from: "sat", to: "oslo", start: 1_000, end: 2_000, rate: 1_000 })
}

fn cargo(bytes: ByteCount, priority: Priority = :bulk) -> Cargo {
  Cargo { batch: BatchNumber(1), bytes, priority }
}

const yields = RightOfWay { priority: :bulk, horizon: 0 }

test "a batch waits for the window to open, and for its own data" {
  expect one_pass().earliest_slot(cargo(100), 0, yields) == Slot { depart: 1_000, arrive: 1_100 }
  expect one_pass().earliest_slot(cargo(100), 1_500, yields)
    == Slot { depart: 1_500, arrive: 1_600 }
}

test "a window can be filled exactly, and no further" {
  var contact = one_pass()
  expect contact.book(cargo(1_001), 0, yields) is none
  expect contact.book(cargo(600), 0, yields)?.slot == Slot { depart: 1_000, arrive: 1_600 }
  expect contact.book(cargo(400), 0, yields)?.slot == Slot { depart: 1_600, arrive: 2_000 }
  expect contact.book(cargo(1), 0, yields) is none
}

test "a batch takes the first gap that's large enough" {
  var contact = one_pass()
  for ready in [1_500, 1_100] {
    expect contact.book(cargo(100), ready, yields)?.slot.depart == ready
  }

  expect contact.earliest_slot(cargo(100), 0, yields)?.depart == 1_000
  expect contact.earliest_slot(cargo(101), 0, yields)?.depart == 1_200
  expect contact.earliest_slot(cargo(301), 0, yields)?.depart == 1_600
  expect contact.earliest_slot(cargo(401), 0, yields) is none
}

test "a slot is rounded up to a whole millisecond" {
  expect sending_time(1, 3) == 334
  expect sending_time(1, 1_000_000_000_000) == 1
}

test "the largest batch on the slowest window doesn't overflow" {
  window = Window { from: "sat", to: "oslo", start: 0, end: 253_402_300_799_999, rate: 1 }
  expect Contact(window).earliest_slot(cargo(1_000_000_000_000_000), window.end, yields) is none
}

test "a right of way displaces only lower priorities that haven't begun" {
  var contact = one_pass()
  for priority in [Priority.bulk, :normal, :bulk, :bulk, :bulk] {
    _ = contact.book(cargo(100, priority), 0, yields)
  }

  right = RightOfWay { priority: :normal, horizon: 1_001 }
  booked = contact.book(cargo(101, :normal), 1_001, right) else panic("there's room")
  expect booked.slot == Slot { depart: 1_200, arrive: 1_301 }
  expect booked.lost.map(booking => booking.slot.depart) == [1_200, 1_300]
  expect contact.bookings.map(booking => booking.slot.depart) == [1_000, 1_100, 1_200, 1_400]
}

test "new times keep a booking that just fits, and lose one that's a millisecond over" {
  var contact = one_pass()
  for _ in 0..3 { _ = contact.book(cargo(100), 0, yields) }
  expect contact.retime(Times { start: 1_000, end: 1_300 }) == []

  lost = contact.retime(Times { start: 1_001, end: 1_299 })
  expect lost.map(booking => booking.slot.depart) == [1_000, 1_200]
  expect contact.bookings.map(booking => booking.slot.depart) == [1_100]
  expect contact.window == Window { ..one_pass().window, start: 1_001, end: 1_299 }
}
