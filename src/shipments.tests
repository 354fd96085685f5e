fn sizes_of(bytes: ByteCount, piece_bytes: ByteCount) -> List<Int> {
  request = Request { from: "sat", to: "gs", bytes, priority: :normal, ready: 0, deadline: 9 }
  order = Order { request, piece_bytes }
  List.filled_by(order.piece_count(), i => order.request_for(i + 1).bytes)
}

test "the last piece takes what's left, and is never empty" {
  expect sizes_of(25, 10) == [10, 10, 5]
  expect sizes_of(30, 10) == [10, 10, 10]
  expect sizes_of(31, 10) == [10, 10, 10, 1]
  expect sizes_of(5, 1_000_000_000_000_000) == [5]
  expect sizes_of(1_000_000_000_000_000, 1_000_000_000_000) == List.filled(1_000, 1_000_000_000_000)
}
