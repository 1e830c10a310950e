const small_and_large = [Demand { bytes: 10, most: 3 }, Demand { bytes: 100, most: 2 }]

fn spares_within(room: Size) -> List<Int> {
  divide(room, small_and_large).map(share => Int(share.copies))
}

test "buffers take turns at the spares, the largest first" {
  expect spares_within(0) == [0, 0]
  expect spares_within(99) == [3, 0]
  expect spares_within(100) == [0, 1]
  expect spares_within(200) == [3, 1]
  expect spares_within(210) == [1, 2]
}

test "spares that could never be used aren't allocated" { expect spares_within(1 << 40) == [3, 2] }
