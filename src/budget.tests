const small_and_large = [Demand { bytes: 10, most: 3 }, Demand { bytes: 100, most: 2 }]

fn spares_within(room: Size) -> List<Int> {
  divide(room, small_and_large).map(share => Int(share.copies))
}

test "buffers take turns at the spares, the smallest first" {
  expect spares_within(0) == [0, 0]
  expect spares_within(each(99, 100, 109)) == [3, 0]
  expect spares_within(110) == [1, 1]
  expect spares_within(each(200, 210, 219)) == [3, 1]
  expect spares_within(220) == [2, 2]
}

test "spares that could never be used aren't allocated" { expect spares_within(1 << 40) == [3, 2] }
