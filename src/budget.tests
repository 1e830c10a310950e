const small_and_large = [
  Demand { bytes: 10, own: 1, most: 4 },
  Demand { bytes: 100, own: 2, most: 4 },
]

fn copies_within(budget: Size) -> List<Int> {
  divide(budget, small_and_large).map(share => Int(share.copies))
}

test "a budget that's too small says what would do" {
  expect divide(209, small_and_large) fails TooSmall { needed: 210 }
  expect copies_within(210) == [1, 2]
}

test "buffers take turns at the spares, the largest first" {
  expect copies_within(309) == [4, 2]
  expect copies_within(310) == [1, 3]
  expect copies_within(410) == [4, 3]
  expect copies_within(420) == [2, 4]
}

test "spares that could never be used aren't allocated" { expect copies_within(1 << 40) == [4, 4] }
