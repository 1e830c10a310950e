type Step = push | drop(u8)

test "a ring agrees with a list that forgets nothing" (steps: List<Step>) {
  var ring = Ring<Int>.new(), plain = List<Int>()
  for at, step in steps {
    match step {
      :push => {
        ring.push(at)
        plain.push(at)
      }
      :drop(count) => ring.drop_before(min(ring.start + count % 3, ring.end))
    }

    expect ring.end == plain.size
    expect ring.before(ring.end) == plain[ring.start..]
  }
}

test "a ring takes only the memory for what's in it" {
  var ring = Ring<Int>.new()
  for number in 0..100 {
    ring.push(number)
    ring.drop_before(max(number - 2, 0))
  }

  expect ring.items.size == 4
}
