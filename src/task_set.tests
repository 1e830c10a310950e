type Step = toggle(u8) | remove_first | move_on(u8)

test "a set of tasks agrees with a sorted list" (steps: List<Step>) {
  var set = TaskSet.new(), plain = List<Size>(), base = 0
  for step in steps {
    match step {
      :toggle(offset) => {
        task = base + 3 * Int(offset)
        if plain.find(task) is some(at) {
          set.remove(plain.remove(at))
        } else {
          set.add(task)
          plain = (plain + [task]).sorted()
        }
      }
      :remove_first => {
        expect set.first() == plain.first()
        if not plain.is_empty() { set.remove(plain.remove(0)) }
      }
      :move_on(distance) => base += distance
    }

    expect set.is_empty() == plain.is_empty()
    var rest = copy set
    for task in plain {
      expect rest.first() == task
      rest.remove(task)
    }

    expect rest.first() is none
  }
}

test "a set that's never empty takes no more memory as its numbers grow" {
  var set = TaskSet.new()
  for task in 0..10_000 {
    set.add(task)
    if task >= 100 { set.remove(task - 100) }
  }

  expect set.words.size == 4 and set.first() == 9900
}
