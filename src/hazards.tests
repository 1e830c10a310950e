import ./sequence { Access }

// Returns the tasks that each one waits for, when they all use the same buffer.
fn waits(accesses: [Access]) -> List<List<Int>> {
  var hazards = Hazards.new(), found = List<List<Int>>()
  for task, access in accesses {
    found.push(hazards.add(task, [LifeUse { life: 0, access }], 0).map(on => Int(on.task)))
  }

  found
}

test "readers wait for the writer, and not for each other" {
  expect waits([:overwrite, :read, :read]) == [[], [0], [0]]
}

test "an update waits for the writer and its readers" {
  expect waits([:overwrite, :read, :read, :update, :update]) == [[], [0], [0], [0, 1, 2], [3]]
}

test "an overwrite waits for nothing, and hides what came before it" {
  expect waits([:update, :read, :overwrite, :update]) == [[], [0], [], [2]]
}

test "a pass that reads what it overwrites waits for the last writer, and not for itself" {
  var hazards = Hazards.new()
  zoom = [LifeUse { life: 0, access: :read }, LifeUse { life: 0, access: :overwrite }]
  expect hazards.add(0, zoom, 0).is_empty()
  expect hazards.add(1, zoom, 0) == [Dependency { task: 0, life: 0 }]
}

test "passes on different buffers don't wait for each other" {
  var hazards = Hazards.new()
  _ = hazards.add(0, [LifeUse { life: 0, access: :update }], 0)
  expect hazards.add(1, [LifeUse { life: 1, access: :update }], 0).is_empty()
}

test "finished tasks are forgotten" {
  var hazards = Hazards.new()
  _ = hazards.add(0, [LifeUse { life: 0, access: :overwrite }], 0)
  for task in 1..100 {
    expect hazards.add(task, [LifeUse { life: 0, access: :read }], task).is_empty()
  }

  expect hazards.histories[0].readers.size == 1
}
