import ./budget { Demand }

fn share(bytes: Size, own: Size, spares: Size) -> Share {
  Share { demand: Demand { bytes, own, most: 9 }, copies: own + spares }
}

fn Renamer.bind_one(edit self, access: Access, buffer: Size = 0) -> List<Binding> {
  @bind([Use { buffer, access }])
}

// Starts a task and finishes it, and returns where its last buffer was.
fn Renamer.run(edit self, task: [Binding]) -> Placement {
  placements = @place(task)
  @release(task)
  placements[task.size - 1]
}

test "a buffer that isn't in use is overwritten where it is" {
  var renamer = Renamer.new([share(4, 1, 2)])
  for _ in 0..3 {
    placed = renamer.run(renamer.bind_one(:overwrite))
    expect placed.slot == 0 and not placed.is_renamed
  }
}

test "a buffer that's in use is renamed, and each reader sees its own version" {
  var renamer = Renamer.new([share(4, 1, 1)])
  before = renamer.bind_one(:read)
  overwrite = renamer.bind_one(:overwrite)
  after = renamer.bind_one(:update)
  expect renamer.run(overwrite) is Placement { slot: 1, is_renamed: true, .. }
  expect renamer.run(after) is Placement { slot: 1, is_renamed: false, .. }
  expect renamer.run(before) is Placement { slot: 0, is_renamed: false, .. }
}

test "with no spare, an overwrite waits for the last reader" {
  var renamer = Renamer.new([share(4, 1, 0)])
  reader = renamer.bind_one(:read)
  overwrite = renamer.bind_one(:overwrite)
  expect renamer.shortage(overwrite) == 0
  _ = renamer.run(reader)
  expect renamer.shortage(overwrite) is none
}

test "a later overwrite may take a spare first, but never the memory that an earlier one needs" {
  var renamer = Renamer.new([share(4, 1, 1)])
  first = renamer.bind_one(:overwrite)
  second = renamer.bind_one(:overwrite)
  third = renamer.bind_one(:overwrite)
  expect renamer.run(third).slot == 1
  expect renamer.shortage(second) == 0 and renamer.shortage(first) is none
}

test "a slot that's freed is kept for the oldest overwrite, even if a later one has a spare" {
  var renamer = Renamer.new([share(4, 1, 1)])
  reader = renamer.bind_one(:read)
  first = renamer.bind_one(:overwrite)
  second = renamer.bind_one(:overwrite)
  third = renamer.bind_one(:overwrite)
  _ = renamer.place(second)
  _ = renamer.run(reader)
  expect renamer.shortage(third) == 0 and renamer.shortage(first) is none
}

test "a pass that reads what it overwrites needs no spare" {
  var renamer = Renamer.new([share(4, 2, 0)])
  for frame in 0..4 {
    zoom = renamer.bind([Use { buffer: 0, access: :read }, Use { buffer: 0, access: :overwrite }])
    expect renamer.shortage(zoom) is none
    expect renamer.run(zoom).slot == (frame + 1) % 2
  }
}

test "buffers of one size share their spares, and a task gets all that it needs or nothing" {
  var renamer = Renamer.new([share(4, 1, 1), share(4, 1, 0), share(8, 1, 0)])
  for buffer in 0..3 { _ = renamer.bind_one(:read, buffer) }
  both =
    renamer.bind([Use { buffer: 0, access: :overwrite }, Use { buffer: 1, access: :overwrite }])
  expect renamer.shortage(both) == 1
  expect renamer.shortage(renamer.bind_one(:overwrite, 1)) is none
  expect renamer.shortage(renamer.bind_one(:overwrite, 2)) == 2
}
