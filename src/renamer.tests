import ./budget { Demand }

fn share(bytes: Size, own: Size, spares: Size) -> Share {
  Share { demand: Demand { bytes, own, most: 9 }, copies: own + spares }
}

// Returns a renamer for one buffer, with versions 1 to `newest` still to be written. Each writer's
// number is its version's.
fn with_versions(own: Size, spares: Size, newest: Size) -> Renamer {
  var renamer = Renamer.new([share(4, own, spares)])
  for writer in 1..=newest { renamer.add_version(0, writer) }
  renamer
}

fn Renamer.can_place(self, number: Size, buffer: Size = 0) -> Bool {
  not @needs_spare(buffer, number) or @spares(@pool_of(buffer)) > 0
}

test "a buffer that isn't in use is overwritten with no spare, and stays in the same memory" {
  var renamer = with_versions(1, 2, 3)
  for number in 1..=3 {
    renamer.retire(0, number - 1)
    expect renamer.place(0, number) == (0, false) and renamer.spares(0) == 2
  }
}

test "a buffer that's in use is renamed, and each version has its own memory" {
  var renamer = with_versions(1, 1, 1)
  expect renamer.place(0, 1) == (1, true)
  expect renamer.slot(0, 1) == 1 and renamer.slot(0, 0) == 0
}

test "with no spare, an overwrite waits for the last reader" {
  var renamer = with_versions(1, 0, 1)
  expect not renamer.can_place(1) and renamer.heir(0) is none
  renamer.retire(0, 0)
  expect renamer.can_place(1) and renamer.heir(0) == 1
}

test "a later overwrite may take a spare first, but never the memory that an earlier one needs" {
  var renamer = with_versions(1, 1, 3)
  renamer.retire(0, 0)
  expect renamer.place(0, 3) == (0, true)
  expect not renamer.can_place(2) and renamer.can_place(1)
}

test "a slot that's freed is kept for the oldest overwrite, even if a later one has a spare" {
  var renamer = with_versions(1, 1, 3)
  _ = renamer.place(0, 2)
  renamer.retire(0, 0)
  expect not renamer.can_place(3) and renamer.can_place(1)
}

test "a pass that reads what it overwrites needs no spare" {
  var renamer = with_versions(2, 0, 4)
  for number in 1..=4 {
    expect renamer.can_place(number)
    _ = renamer.place(0, number)
    expect renamer.slot(0, number) == number % 2
    renamer.retire(0, number - 1)
  }
}

test "buffers of one size share their spares" {
  var renamer = Renamer.new([share(4, 1, 1), share(4, 1, 0), share(8, 1, 0)])
  for buffer in 0..3 { renamer.add_version(buffer, buffer) }
  expect renamer.can_place(1, buffer: 1) and not renamer.can_place(1, buffer: 2)
  _ = renamer.place(1, 1)
  expect not renamer.can_place(1, buffer: 0)
}

test "buffers that are never in use together take turns in one slot" {
  var renamer = Renamer.new(List.filled(3, share(4, 1, 0))), slots = Set<u32>()
  for buffer in 0..3 {
    for writer in 0..2 { renamer.add_version(buffer, writer) }
    renamer.retire(buffer, 0)
  }

  for buffer in 0..3 {
    _ = renamer.place(buffer, 1)
    slots.add(renamer.slot(buffer, 1))
    renamer.retire(buffer, 1)
  }

  expect slots.size == 1
}
