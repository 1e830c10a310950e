data Share { bytes: Size, own: Size, spares: Size }

fn share(bytes: Size, own: Size, spares: Size) -> Share { Share { bytes, own, spares } }

// Each life starts black, and the budget has no room to spare.
fn granted(shares: [Share]) -> Renamer {
  budget = shares.sum(one => one.bytes * (one.own + one.spares))
  var renamer = Renamer.new(shares.map(one => one.bytes), budget)
  for life, one in shares { renamer.grant(life, one.own, one.own + one.spares, true) }
  renamer
}

// Returns a renamer for one life, with versions 1 to `newest` still to be written. Each writer's
// number is its version's.
fn with_versions(own: Size, spares: Size, newest: Size) -> Renamer {
  var renamer = granted([share(4, own, spares)])
  for writer in 1..=newest { renamer.add_version(0, writer) }
  renamer
}

fn Renamer.can_place(self, number: Size, life: Size = 0) -> Bool {
  not @needs_spare(life, number) or @spares(@pool_of(life)) > 0
}

test "a buffer that isn't in use is overwritten with no spare, and stays in the same memory" {
  var renamer = with_versions(1, 2, 3)
  for number in 1..=3 {
    renamer.retire(0, number - 1)
    expect renamer.place(0, number) == (0, false) and renamer.spares(0) == 2
  }
}

test "a buffer that's in use is renamed, and each version has its own memory" {
  var renamer = with_versions(1, 1, 1)
  expect renamer.place(0, 1) == (1, true)
  expect renamer.slot(0, 1) == 1 and renamer.slot(0, 0) == 0
}

test "with no spare, an overwrite waits for the last reader" {
  var renamer = with_versions(1, 0, 1)
  expect not renamer.can_place(1) and renamer.heir(0) is none
  renamer.retire(0, 0)
  expect renamer.can_place(1) and renamer.heir(0) == 1
}

test "a later overwrite may take a spare first, but never the memory that an earlier one needs" {
  var renamer = with_versions(1, 1, 3)
  renamer.retire(0, 0)
  expect renamer.place(0, 3) == (0, true)
  expect not renamer.can_place(2) and renamer.can_place(1)
}

test "a slot that's freed is kept for the oldest overwrite, even if a later one has a spare" {
  var renamer = with_versions(1, 1, 3)
  _ = renamer.place(0, 2)
  renamer.retire(0, 0)
  expect not renamer.can_place(3) and renamer.can_place(1)
}

test "a pass that reads what it overwrites needs no spare" {
  var renamer = with_versions(2, 0, 4)
  for number in 1..=4 {
    expect renamer.can_place(number)
    _ = renamer.place(0, number)
    expect renamer.slot(0, number) == number % 2
    renamer.retire(0, number - 1)
  }
}

test "buffers of one size share their spares" {
  var renamer = granted([share(4, 1, 1), share(4, 1, 0), share(8, 1, 0)])
  for life in 0..3 { renamer.add_version(life, life) }
  expect renamer.can_place(1, life: 1) and not renamer.can_place(1, life: 2)
  _ = renamer.place(1, 1)
  expect not renamer.can_place(1, life: 0)
}

test "buffers that are never in use together take turns in one slot" {
  var renamer = granted(List.filled(3, share(4, 1, 0))), slots = Set<u32>()
  for life in 0..3 {
    for writer in 0..2 { renamer.add_version(life, writer) }
    renamer.retire(life, 0)
  }

  for life in 0..3 {
    _ = renamer.place(life, 1)
    slots.add(renamer.slot(life, 1))
    renamer.retire(life, 1)
  }

  expect slots.size == 1
}

test "a slot that's owed is given up only once it's free" {
  var renamer = with_versions(1, 1, 1)
  _ = renamer.place(0, 1)
  renamer.lapse(0, own: 1, copies: 1)
  renamer.pay_debts()
  expect renamer.room == 0 and not renamer.can_pay_debt()
  renamer.retire(0, 0)
  expect renamer.can_pay_debt()
  renamer.pay_debts()
  expect renamer.room == 4 and renamer.slot_bytes == [0, 4] and renamer.most_bytes() == 8
}

test "a buffer's slot goes to a later one of its size, unless that one has to start black" {
  (bytes, starts_black) = (each(4, 8), each(false, true))
  var renamer = Renamer.new([8, bytes], 8)
  renamer.grant(0, own: 1, copies: 1, starts_black: true)
  renamer.lapse(0, own: 0, copies: 1)
  renamer.end_life(0)
  renamer.pay_debts()
  renamer.grant(1, own: 1, copies: 1, starts_black: starts_black)
  expect renamer.slot_bytes[..]
    == if bytes == 8 and not starts_black { [8][..] } else { [0, bytes][..] }
}

test "a pool that owes a slot can keep it as a spare, with no room" {
  var renamer = with_versions(1, 1, 1)
  expect not renamer.has_room_for(0)
  renamer.lapse(0, own: 1, copies: 1)
  expect renamer.has_room_for(0)
  renamer.grant_spare(0)
  renamer.pay_debts()
  expect renamer.slot_bytes == [4, 4] and not renamer.has_room_for(0)
}
