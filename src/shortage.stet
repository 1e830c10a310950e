// Finds a pool that has too few spares for a task's overwrites.
//
// A pass may overwrite thousands of buffers, of many sizes, that come free one by one. So a search
// goes on from the last shortage that was found, and doesn't count them all again.

import ./buffers { Buffers }
import ./lives { LifeUse }
import ./renamer { Renamer }

// A task wants at least this many `spares` of one pool. The first is for the overwrite that's `at`
// this place in its `Overwrites`.
pub data Shortage { at: u32 = 0, spares: u32 = 0 }

// One task's overwrites. `uses` is what `overwrites_by_pool` returned for its step.
pub data Overwrites { first_binding: Size, uses: [u32] }

// An overwrite that needs a spare.
data Want { at: u32, pool: Size }

// Returns which of a step's uses are overwrites, with those of one pool together. The pools are in
// the order in which the step first lists them.
pub fn overwrites_by_pool(uses: [LifeUse], renamer: Renamer) -> List<u32> {
  claim every at in result { at < uses.size }

  overwrites = List.filled_by(uses.size, at => u32(at)).filter(at => uses[at].access is :overwrite)
  pools = Set.of(overwrites.map(at => renamer.pool_of(uses[at].life)))
  overwrites.sorted_by(
    at => pools.position(renamer.pool_of(uses[at].life)) else panic("it's there")
  )
}

pub inline fn Overwrites.binding(self, at: u32) -> Size { @first_binding + @uses[at] }

// Returns none if there are spares enough for the task to start.
pub inline fn Overwrites.shortage(self, buffers: Buffers, last: Shortage) -> Shortage? {
  claim if result is some(shortage) { @lack_spare(buffers, shortage.at) }

  if last.at > 0 and @shortage_from(buffers, last.at) is some(shortage) { return shortage }
  @shortage_from(buffers, 0)
}

// Returns what's left of the last shortage, which was of `pool`, now that a slot of `freed_pool` is
// kept for the task.
pub inline fn Overwrites.shortage_left(
  self,
  buffers: Buffers,
  last: Shortage,
  pool: Size,
  freed_pool: Size,
) -> Shortage? {
  claim if result is some(shortage) { @lack_spare(buffers, shortage.at) }

  spares = last.spares - u32(freed_pool == pool)
  if spares == 0 { return none }
  want = try @next_want(buffers, last.at)
  if want.pool == pool { Shortage { at: want.at, spares } } else { none }
}

inline fn Overwrites.shortage_from(self, buffers: Buffers, from: u32) -> Shortage? {
  claim if result is some(shortage) { @lack_spare(buffers, shortage.at) }

  var next = @next_want(buffers, from)
  while next is some(first) {
    var spares: u32 = 0
    while next is some(want) and want.pool == first.pool {
      spares += 1
      next = @next_want(buffers, want.at + 1)
    }

    if spares > buffers.renamer.spares(first.pool) { return Shortage { at: first.at, spares } }
  }

  none
}

inline fn Overwrites.next_want(self, buffers: Buffers, from: u32) -> Want? {
  claim if result is some(want) { @lack_spare(buffers, want.at) }

  for at in from..u32(@uses.size) {
    if buffers.pool_needed(@binding(at)) is some(pool) { return Want { at, pool } }
  }

  none
}

pub spec fn Overwrites.lack_spare(self, buffers: Buffers, at: Int) -> Bool {
  @uses.get(at) is some(use)
    and buffers.lines.seats.get(@first_binding + use) is some(seat)
    and seat.access is :overwrite
    and buffers.needs_spare(seat)
}
