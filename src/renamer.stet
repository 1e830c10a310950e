// Decides which memory each task finds behind a buffer's name.
//
// Each overwrite begins a new version of its buffer. A version gets a slot of memory as late as it
// can, when its writer starts, and gives it up once its last user has finished.
//
// Handing out memory that late could deadlock, if later tasks took all of it and then waited for an
// earlier one that had none. So each buffer always holds its `own` number of slots, counting only
// those that it keeps idle and those of the versions before its first version with no slot. An idle
// one goes only to that first version. When the oldest unfinished task overwrites a buffer, the
// earlier versions are gone, unless it reads one of them itself, and so a slot is waiting for it.
//
// Idle slots and spares are only counted. All the free slots of one size are in one stack, so that
// many buffers can take turns in a little memory that stays in the cache.

import ./budget { Share }
import ./line { Line }
import ./ring { Ring }

// The line is the scheduler's, and has the tasks that use this version.
pub data Version { writer: Size, slot: Size?, line: Line = Line.new(), is_retired: Bool = false }

type Lineage {
  // From the oldest that's still wanted. The newest is always wanted.
  versions: Ring<Version>,
  first_unplaced: Size = 1,
  // How many of the versions before that one are still wanted.
  placed_in_order: Size = 1,
  own: Size,
  idle: Size,
  // Buffers with the same number of bytes share a pool.
  pool: Size,
}

// The free slots are the spares, and those that the pool's buffers keep idle.
type Pool { free: List<Size> = [], spares: Size = 0 }

pub type Renamer {
  lineages: List<Lineage> = [],
  pools: List<Pool> = [],
  pub readonly slot_bytes: List<Size> = [],
}

pub fn Renamer.new(shares: [Share]) -> Renamer {
  var renamer = Renamer {}, pool_of_size = Map<Int, Size>()
  for Share { demand, copies } in shares {
    pool = pool_of_size.get_or_insert(demand.bytes, renamer.pools.size)
    renamer.pools.grow_to(pool_of_size.size, Pool {})

    slots = List<Size>.filled_by(copies, at => renamer.slot_bytes.size + at)
    renamer.slot_bytes.grow_by(copies, demand.bytes)
    renamer.pools[pool].free.extend(slots[1..])
    renamer.pools[pool].spares += copies - demand.own

    var versions = Ring<Version>.new()
    versions.push(Version { writer: 0, slot: slots[0] })
    renamer.lineages.push(Lineage { versions, own: demand.own, idle: demand.own - 1, pool })
  }

  renamer
}

pub fn Renamer.pool_count(self) -> Size { @pools.size }

pub fn Renamer.pool_of(self, buffer: Size) -> Size { @lineages[buffer].pool }

pub fn Renamer.spares(self, pool: Size) -> Size { @pools[pool].spares }

pub fn Renamer.newest(self, buffer: Size) -> Size { @lineages[buffer].versions.end - 1 }

pub inline fn Renamer.version(self, buffer: Size, number: Size) -> edit Version {
  @lineages[buffer].versions.at(number)
}

// Writers have to be added in the order they were written.
pub inline fn Renamer.add_version(edit self, buffer: Size, writer: Size) {
  @lineages[buffer].versions.push(Version { writer, slot: none })
}

pub inline fn Renamer.needs_spare(self, buffer: Size, number: Size) -> Bool {
  lineage = @lineages[buffer]
  lineage.idle == 0 or lineage.first_unplaced != number
}

// Returns the task that a buffer is keeping an idle slot for.
pub inline fn Renamer.heir(self, buffer: Size) -> Size? {
  lineage = @lineages[buffer]
  if lineage.idle == 0 or lineage.first_unplaced == lineage.versions.end { return none }
  lineage.versions.at(lineage.first_unplaced).writer
}

// Gives a version its slot. It's renamed, and this returns true, if an earlier one is still in use.
pub inline fn Renamer.place(edit self, buffer: Size, number: Size) -> Bool {
  needs_spare = @needs_spare(buffer, number)
  edit lineage = @lineages[buffer]
  edit pool = @pools[lineage.pool]
  if needs_spare { pool.spares -= 1 } else { lineage.idle -= 1 }
  slot = pool.free.pop() else panic("a pool has a slot for each that it counts")
  lineage.versions.at(number).slot = slot

  while lineage.first_unplaced < lineage.versions.end {
    next = lineage.versions.at(lineage.first_unplaced)
    if next.slot is none { break }
    lineage.placed_in_order += Int(not next.is_retired)
    lineage.first_unplaced += 1
  }

  number > lineage.versions.start
}

// Frees the slot of a version that isn't the newest, and whose users have all finished.
pub inline fn Renamer.retire(edit self, buffer: Size, number: Size) {
  edit lineage = @lineages[buffer]
  edit pool = @pools[lineage.pool]
  edit version = lineage.versions.at(number)
  version.is_retired = true
  slot = version.slot else panic("a version's writer has finished")

  // A buffer's first slot has seldom been touched, and needs no real memory for as long as it
  // isn't.
  if number == 0 { pool.free.insert(0, slot) } else { pool.free.push(slot) }

  if number < lineage.first_unplaced { lineage.placed_in_order -= 1 }
  if lineage.idle + lineage.placed_in_order < lineage.own {
    lineage.idle += 1
  } else {
    pool.spares += 1
  }

  while lineage.versions.at(lineage.versions.start).is_retired {
    lineage.versions.drop_before(lineage.versions.start + 1)
  }
}
