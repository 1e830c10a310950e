// Decides which memory each task finds behind a buffer's name.
//
// Each overwrite begins a new version of its buffer. A version gets a slot of memory as late as it
// can, when its writer starts, and gives it up once its last user has finished.
//
// Handing out memory that late could deadlock, if later tasks took all of it and then waited for an
// earlier one that had none. So each buffer always holds its `own` number of slots, counting only
// those that it keeps idle and those of the versions before its first version with no slot. An idle
// one goes only to that first version. When the oldest unfinished task overwrites a buffer, the
// earlier versions are gone, unless it reads one of them itself, and so a slot is waiting for it.
//
// Idle slots and spares are only counted. All the free slots of one size are on one shelf, so that
// many buffers can take turns in a little memory that stays in the cache.

import ./budget { Share }
import ./ring { Ring }
import ./shelf { Coverage, Shelf }

// The last version of a buffer that's over has `ended` once others may have its memory.
type Status = unplaced | placed | retired | ended

type Version {
  writer: Size,
  slot: u32 = 0,
  status: Status = :unplaced,
  coverage: Coverage = :sparse,
}

// What a slot becomes when it's freed.
pub type Freed = idle | spare

type Lineage {
  // From the oldest that's still wanted. The newest is always wanted.
  versions: Ring<Version>,
  first_unplaced: Size = 1,
  // How many of the versions before that one are still wanted.
  placed_in_order: Size = 1,
  own: Size,
  idle: Size,
  // Buffers with the same number of bytes share a pool.
  pool: Size,
  // Whether the last task that will ever use it has been added.
  is_over: Bool = false,
}

// The free slots are the spares, those that the pool's buffers keep idle, and those of buffers that
// are over.
type Pool { free: Shelf = Shelf.new(), spares: Size = 0 }

pub type Renamer {
  lineages: List<Lineage> = [],
  pools: List<Pool> = [],
  pub readonly slot_bytes: List<Size> = [],
}

pub fn Renamer.new(shares: [Share]) -> Renamer {
  var renamer = Renamer {}, pool_of_size = Map<Int, Size>()
  for Share { demand, copies } in shares {
    pool = pool_of_size.get_or_insert(demand.bytes, renamer.pools.size)
    renamer.pools.grow_to(pool_of_size.size, Pool {})

    slots = List.filled_by(copies, at => u32(renamer.slot_bytes.size + at))
    renamer.slot_bytes.grow_by(copies, demand.bytes)
    renamer.pools[pool].free.add_untouched(slots[1..])
    renamer.pools[pool].spares += copies - demand.own

    var versions = Ring<Version>.new()
    versions.push(Version { writer: 0, slot: slots[0], status: :placed })
    renamer.lineages.push(Lineage { versions, own: demand.own, idle: demand.own - 1, pool })
  }

  renamer
}

pub fn Renamer.pool_count(self) -> Size { @pools.size }

pub fn Renamer.pool_of(self, buffer: Size) -> Size { @lineages[buffer].pool }

pub fn Renamer.spares(self, pool: Size) -> Size { @pools[pool].spares }

// Returns a buffer's oldest version that's still wanted.
pub inline fn Renamer.oldest(self, buffer: Size) -> Size { @lineages[buffer].versions.start }

pub inline fn Renamer.slot(self, buffer: Size, number: Size) -> u32 {
  version = @lineages[buffer].versions.at(number)
  if version.status is not :placed { panic("a task starts only once it has its memory") }
  version.slot
}

// Writers have to be added in the order they were written.
pub inline fn Renamer.add_version(edit self, buffer: Size, writer: Size) {
  @lineages[buffer].versions.push(Version { writer })
}

pub inline fn Renamer.needs_spare(self, buffer: Size, number: Size) -> Bool {
  lineage = @lineages[buffer]
  lineage.idle == 0 or lineage.first_unplaced != number
}

// Returns the task that a buffer is keeping an idle slot for.
pub inline fn Renamer.heir(self, buffer: Size) -> Size? {
  lineage = @lineages[buffer]
  if lineage.idle == 0 or lineage.first_unplaced == lineage.versions.end { return none }
  lineage.versions.at(lineage.first_unplaced).writer
}

// Gives a version its slot. Returns that, and whether the buffer is renamed, which it is if an
// earlier version is still in use.
pub inline fn Renamer.place(
  edit self,
  buffer: Size,
  number: Size,
  coverage: Coverage = :sparse,
) -> (u32, Bool) {
  needs_spare = @needs_spare(buffer, number)
  edit lineage = @lineages[buffer]
  edit pool = @pools[lineage.pool]
  if needs_spare { pool.spares -= 1 } else { lineage.idle -= 1 }
  slot = pool.free.pick(coverage)
  lineage.versions.change(number, (edit version) => {
    (version.slot, version.status, version.coverage) = (slot, :placed, coverage)
  })

  if number == lineage.first_unplaced { lineage.pass_placed() }
  (slot, number > lineage.versions.start)
}

// Says that no more tasks will use a buffer.
pub fn Renamer.end_buffer(edit self, buffer: Size) { @lineages[buffer].is_over = true }

// Call this when the newest version has no users left. If its buffer is over, others can have its
// memory. That doesn't add a spare, so it only saves allocating a slot that they could have had.
pub inline fn Renamer.note_unused(edit self, buffer: Size) {
  edit lineage = @lineages[buffer]
  if not lineage.is_over { return }
  number = lineage.versions.end - 1
  if lineage.versions.at(number).status is :ended { return }
  @pools[lineage.pool].shelve(number, lineage.versions.at(number))
  lineage.versions.change(number, (edit version) => version.status = :ended)
}

// Frees the slot of a version that isn't the newest, and whose users have all finished.
pub inline fn Renamer.retire(edit self, buffer: Size, number: Size) -> ignorable Freed {
  edit lineage = @lineages[buffer]
  edit pool = @pools[lineage.pool]
  pool.shelve(number, lineage.versions.at(number))
  lineage.versions.change(number, (edit version) => version.status = :retired)
  if number == lineage.versions.start { lineage.forget_retired() }
  if number < lineage.first_unplaced { lineage.placed_in_order -= 1 }
  if lineage.idle + lineage.placed_in_order < lineage.own {
    lineage.idle += 1
    :idle
  } else {
    pool.spares += 1
    :spare
  }
}

// A buffer's first version is seldom drawn on, since nothing has overwritten it.
inline fn Pool.shelve(edit self, number: Size, version: Version) {
  if number == 0 {
    @free.add_untouched([version.slot])
  } else {
    @free.put(version.slot, version.coverage)
  }
}

// The first version with no slot has just been given one.
inline fn Lineage.pass_placed(edit self) {
  @placed_in_order += 1
  @first_unplaced += 1
  while @first_unplaced < @versions.end {
    status = @versions.at(@first_unplaced).status
    if status is :unplaced { return }
    @placed_in_order += Int(status is not :retired)
    @first_unplaced += 1
  }
}

// The oldest version has just been retired.
inline fn Lineage.forget_retired(edit self) {
  var oldest = @versions.start + 1
  while @versions.at(oldest).status is :retired { oldest += 1 }
  @versions.drop_before(oldest)
}
