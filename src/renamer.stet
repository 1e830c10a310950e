// Decides which memory each task finds behind a buffer's name.
//
// Each overwrite begins a new version of its buffer. A version gets a slot of memory as late as it
// can, when its writer starts, and gives it up once its last user has finished.
//
// Handing out memory that late could deadlock, if later tasks took all of it and then waited for an
// earlier one that had none. So each buffer always holds its `own` number of slots, counting only
// those that it keeps idle and those of the versions before its first version with no slot. An idle
// one goes only to that first version. When the oldest unfinished task overwrites a buffer, the
// earlier versions are gone, unless it reads one of them itself, and so a slot is waiting for it.
//
// Idle slots and spares are only counted. All the free slots of one size are on one shelf, so that
// many buffers can take turns in a little memory that stays in the cache.

import ./budget { Demand, Share, total_bytes }
import ./ring { Ring }
import ./shelf { Coverage, Shelf }

// The last version of a buffer that's over has `ended` once others may have its memory.
pub type Status = unplaced | placed | retired | ended

pub data Version {
  writer: Size,
  slot: u32 = 0,
  status: Status = :unplaced,
  coverage: Coverage = :sparse,
}

// What a slot becomes when it's freed.
pub type Freed = idle | spare

pub type Lineage {
  // From the oldest that's still wanted. The newest is always wanted.
  pub readonly versions: Ring<Version>,
  first_unplaced: Size = 1,
  // How many of the versions before that one are still wanted.
  placed_in_order: Size = 1,
  own: Size,
  idle: Size,
  // Buffers with the same number of bytes share a pool.
  pool: Size,
  // Whether the last task that will ever use it has been added.
  pub readonly is_over: Bool = false,
}

// The free slots are the spares, those that the pool's buffers keep idle, and those of buffers that
// are over.
type Pool { bytes: Size, free: Shelf = Shelf.new(), spares: Size = 0 }

// What proofs know of a slot: the pool whose shelf it's on, or the buffer and version that has it.
pub type Owner = shelved(pool: Size) | held(buffer: Size, version: Size)

pub type Renamer {
  pub readonly lineages: List<Lineage> = [],
  pools: List<Pool> = [],
  pub readonly slot_bytes: List<Size> = [],
  pub readonly demands: ProofOnly<List<Demand>> = proof_only([]),
  owners: ProofOnly<List<Owner>> = proof_only([]),
}
  claim @owners.size == @slot_bytes.size and @demands.size == @lineages.size
  claim every buffer, lineage in @lineages {
    lineage.pool < @pools.size
      and @pools[lineage.pool].bytes == @demands[buffer].bytes
      and 1 <= lineage.own == @demands[buffer].own
  }
  claim every lineage in @lineages { lineage.holds_its_own() }
  // A version's slot is of its size, and nothing else has it.
  claim every buffer, lineage in @lineages {
    every number, version in lineage.versions.all {
      if version.status is :placed {
        version.slot < @owners.size
          and @owners[version.slot] is :held(holder, held)
          and holder == buffer
          and held == number
          and @slot_bytes[version.slot] == @demands[buffer].bytes
      }
    }
  }
  claim every number, pool in @pools {
    every slot: u32 {
      if pool.free.count_of(slot) > 0 {
        pool.free.count_of(slot) == 1
          and slot < @owners.size
          and @owners[slot] is :shelved(home)
          and home == number
          and @slot_bytes[slot] == pool.bytes
      }
    }
  }
  // Each slot that's counted as spare or idle is really on the shelf.
  claim every number, pool in @pools {
    pool.free.size() >= pool.spares + @lineages.sum(lineage => lineage.idle_in(number))
  }

pub fn Renamer.new(shares: [Share]) -> Renamer {
  proved require every share in shares { 1 <= share.demand.own <= share.copies }
  claim result.slot_bytes.sum() == total_bytes(shares) and result.lineages.size == shares.size
  claim every buffer, share in shares { result.demands[buffer] == share.demand }
  claim every lineage in result.lineages { lineage.is_new() }

  var renamer = Renamer {}, pool_of_size = Map<Int, Size>()
  for at, share in shares {
    invariant renamer.slot_bytes.sum() == total_bytes(shares[..at]) and renamer.lineages.size == at
    invariant every buffer in 0..at { renamer.demands[buffer] == shares[buffer].demand }
    invariant every bytes, pool in pool_of_size {
      pool < renamer.pools.size and renamer.pools[pool].bytes == bytes
    }

    pool = pool_of_size.get_or_insert(share.demand.bytes, renamer.pools.size)
    if pool == renamer.pools.size { renamer.add_pool(share.demand.bytes) }
    renamer.add_buffer(share, pool)
  }

  renamer
}

fn Renamer.add_pool(edit self, bytes: Size) {
  claim identical(@lineages, old @lineages)
    and @slot_bytes == old @slot_bytes
    and @demands == old @demands
  claim @pools.size == old @pools.size + 1 and @pools[@pools.size - 1].bytes == bytes
  claim every pool in 0..old @pools.size { @pools[pool].bytes == (old @pools)[pool].bytes }

  @pools.push(Pool { bytes })
}

// A buffer's first version has the first of its slots, and the rest go on the shelf.
fn Renamer.add_buffer(edit self, share: Share, pool: Size) {
  proved require 1 <= share.demand.own <= share.copies
  proved require pool < @pools.size and @pools[pool].bytes == share.demand.bytes
  claim @slot_bytes.sum() == old @slot_bytes.sum() + share.copies * share.demand.bytes
  claim @demands == old @demands + [share.demand] and @lineages[@lineages.size - 1].is_new()
  claim every buffer in 0..old @lineages.size {
    identical(@lineages[buffer], (old @lineages)[buffer])
  }

  claim @pools.size == old @pools.size
  claim every other in 0..@pools.size { @pools[other].bytes == (old @pools)[other].bytes }

  Share { demand, copies } = share
  slot = u32(@slot_bytes.size)
  @slot_bytes.push(demand.bytes)
  @owners = proof_only(@owners + [Owner.held(@lineages.size, 0)])
  spec before = self
  for added in 0..copies - 1 {
    invariant @slot_bytes.sum() == before.slot_bytes.sum() + added * demand.bytes

    @add_spare(pool)
  }

  var versions = Ring<Version>.new()
  versions.push(Version { writer: 0, slot, status: :placed })
  @demands = proof_only(@demands + [demand])
  @pools[pool].spares -= demand.own - 1
  @lineages.push(Lineage { versions, own: demand.own, idle: demand.own - 1, pool })
}

fn Renamer.add_spare(edit self, pool: Size) {
  claim identical(@lineages, old @lineages) and @demands == old @demands
  claim pool < @pools.size and @pools.size == old @pools.size
  claim @slot_bytes == old @slot_bytes + [@pools[pool].bytes]
    and @owners == old @owners + [Owner.shelved(pool)]
  claim @pools[pool].spares == (old @pools)[pool].spares + 1
  claim every other in 0..@pools.size { @pools[other].bytes == (old @pools)[other].bytes }

  @pools[pool].free.add_untouched(u32(@slot_bytes.size))
  @pools[pool].spares += 1
  @slot_bytes.push(@pools[pool].bytes)
  @owners = proof_only(@owners + [Owner.shelved(pool)])
}

pub fn Renamer.pool_count(self) -> Size { @pools.size }

pub fn Renamer.pool_of(self, buffer: Size) -> Size { @lineages[buffer].pool }

pub fn Renamer.spares(self, pool: Size) -> Size { @pools[pool].spares }

// Returns a buffer's oldest version that's still wanted.
pub inline fn Renamer.oldest(self, buffer: Size) -> Size { @lineages[buffer].versions.start }

pub inline fn Renamer.slot(self, buffer: Size, number: Size) -> u32 {
  claim buffer < @lineages.size and number < @versions(buffer).size
  claim @versions(buffer)[number].status is :placed and result == @versions(buffer)[number].slot

  version = @lineages[buffer].versions.at(number)
  if version.status is not :placed { panic("a task starts only once it has its memory") }
  version.slot
}

// Writers have to be added in the order they were written.
pub inline fn Renamer.add_version(edit self, buffer: Size, writer: Size) {
  claim @differs_only_in(old self, buffer) and @is_over(buffer) == (old self).is_over(buffer)
  claim @versions(buffer) == (old self).versions(buffer) + [Version { writer }]
  claim @lineages[buffer].idle_for() == (old @lineages)[buffer].idle_for()

  @lineages[buffer].versions.push(Version { writer })
}

pub inline fn Renamer.needs_spare(self, buffer: Size, number: Size) -> Bool {
  claim buffer < @lineages.size and result == (@lineages[buffer].idle_for() != number)

  lineage = @lineages[buffer]
  lineage.idle == 0 or lineage.first_unplaced != number
}

// Returns the task that a buffer is keeping an idle slot for.
pub inline fn Renamer.heir(self, buffer: Size) -> Size? {
  claim buffer < @lineages.size
  claim every number, version in @versions(buffer) {
    if @lineages[buffer].idle_for() == number { result == version.writer }
  }

  lineage = @lineages[buffer]
  if lineage.idle == 0 or lineage.first_unplaced == lineage.versions.end { return none }
  lineage.versions.at(lineage.first_unplaced).writer
}

// Gives a version its slot. Returns that, and whether the buffer is renamed, which it is if an
// earlier version is still in use.
pub inline fn Renamer.place(
  edit self,
  buffer: Size,
  number: Size,
  coverage: Coverage = :sparse,
) -> (u32, Bool) {
  proved require number < @versions(buffer).size and @versions(buffer)[number].status is :unplaced
  claim @differs_only_in(old self, buffer) and @is_over(buffer) == (old self).is_over(buffer)
  claim @versions(buffer) == (old self).versions(buffer).with_item_at(number, Version {
    ..(old self).versions(buffer)[number],
    slot: result.0,
    status: :placed,
    coverage,
  })

  needs_spare = @needs_spare(buffer, number)
  prove @lineages.sum(other => other.idle_in(@lineages[buffer].pool)) >= @lineages[buffer].idle
  edit lineage = @lineages[buffer]
  edit pool = @pools[lineage.pool]
  if needs_spare { pool.spares -= 1 } else { lineage.idle -= 1 }
  slot = pool.free.pick(coverage)
  @owners = proof_only(@owners.with_item_at(slot, Owner.held(buffer, number)))
  lineage.versions.change(number, (edit version) => {
    (version.slot, version.status, version.coverage) = (slot, :placed, coverage)
  })

  if number == lineage.first_unplaced { lineage.pass_placed() }
  (slot, number > lineage.versions.start)
}

// Says that no more tasks will use a buffer.
pub fn Renamer.end_buffer(edit self, buffer: Size) {
  claim @differs_only_in(old self, buffer) and @versions(buffer) == (old self).versions(buffer)
  claim @is_over(buffer) and @lineages[buffer].idle_for() == (old @lineages)[buffer].idle_for()

  @lineages[buffer].is_over = true
}

// Call this when the newest version has no users left. If its buffer is over, others can have its
// memory. That doesn't add a spare, so it only saves allocating a slot that they could have had.
pub inline fn Renamer.note_unused(edit self, buffer: Size) {
  spec before = (old self).versions(buffer)
  claim @differs_only_in(old self, buffer) and @is_over(buffer) == (old self).is_over(buffer)
  claim @lineages[buffer].idle_for() == (old @lineages)[buffer].idle_for()
  claim @versions(buffer)
    == if @is_over(buffer) and before[before.size - 1].status is :placed {
      with_status(before, before.size - 1, :ended)
    } else {
      before
    }

  edit lineage = @lineages[buffer]
  if not lineage.is_over { return }
  number = lineage.versions.end - 1
  last = lineage.versions.at(number)
  if last.status is not :placed { return }
  @owners = proof_only(@owners.with_item_at(last.slot, Owner.shelved(lineage.pool)))
  @pools[lineage.pool].shelve(number, last)
  lineage.set_status(number, :ended)
}

// Frees the slot of a version that isn't the newest, and whose users have all finished.
pub inline fn Renamer.retire(edit self, buffer: Size, number: Size) -> ignorable Freed {
  proved require number < @versions(buffer).size and @versions(buffer)[number].status is :placed
  claim @differs_only_in(old self, buffer) and @is_over(buffer) == (old self).is_over(buffer)
  claim @versions(buffer) == with_status((old self).versions(buffer), number, :retired)
  claim @lineages[buffer].idle_for() == (old @lineages)[buffer].idle_for()
    or (result is :idle and @lineages[buffer].idle_for() is some(heir) and heir > number)

  edit lineage = @lineages[buffer]
  edit pool = @pools[lineage.pool]
  version = lineage.versions.at(number)
  @owners = proof_only(@owners.with_item_at(version.slot, Owner.shelved(lineage.pool)))
  pool.shelve(number, version)
  lineage.set_status(number, :retired)
  if number == lineage.versions.start { lineage.forget_retired() }
  if lineage.idle + lineage.placed_in_order < lineage.own {
    lineage.idle += 1
    :idle
  } else {
    pool.spares += 1
    :spare
  }
}

// A buffer's first version is seldom drawn on, since nothing has overwritten it.
inline fn Pool.shelve(edit self, number: Size, version: Version) {
  claim @free.has_one_more_than(old @free, version.slot)
    and @bytes == old @bytes
    and @spares == old @spares

  if number == 0 {
    @free.add_untouched(version.slot)
  } else {
    @free.put(version.slot, version.coverage)
  }
}

// Changes a version that has a slot.
inline fn Lineage.set_status(edit self, number: Size, status: Status) {
  proved require @is_counted()
    and number < @versions.end
    and @versions.all[number].status is :placed
  proved require status is not :unplaced
  claim @versions.all == with_status(old @versions.all, number, status) and @is_counted()
  claim @placed_in_order
    == old @placed_in_order - Int(status is :retired and number < @first_unplaced)
  claim identical(self, Lineage {
    ..old self,
    versions: @versions,
    placed_in_order: @placed_in_order,
  })

  @versions.change(number, (edit version) => version.status = status)
  if status is :retired and number < @first_unplaced { @placed_in_order -= 1 }
}

// The first version with no slot has just been given one.
inline fn Lineage.pass_placed(edit self) {
  proved require @is_counted_so_far() and @first_unplaced < @versions.end
  proved require @versions.all[@first_unplaced].status is :placed
  claim @is_counted() and @placed_in_order > old @placed_in_order
  claim identical(self, Lineage {
    ..old self,
    first_unplaced: @first_unplaced,
    placed_in_order: @placed_in_order,
  })

  @placed_in_order += 1
  @first_unplaced += 1
  while @first_unplaced < @versions.end {
    status = @versions.at(@first_unplaced).status
    if status is :unplaced { return }
    @placed_in_order += Int(status is not :retired)
    @first_unplaced += 1
  }
}

// The oldest version has just been retired.
inline fn Lineage.forget_retired(edit self) {
  claim @versions.all == old @versions.all
    and identical(self, Lineage { ..old self, versions: @versions })

  var oldest = @versions.start + 1
  while @versions.at(oldest).status is :retired { oldest += 1 }
  @versions.drop_before(oldest)
}

pub spec fn Renamer.versions(self, buffer: Int) -> [Version] {
  if 0 <= buffer < @lineages.size { @lineages[buffer].versions.all } else { [] }
}

pub spec fn Renamer.is_over(self, buffer: Int) -> Bool {
  0 <= buffer < @lineages.size and @lineages[buffer].is_over
}

pub spec fn Renamer.differs_only_in(self, other: Renamer, buffer: Int) -> Bool {
  0 <= buffer < @lineages.size
    and @lineages.size == other.lineages.size
    and @slot_bytes == other.slot_bytes
    and @demands == other.demands
    and every at in 0..@lineages.size {
      at == buffer or identical(@lineages[at], other.lineages[at])
    }
}

// The version that can be placed with no spare, if any can. It may not have been added yet.
pub spec fn Lineage.idle_for(self) -> Int? {
  if @idle > 0 { @first_unplaced } else { none }
}

pub spec fn Lineage.is_new(self) -> Bool {
  @versions.all.size == 1 and @versions.all[0].status is :placed and not @is_over
}

spec fn Lineage.idle_in(self, pool: Int) -> Int {
  if @pool == pool { @idle } else { 0 }
}

// This is the rule at the top of the file.
spec fn Lineage.holds_its_own(self) -> Bool { @is_counted() and @idle + @placed_in_order >= @own }

spec fn Lineage.is_counted(self) -> Bool {
  @is_counted_so_far()
    and (@first_unplaced == @versions.all.size
      or @versions.all[@first_unplaced].status is :unplaced)
}

spec fn Lineage.is_counted_so_far(self) -> Bool {
  1 <= @first_unplaced <= @versions.all.size
    and (every number in 0..@first_unplaced { @versions.all[number].status is not :unplaced })
    and @placed_in_order
      == @versions.all[..@first_unplaced].count(version => version.status is not :retired)
}

pub spec fn with_status(versions: [Version], number: Int, status: Status) -> [Version] {
  require 0 <= number < versions.size

  versions.with_item_at(number, Version { ..versions[number], status })
}

// A version needs no spare once those before it are gone, or all but the last of them if its buffer
// has two slots of its own.
pub proof fn slot_is_waiting(renamer: Renamer, buffer: Int, number: Int) {
  spec versions = renamer.versions(buffer)

  require 1 <= number < versions.size, versions[number].status is :unplaced
  require every earlier in 0..number - 1 { versions[earlier].status is :retired }
  require versions[number - 1].status is not :unplaced
  require renamer.demands[buffer].own >= if versions[number - 1].status is :retired { 1 } else { 2 }

  claim renamer.lineages[buffer].idle_for() == number
}

pub proof fn slots_differ(renamer: Renamer, buffer: Int, number: Int) {
  require 0 <= number < renamer.versions(buffer).size,
    renamer.versions(buffer)[number].status is :placed

  spec slot = renamer.versions(buffer)[number].slot
  claim slot < renamer.slot_bytes.size and renamer.slot_bytes[slot] == renamer.demands[buffer].bytes
  claim every other in 0..renamer.lineages.size {
    every at, version in renamer.versions(other) {
      if version.status is :placed and version.slot == slot { other == buffer and at == number }
    }
  }
}
