// Decides which memory each task finds behind a buffer's name.
//
// Each overwrite begins a new version of its buffer. A version gets a slot of memory as late as it
// can, when its writer starts, and gives it up once its last user has finished.
//
// Handing out memory that late could deadlock, if later tasks took all of it and then waited for an
// earlier one that had none. So each buffer always holds its `own` number of slots, counting only
// those that it keeps idle and those of the versions before its first version with no slot. An idle
// one goes only to that first version. When the oldest unfinished task overwrites a buffer, the
// earlier versions are gone, unless it reads one of them itself, and so a slot is waiting for it.
//
// Idle slots and spares are only counted. All the free slots of one size are on one shelf, so that
// many buffers can take turns in a little memory that stays in the cache.
//
// A buffer has no slots until it's granted some. When they lapse, their pool owes as many to the
// budget, and pays with whichever of its slots are next free.

part proofs/renamer

import ./ring { Ring }
import ./shelf { Coverage, Shelf }
import ./slots { differs_only_at }

// A buffer's first version has no writer, and is `absent` unless it's granted a black slot. The
// last version of a buffer that's over has `ended` once others may have its memory.
pub type Status = absent | unplaced | placed | retired | ended

pub data Version {
  writer: Size,
  slot: u32 = 0,
  status: Status = :unplaced,
  coverage: Coverage = :sparse,
}

// What a slot becomes when it's freed.
pub type Freed = idle | spare

pub type Lineage {
  // From the oldest that's still wanted. The newest is always wanted.
  pub readonly versions: Ring<Version>,
  first_unplaced: Size = 1,
  // How many of the versions before that one have slots.
  placed_in_order: Size = 0,
  pub readonly own: Size = 0,
  idle: Size = 0,
  // Buffers with the same number of bytes share a pool.
  pool: Size,
  // Whether the last task that will ever use it has been added.
  pub readonly is_over: Bool = false,
  grant: ProofOnly<Grant>,
  marks: ProofOnly<Marks> = proof_only(Marks {}),
}

// The slots that have been set aside for a buffer and haven't lapsed, and the size of each.
spec data Grant { copies: Int, bytes: Int }

// A buffer's latest version that took a spare, and its latest that took that or one of two slots of
// its own. Those that come after hold no more slots between them than it has of its own.
pub data Marks { spare: Size = 0, second: Size = 0 }

// The free slots are the spares, and those that the pool's buffers keep idle. A vacant slot has
// been given up, and only its number is kept.
type Pool {
  bytes: Size,
  free: Shelf = Shelf.new(),
  spares: Size = 0,
  owed: Size = 0,
  vacant: Shelf = Shelf.new(),
}

// What proofs know of a slot: the pool whose shelf it's on, or the buffer and version that has it.
pub type Owner = shelved(pool: Size) | vacant(pool: Size) | held(buffer: Size, version: Size)

pub type Renamer {
  pub readonly lineages: List<Lineage> = [],
  pools: List<Pool> = [],
  // What's set aside for each slot, which is 0 if it's vacant.
  pub readonly slot_bytes: List<Size> = [],
  // The slots that have been added, vacated or filled since `forget_resized`.
  pub readonly resized: List<u32> = [],
  // Each pool that owes slots is among these.
  debtors: List<Size> = [],
  pub readonly budget: Size,
  // What's left of the budget, and the least that has ever been.
  pub readonly room: Size,
  least_room: Size,
  // Each buffer's bytes.
  pub readonly sizes: ProofOnly<List<Size>> = proof_only([]),
  owners: ProofOnly<List<Owner>> = proof_only([]),
  // What `slot_bytes` was at `forget_resized`.
  pub readonly earlier_bytes: ProofOnly<List<Size>> = proof_only([]),
}
  claim differs_only_at(@slot_bytes, @earlier_bytes, @resized)
  claim @slot_bytes.sum() + @room == @budget
  claim @owners.size == @slot_bytes.size and @sizes.size == @lineages.size
  claim every buffer, lineage in @lineages {
    lineage.pool < @pools.size and @pools[lineage.pool].bytes == @sizes[buffer]
  }
  claim every lineage in @lineages { lineage.holds_its_own() and lineage.forgets_only_retired() }
  // A version's slot is of its size, and nothing else has it.
  claim every buffer, lineage in @lineages {
    every number, version in lineage.versions.all {
      if version.status is :placed {
        version.slot < @owners.size
          and @owners[version.slot] is :held(holder, held)
          and holder == buffer
          and held == number
          and @slot_bytes[version.slot] == @sizes[buffer]
      }
    }
  }
  claim every number, pool in @pools {
    every slot: u32 {
      if pool.free.count_of(slot) > 0 {
        pool.free.count_of(slot) == 1
          and slot < @owners.size
          and @owners[slot] is :shelved(home)
          and home == number
          and @slot_bytes[slot] == pool.bytes
      }
    }
  }
  claim every number, pool in @pools {
    every slot: u32 {
      if pool.vacant.count_of(slot) > 0 {
        pool.vacant.count_of(slot) == 1
          and slot < @owners.size
          and @owners[slot] is :vacant(home)
          and home == number
          and @slot_bytes[slot] == 0
      }
    }
  }
  // Each slot that's counted as spare or idle is really on the shelf.
  claim every number, pool in @pools {
    pool.free.size() >= pool.spares + @lineages.sum(lineage => lineage.idle_in(number))
  }
  // What a pool has beyond its buffers' grants, it owes. The rest of the budget is room.
  claim every number, pool in @pools {
    pool.owed == pool.spares + @lineages.sum(lineage => lineage.surplus_in(number))
  }
  claim every number, pool in @pools { pool.owed == 0 or @debtors.has(number) }
  claim @room + @pools.sum(pool => pool.owed * pool.bytes) + granted_bytes(@lineages) == @budget
  claim every buffer, lineage in @lineages { lineage.grant.bytes == @sizes[buffer] }
  claim every lineage in @lineages { lineage.keeps_to_marks() }

// Takes each buffer's bytes.
pub fn Renamer.new(sizes: [Size], budget: Size) -> Renamer {
  claim result.budget == budget and result.sizes == sizes and result.slot_bytes.is_empty()
  claim every lineage in result.lineages { lineage.is_new() }

  var renamer = Renamer { budget, room: budget, least_room: budget }
  var pool_of_size = Map<Int, Size>()
  for at, bytes in sizes {
    invariant renamer.sizes == sizes[..at]
    invariant every size, pool in pool_of_size {
      pool < renamer.pools.size and renamer.pools[pool].bytes == size
    }

    pool = pool_of_size.get_or_insert(bytes, renamer.pools.size)
    if pool == renamer.pools.size { renamer.add_pool(bytes) }
    renamer.add_buffer(pool)
  }

  renamer
}

fn Renamer.add_pool(edit self, bytes: Size) {
  claim identical(self, Renamer { ..old self, pools: @pools })
  claim @pools.size == old @pools.size + 1 and @pools[@pools.size - 1].bytes == bytes
  claim every pool in 0..old @pools.size { @pools[pool].bytes == (old @pools)[pool].bytes }

  @pools.push(Pool { bytes })
}

fn Renamer.add_buffer(edit self, pool: Size) {
  proved require pool < @pools.size
  claim identical(self, Renamer { ..old self, lineages: @lineages, sizes: @sizes })
  claim @sizes == old @sizes + [@pools[pool].bytes]
  claim every buffer, lineage in @lineages {
    if buffer < old @lineages.size {
      identical(lineage, (old @lineages)[buffer])
    } else {
      lineage.is_new()
    }
  }

  var versions = Ring<Version>.new()
  versions.push(Version { writer: 0, status: :absent })
  @sizes = proof_only(@sizes + [@pools[pool].bytes])
  @lineages.push(Lineage {
    versions,
    pool,
    grant: proof_only(Grant { copies: 0, bytes: @pools[pool].bytes }),
  })
}

// Sets aside this many more slots of a buffer's size. It keeps enough of them to have `own`, and
// the rest are spares. With `starts_black`, its first version gets one that has never been used.
pub fn Renamer.grant(edit self, buffer: Size, own: Size, copies: Size, starts_black: Bool) {
  proved require buffer < @sizes.size and copies * @sizes[buffer] <= @room and own <= 2
  proved require if starts_black and @is_absent(buffer) { @is_bare(buffer) }
  spec first = (old self).versions(buffer)[0]
  claim @follows(old self) and @has_lineages_of(old self, but: buffer)
  claim @room == old @room - copies * @sizes[buffer]
    and @is_over(buffer) == (old self).is_over(buffer)
  claim @own(buffer) == max(own, (old self).own(buffer)) and @has_granted(old self, buffer, copies)
  claim if starts_black and copies > 0 { not @is_absent(buffer) }
  claim @versions(buffer) == (old self).versions(buffer)
    or (first.status is :absent
      and old @slot_bytes.size < @slot_bytes.size
      and @versions(buffer) == (old self).versions(buffer)
        .with_item_at(0, Version { ..first, slot: u32(old @slot_bytes.size), status: :placed }))

  versions = @lineages[buffer].versions
  needs_black =
    starts_black and copies > 0 and versions.start == 0 and versions.at(0).status is :absent
  if needs_black { @add_black(buffer) }
  for added in Int(needs_black)..copies {
    invariant @room == old @room - added * @sizes[buffer] and @has_granted(old self, buffer, added)

    @add_spare(buffer)
  }

  @set_own(buffer, max(own, @lineages[buffer].own))
  @least_room = min(@least_room, @room)
}

// A spare takes no room if its pool owes a slot, since it can just keep that one.
pub fn Renamer.has_room_for(self, buffer: Size) -> Bool {
  pool = @pools[@pool_of(buffer)]
  pool.owed > 0 or pool.bytes <= @room
}

pub fn Renamer.grant_spare(edit self, buffer: Size) {
  proved require buffer < @sizes.size and @has_room_for(buffer)
  claim @follows(old self) and @has_one_more_spare(old self, buffer)

  number = @pool_of(buffer)
  if @pools[number].owed > 0 {
    @pools[number].owed -= 1
    @lineages[buffer].count_grant(1)
  } else {
    @add_spare(buffer)
    @least_room = min(@least_room, @room)
  }
}

fn Renamer.add_black(edit self, buffer: Size) {
  proved require buffer < @sizes.size and @sizes[buffer] <= @room
  proved require @versions(buffer)[0].status is :absent and @is_bare(buffer)
  claim @follows(old self) and @has_lineages_of(old self, but: buffer)
  claim @room == old @room - @sizes[buffer] and @slot_bytes.size == old @slot_bytes.size + 1
  claim @has_granted(old self, buffer, 1)
  claim @is_over(buffer) == (old self).is_over(buffer) and @own(buffer) == (old self).own(buffer)
  claim @versions(buffer) == (old self).versions(buffer).with_item_at(0, Version {
    ..(old self).versions(buffer)[0],
    slot: u32(old @slot_bytes.size),
    status: :placed,
  })

  edit lineage = @lineages[buffer]
  (slot, bytes) = (u32(@slot_bytes.size), @pools[lineage.pool].bytes)
  @slot_bytes.push(bytes)
  @room -= bytes
  @resized.push(slot)
  @owners = proof_only(@owners + [Owner.held(buffer, 0)])
  lineage.versions.change(0, (edit first) => (first.slot, first.status) = (slot, :placed))
  lineage.placed_in_order += 1
  lineage.count_grant(1)
}

// A slot that's vacated and filled at one cut keeps its memory, so the last to be vacated is first.
fn Renamer.add_spare(edit self, buffer: Size) {
  proved require buffer < @sizes.size and @sizes[buffer] <= @room
  claim @follows(old self) and @has_one_more_spare(old self, buffer)
  claim @room == old @room - @sizes[buffer]

  number = @pool_of(buffer)
  @lineages[buffer].count_grant(1)
  edit pool = @pools[number]
  var slot = u32(@slot_bytes.size)
  if pool.vacant.is_empty() {
    @slot_bytes.push(pool.bytes)
    @owners = proof_only(@owners + [Owner.shelved(number)])
  } else {
    slot = pool.vacant.pick_any()
    @slot_bytes[slot] = pool.bytes
    @owners = proof_only(@owners.with_item_at(slot, Owner.shelved(number)))
  }

  @room -= pool.bytes
  @resized.push(slot)
  pool.free.add_untouched(slot)
  pool.spares += 1
}

// Makes spares idle, or idle slots spare, so that a buffer holds this many.
fn Renamer.set_own(edit self, buffer: Size, own: Size) {
  proved require own <= 2
  claim @has_granted(old self, buffer, 0)
  claim @has_plan_of(old self) and @has_lineages_of(old self, but: buffer)
  claim @versions(buffer) == (old self).versions(buffer)
  claim @own(buffer) == own and @is_over(buffer) == (old self).is_over(buffer)

  edit lineage = @lineages[buffer]
  idle = max(own - lineage.placed_in_order, 0)
  @pools[lineage.pool].spares += lineage.idle - idle
  (lineage.own, lineage.idle) = (own, idle)
}

// Leaves a buffer with `own` slots, and has its pool owe `copies` more.
pub fn Renamer.lapse(edit self, buffer: Size, own: Size, copies: Size) {
  proved require own <= 2
  claim @has_granted(old self, buffer, -copies)
  claim @has_plan_of(old self) and @has_lineages_of(old self, but: buffer)
  claim @versions(buffer) == (old self).versions(buffer)
  claim @own(buffer) == own and @is_over(buffer) == (old self).is_over(buffer)

  @set_own(buffer, own)
  number = @lineages[buffer].pool
  if @pools[number].owed == 0 { @debtors.push(number) }
  @pools[number].owed += copies
  @lineages[buffer].count_grant(-copies)
}

pub inline fn Renamer.can_pay_debt(self) -> Bool {
  @debtors.any(number => @pools[number].spares > 0)
}

// Gives up each slot that's owed, if its pool has a spare. The others stay owed.
pub fn Renamer.pay_debts(edit self) {
  claim @follows(old self) and identical(@lineages, old @lineages)
  claim @slot_bytes.size == old @slot_bytes.size and @has_paid()

  for at in 0..@debtors.size {
    invariant @debtors == old @debtors
      and every earlier in @debtors[..at] { @pools.get(earlier) is some(pool) and pool.has_paid() }

    number = @debtors[at]
    while @pools[number].owed > 0 and @pools[number].spares > 0 { @vacate(number) }
  }

  @debtors.retain(number => @pools[number].owed > 0)
}

fn Renamer.vacate(edit self, number: Size) {
  proved require number < @pools.size and @pools[number].spares > 0
  claim @follows(old self) and identical(@lineages, old @lineages)
  claim @slot_bytes.size == old @slot_bytes.size

  edit pool = @pools[number]
  slot = pool.free.pick_any()
  pool.spares -= 1
  pool.owed -= 1
  pool.vacant.add_untouched(slot)
  @owners = proof_only(@owners.with_item_at(slot, Owner.vacant(number)))
  @slot_bytes[slot] = 0
  @room += pool.bytes
  @resized.push(slot)
}

pub fn Renamer.forget_resized(edit self) {
  claim identical(self, Renamer { ..old self, resized: [], earlier_bytes: proof_only(@slot_bytes) })

  @resized.clear()
  @earlier_bytes = proof_only(@slot_bytes)
}

// The most that has been set aside at any one time.
pub fn Renamer.most_bytes(self) -> Size { @budget - @least_room }

pub fn Renamer.pool_count(self) -> Size { @pools.size }

pub fn Renamer.pool_of(self, buffer: Size) -> Size { @lineages[buffer].pool }

pub fn Renamer.spares(self, pool: Size) -> Size { @pools[pool].spares }

// Returns a buffer's oldest version that's still wanted.
pub inline fn Renamer.oldest(self, buffer: Size) -> Size { @lineages[buffer].versions.start }

pub inline fn Renamer.slot(self, buffer: Size, number: Size) -> u32 {
  proved require number < @versions(buffer).size and @versions(buffer)[number].status is :placed
  claim result == @versions(buffer)[number].slot

  @lineages[buffer].versions.at(number).slot
}

// Writers have to be added in the order they were written.
pub inline fn Renamer.add_version(edit self, buffer: Size, writer: Size) {
  claim @differs_only_in(old self, buffer) and @is_over(buffer) == (old self).is_over(buffer)
  claim @versions(buffer) == (old self).versions(buffer) + [Version { writer }]
  claim @lineages[buffer].idle_for() == (old @lineages)[buffer].idle_for()

  @lineages[buffer].versions.push(Version { writer })
}

pub inline fn Renamer.needs_spare(self, buffer: Size, number: Size) -> Bool {
  claim buffer < @lineages.size and result == (@lineages[buffer].idle_for() != number)

  lineage = @lineages[buffer]
  lineage.idle == 0 or lineage.first_unplaced != number
}

// Returns the task that a buffer is keeping an idle slot for.
pub inline fn Renamer.heir(self, buffer: Size) -> Size? {
  claim buffer < @lineages.size
  claim every number, version in @versions(buffer) {
    if @lineages[buffer].idle_for() == number { result == version.writer }
  }

  lineage = @lineages[buffer]
  if lineage.idle == 0 or lineage.first_unplaced == lineage.versions.end { return none }
  lineage.versions.at(lineage.first_unplaced).writer
}

// Gives a version its slot. Returns that, and whether the buffer is renamed, which it is if an
// earlier version is still in use.
pub inline fn Renamer.place(
  edit self,
  buffer: Size,
  number: Size,
  coverage: Coverage = :sparse,
) -> (u32, Bool) {
  proved require number < @versions(buffer).size and @versions(buffer)[number].status is :unplaced
  claim @differs_only_in(old self, buffer) and @is_over(buffer) == (old self).is_over(buffer)
  claim @versions(buffer) == (old self).versions(buffer).with_item_at(number, Version {
    ..(old self).versions(buffer)[number],
    slot: result.0,
    status: :placed,
    coverage,
  })

  claim @marks(buffer)
    == (old self).marks(buffer).after(number, (old self).needs_spare(buffer, number), @own(buffer))

  needs_spare = @needs_spare(buffer, number)
  proof counts_from_marks(@lineages[buffer])
  prove if number >= @marks(buffer).spare { placed(@versions(buffer)[number..]) == 0 }
  prove @lineages.sum(other => other.idle_in(@lineages[buffer].pool)) >= @lineages[buffer].idle
  edit lineage = @lineages[buffer]
  edit pool = @pools[lineage.pool]
  if needs_spare { pool.spares -= 1 } else { lineage.idle -= 1 }
  lineage.marks = proof_only(lineage.marks.after(number, needs_spare, lineage.own))
  slot = pool.free.pick(coverage)
  @owners = proof_only(@owners.with_item_at(slot, Owner.held(buffer, number)))
  lineage.versions.change(number, (edit version) => {
    (version.slot, version.status, version.coverage) = (slot, :placed, coverage)
  })

  if number == lineage.first_unplaced { lineage.pass_placed() }
  (slot, number > lineage.versions.start)
}

// Says that no more tasks will use a buffer, and makes a spare of its last version's slot.
pub fn Renamer.end_buffer(edit self, buffer: Size) {
  proved require @own(buffer) == 0
  spec before = (old self).versions(buffer)
  claim @differs_only_in(old self, buffer) and @is_over(buffer)
  claim @lineages[buffer].idle_for() == (old @lineages)[buffer].idle_for()
  claim @versions(buffer)
    == if before[before.size - 1].status is :placed {
      with_status(before, before.size - 1, :ended)
    } else {
      before
    }

  edit lineage = @lineages[buffer]
  lineage.is_over = true
  number = lineage.versions.end - 1
  last = lineage.versions.at(number)
  if last.status is not :placed { return }
  @owners = proof_only(@owners.with_item_at(last.slot, Owner.shelved(lineage.pool)))
  @pools[lineage.pool].shelve(number, last)
  @pools[lineage.pool].spares += 1
  lineage.set_status(number, :ended)
}

// Frees the slot of a version that isn't the newest, and whose users have all finished. One that's
// absent has none.
pub inline fn Renamer.retire(edit self, buffer: Size, number: Size) -> ignorable Freed? {
  proved require number < @versions(buffer).size
    and @versions(buffer)[number].status is :placed | :absent
  claim @differs_only_in(old self, buffer) and @is_over(buffer) == (old self).is_over(buffer)
  claim @versions(buffer) == with_status((old self).versions(buffer), number, :retired)
  claim @lineages[buffer].idle_for() == (old @lineages)[buffer].idle_for()
    or (result is some(:idle) and @lineages[buffer].idle_for() is some(heir) and heir > number)

  proof counts_from_marks(@lineages[buffer])
  edit lineage = @lineages[buffer]
  edit pool = @pools[lineage.pool]
  version = lineage.versions.at(number)
  has_slot = version.status is :placed
  if has_slot {
    @owners = proof_only(@owners.with_item_at(version.slot, Owner.shelved(lineage.pool)))
    pool.shelve(number, version)
  }

  spec since_spare = placed(lineage.versions.all[lineage.marks.spare..])
  lineage.set_status(number, :retired)
  prove placed(lineage.versions.all[lineage.marks.spare..]) <= since_spare
  if number == lineage.versions.start { lineage.forget_retired() }
  if not has_slot { return none }
  proof counts_from_marks(lineage)
  if lineage.idle + lineage.placed_in_order < lineage.own {
    lineage.idle += 1
    :idle
  } else {
    pool.spares += 1
    :spare
  }
}

// A buffer's first version is seldom drawn on, since nothing has overwritten it.
inline fn Pool.shelve(edit self, number: Size, version: Version) {
  claim @free.has_one_more_than(old @free, version.slot)
    and @bytes == old @bytes
    and @spares == old @spares

  if number == 0 {
    @free.add_untouched(version.slot)
  } else {
    @free.put(version.slot, version.coverage)
  }
}

inline fn Lineage.count_grant(edit self, copies: Int) {
  @grant = proof_only(Grant { ..@grant, copies: @grant.copies + copies })
}

// Ends or retires a version.
inline fn Lineage.set_status(edit self, number: Size, status: Status) {
  proved require @is_counted()
    and number < @versions.end
    and @versions.all[number].status is :placed | :absent
  proved require status is :retired | :ended
  claim @versions.all == with_status(old @versions.all, number, status) and @is_counted()
  claim @versions.start == old @versions.start
  claim @placed_in_order
    == old @placed_in_order
      - Int((old @versions.all)[number].status is :placed and number < @first_unplaced)
  claim identical(self, Lineage {
    ..old self,
    versions: @versions,
    placed_in_order: @placed_in_order,
  })

  if @versions.at(number).status is :placed and number < @first_unplaced { @placed_in_order -= 1 }
  @versions.change(number, (edit version) => version.status = status)
}

// The first version with no slot has just been given one.
inline fn Lineage.pass_placed(edit self) {
  proved require @is_counted_so_far() and @first_unplaced < @versions.end
  proved require @versions.all[@first_unplaced].status is :placed
  claim @is_counted() and @placed_in_order > old @placed_in_order
  claim identical(self, Lineage {
    ..old self,
    first_unplaced: @first_unplaced,
    placed_in_order: @placed_in_order,
  })

  @placed_in_order += 1
  @first_unplaced += 1
  while @first_unplaced < @versions.end {
    status = @versions.at(@first_unplaced).status
    if status is :unplaced { return }
    @placed_in_order += Int(status is :placed)
    @first_unplaced += 1
  }
}

// The oldest version has just been retired.
inline fn Lineage.forget_retired(edit self) {
  proved require @forgets_only_retired() and @versions.all.get(@versions.start)?.status == :retired
  claim @forgets_only_retired()
  claim @versions.all == old @versions.all
    and identical(self, Lineage { ..old self, versions: @versions })

  var oldest = @versions.start + 1
  while @versions.at(oldest).status is :retired { oldest += 1 }
  @versions.drop_before(oldest)
}

pub spec fn Renamer.versions(self, buffer: Int) -> [Version] {
  if 0 <= buffer < @lineages.size { @lineages[buffer].versions.all } else { [] }
}

// Whether there's no memory for a task that reads or updates a buffer before any overwrite.
pub spec fn Renamer.is_absent(self, buffer: Int) -> Bool {
  @versions(buffer).first()?.status == :absent
}

pub spec fn Renamer.is_overwritten(self, buffer: Int) -> Bool { @versions(buffer).size > 1 }

pub spec fn Renamer.is_over(self, buffer: Int) -> Bool {
  0 <= buffer < @lineages.size and @lineages[buffer].is_over
}

pub spec fn Renamer.own(self, buffer: Int) -> Int {
  if 0 <= buffer < @lineages.size { @lineages[buffer].own } else { 0 }
}

pub spec fn Renamer.has_plan_of(self, other: Renamer) -> Bool {
  @follows(other) and @slot_bytes == other.slot_bytes and @room == other.room
}

// Whether it's for the same budget and buffers, and has at least the same versions, and the same
// slots, of any sizes.
pub spec fn Renamer.follows(self, other: Renamer) -> Bool {
  @budget == other.budget
    and @sizes == other.sizes
    and @earlier_bytes == other.earlier_bytes
    and @slot_bytes.size >= other.slot_bytes.size
    and every buffer in 0..@sizes.size {
      (other.is_absent(buffer) or not @is_absent(buffer))
        and (@is_overwritten(buffer) or not other.is_overwritten(buffer))
    }
}

pub spec fn Renamer.has_lineages_of(self, other: Renamer, but: Int) -> Bool {
  0 <= but < @lineages.size
    and @lineages.size == other.lineages.size
    and every at in 0..@lineages.size { at == but or identical(@lineages[at], other.lineages[at]) }
}

pub spec fn Renamer.differs_only_in(self, other: Renamer, buffer: Int) -> Bool {
  @has_lineages_of(other, but: buffer)
    and @has_plan_of(other)
    and @own(buffer) == other.own(buffer)
    and @granted(buffer) == other.granted(buffer)
}

// The version that can be placed with no spare, if any can. It may not have been added yet.
pub spec fn Lineage.idle_for(self) -> Int? {
  if @idle > 0 { @first_unplaced } else { none }
}

pub spec fn Lineage.is_new(self) -> Bool {
  @versions.all.size == 1
    and @versions.all[0].status is :absent
    and not @is_over
    and @own == 0
    and @grant.copies == 0
}

spec fn Lineage.idle_in(self, pool: Int) -> Int {
  if @pool == pool { @idle } else { 0 }
}

// This is the rule at the top of the file.
spec fn Lineage.holds_its_own(self) -> Bool { @is_counted() and @idle + @placed_in_order >= @own }

spec fn Lineage.forgets_only_retired(self) -> Bool {
  every number in 0..@versions.start { @versions.all[number].status is :retired }
}

spec fn Lineage.is_counted(self) -> Bool {
  @is_counted_so_far()
    and (@first_unplaced == @versions.all.size
      or @versions.all[@first_unplaced].status is :unplaced)
}

spec fn Lineage.is_counted_so_far(self) -> Bool {
  1 <= @first_unplaced <= @versions.all.size
    and (every number in 0..@first_unplaced { @versions.all[number].status is not :unplaced })
    and @placed_in_order
      == @versions.all[..@first_unplaced].count(version => version.status is :placed)
}

pub spec fn with_status(versions: [Version], number: Int, status: Status) -> [Version] {
  require 0 <= number < versions.size

  versions.with_item_at(number, Version { ..versions[number], status })
}

// A version needs no spare once those before it are gone, or all but the last of them if its buffer
// has two slots of its own.
pub proof fn slot_is_waiting(renamer: Renamer, buffer: Int, number: Int) {
  spec versions = renamer.versions(buffer)

  require 1 <= number < versions.size, versions[number].status is :unplaced
  require every earlier in 0..number - 1 { versions[earlier].status is :retired }
  require versions[number - 1].status is not :unplaced
  require renamer.own(buffer) >= if versions[number - 1].status is :retired { 1 } else { 2 }

  claim renamer.lineages[buffer].idle_for() == number
}

pub proof fn slots_differ(renamer: Renamer, buffer: Int, number: Int) {
  require 0 <= number < renamer.versions(buffer).size,
    renamer.versions(buffer)[number].status is :placed

  spec slot = renamer.versions(buffer)[number].slot
  claim slot < renamer.slot_bytes.size and renamer.slot_bytes[slot] == renamer.sizes[buffer]
  claim every other in 0..renamer.lineages.size {
    every at, version in renamer.versions(other) {
      if version.status is :placed and version.slot == slot { other == buffer and at == number }
    }
  }
}
