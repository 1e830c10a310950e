// Decides which memory each task finds behind a buffer's name. It takes each life of a buffer by
// itself.
//
// Each overwrite begins a new version of its life. A version gets a slot of memory as late as it
// can, when its writer starts, and gives it up once its last user has finished.
//
// Handing out memory that late could deadlock, if later tasks took all of it and then waited for an
// earlier one that had none. So each life always holds its `own` number of slots, counting only
// those that it keeps idle and those of the versions before its first version with no slot. An idle
// one goes only to that first version. When the oldest unfinished task overwrites a life, the
// earlier versions are gone, unless it reads one of them itself, and so a slot is waiting for it.
//
// Idle slots and spares are only counted. All the free slots of one size are on one shelf, so that
// many lives can take turns in a little memory that stays in the cache.
//
// A life has no slots until it's granted some. When they lapse, their pool owes as many to the
// budget, and pays with whichever of its slots are next free.

part proofs/renamer

import ./ring { Ring }
import ./shelf { Coverage, Shelf }
import ./slots { differs_only_at }

// A life's first version has no writer, and is `absent` unless it's granted a black slot. The last
// version of a life that's over has `ended` once others may have its memory.
pub type Status = absent | unplaced | placed | retired | ended

pub data Version {
  writer: Size,
  slot: u32 = 0,
  status: Status = :unplaced,
  coverage: Coverage = :sparse,
}

// What a slot becomes when it's freed.
pub type Freed = idle | spare

pub type Lineage {
  // From the oldest that's still wanted. The newest is always wanted.
  pub readonly versions: Ring<Version>,
  first_unplaced: Size = 1,
  // How many of the versions before that one have slots.
  placed_in_order: Size = 0,
  pub readonly own: Size = 0,
  idle: Size = 0,
  // Lives with the same number of bytes share a pool.
  pool: Size,
  // Whether the last task that will ever use it has been added.
  pub readonly is_over: Bool = false,
  grant: ProofOnly<Grant>,
  marks: ProofOnly<VersionMarks> = proof_only(VersionMarks {}),
}

// The slots that have been set aside for a life and haven't lapsed, and the size of each.
spec data Grant { copies: Int, bytes: Int }

// A life's latest version that took a spare, and its latest that took that or one of two slots of
// its own. Those that come after hold no more slots between them than it has of its own.
pub data VersionMarks { spare: Size = 0, second: Size = 0 }

// The free slots are the spares, and those that the pool's lives keep idle. A vacant slot has been
// given up, and only its number is kept.
type Pool {
  bytes: Size,
  free: Shelf = Shelf.new(),
  spares: Size = 0,
  owed: Size = 0,
  vacant: List<u32> = [],
}

// What proofs know of a slot: the pool whose shelf it's on, or the life and version that has it.
pub type Owner = shelved(pool: Size) | vacant(pool: Size) | held(life: Size, version: Size)

pub type Renamer {
  pub readonly lineages: List<Lineage> = [],
  pools: List<Pool> = [],
  // What's set aside for each slot, which is 0 if it's vacant.
  pub readonly slot_bytes: List<Size> = [],
  // The slots that have been added, vacated or filled since `forget_resized`.
  pub readonly resized: List<u32> = [],
  // Each pool that owes slots is among these.
  debtors: List<Size> = [],
  pub readonly budget: Size,
  // What's left of the budget, and the least that has ever been.
  pub readonly room: Size,
  least_room: Size,
  // Each life's bytes.
  pub readonly sizes: ProofOnly<List<Size>> = proof_only([]),
  owners: ProofOnly<List<Owner>> = proof_only([]),
  // What `slot_bytes` was at `forget_resized`.
  pub readonly earlier_bytes: ProofOnly<List<Size>> = proof_only([]),
}
  claim differs_only_at(@slot_bytes, @earlier_bytes, @resized)
  claim @slot_bytes.sum() + @room == @budget
  claim @owners.size == @slot_bytes.size and @sizes.size == @lineages.size
  claim every life, lineage in @lineages {
    lineage.pool < @pools.size and @pools[lineage.pool].bytes == @sizes[life]
  }
  claim every lineage in @lineages { lineage.holds_its_own() and lineage.forgets_only_retired() }
  // A version's slot is of its size, and nothing else has it.
  claim every life, lineage in @lineages {
    every number, version in lineage.versions.all {
      if version.status is :placed {
        version.slot < @owners.size
          and @owners[version.slot] is :held(holder, held)
          and holder == life
          and held == number
          and @slot_bytes[version.slot] == @sizes[life]
      }
    }
  }
  claim every number, pool in @pools {
    every slot: u32 {
      if pool.free.count_of(slot) > 0 {
        pool.free.count_of(slot) == 1
          and slot < @owners.size
          and @owners[slot] is :shelved(home)
          and home == number
          and @slot_bytes[slot] == pool.bytes
      }
    }
  }
  claim every number, pool in @pools {
    every slot: u32 {
      if pool.vacant.count_of(slot) > 0 {
        pool.vacant.count_of(slot) == 1
          and slot < @owners.size
          and @owners[slot] is :vacant(home)
          and home == number
          and @slot_bytes[slot] == 0
      }
    }
  }
  // Each slot that's counted as spare or idle is really on the shelf.
  claim every number, pool in @pools {
    pool.free.size() >= pool.spares + @lineages.sum(lineage => lineage.idle_in(number))
  }
  // What a pool has beyond its lives' grants, it owes. The rest of the budget is room.
  claim every number, pool in @pools {
    pool.owed == pool.spares + @lineages.sum(lineage => lineage.surplus_in(number))
  }
  claim every number, pool in @pools { pool.owed == 0 or @debtors.has(number) }
  claim @room + @pools.sum(pool => pool.owed * pool.bytes) + granted_bytes(@lineages) == @budget
  claim every life, lineage in @lineages { lineage.grant.bytes == @sizes[life] }
  claim every lineage in @lineages { lineage.keeps_to_marks() }

// Takes each life's bytes.
pub fn Renamer.new(sizes: [Size], budget: Size) -> Renamer {
  claim result.budget == budget and result.sizes == sizes and result.slot_bytes.is_empty()
  claim every lineage in result.lineages { lineage.is_new() }

  var renamer = Renamer { budget, room: budget, least_room: budget }
  var pool_of_size = Map<Int, Size>()
  for at, bytes in sizes {
    invariant renamer.sizes == sizes[..at]
    invariant every size, pool in pool_of_size {
      pool < renamer.pools.size and renamer.pools[pool].bytes == size
    }

    pool = pool_of_size.get_or_insert(bytes, renamer.pools.size)
    if pool == renamer.pools.size { renamer.add_pool(bytes) }
    renamer.add_life(pool)
  }

  renamer
}

fn Renamer.add_pool(edit self, bytes: Size) {
  claim identical(self, Renamer { ..old self, pools: @pools })
  claim @pools.size == old @pools.size + 1 and @pools[@pools.size - 1].bytes == bytes
  claim every pool in 0..old @pools.size { @pools[pool].bytes == (old @pools)[pool].bytes }

  @pools.push(Pool { bytes })
}

fn Renamer.add_life(edit self, pool: Size) {
  proved require pool < @pools.size
  claim identical(self, Renamer { ..old self, lineages: @lineages, sizes: @sizes })
  claim @sizes == old @sizes + [@pools[pool].bytes]
  claim every life, lineage in @lineages {
    if life < old @lineages.size {
      identical(lineage, (old @lineages)[life])
    } else {
      lineage.is_new()
    }
  }

  var versions = Ring<Version>.new()
  versions.push(Version { writer: 0, status: :absent })
  @sizes = proof_only(@sizes + [@pools[pool].bytes])
  @lineages.push(Lineage {
    versions,
    pool,
    grant: proof_only(Grant { copies: 0, bytes: @pools[pool].bytes }),
  })
}

// Sets aside this many more slots of a life's size. It keeps enough of them to have `own`, and the
// rest are spares. With `starts_black`, its first version gets one that has never been used.
pub fn Renamer.grant(edit self, life: Size, own: Size, copies: Size, starts_black: Bool) {
  proved require life < @sizes.size and copies * @sizes[life] <= @room and own <= 2
  proved require if starts_black and @is_absent(life) { @is_bare(life) }
  spec first = (old self).versions(life)[0]
  claim @follows(old self) and @has_lineages_of(old self, but: life)
  claim @room == old @room - copies * @sizes[life] and @is_over(life) == (old self).is_over(life)
  claim @own(life) == max(own, (old self).own(life)) and @has_granted(old self, life, copies)
  claim if starts_black and copies > 0 { not @is_absent(life) }
  claim @versions(life) == (old self).versions(life)
    or (first.status is :absent
      and old @slot_bytes.size < @slot_bytes.size
      and @versions(life) == (old self).versions(life)
        .with_item_at(0, Version { ..first, slot: u32(old @slot_bytes.size), status: :placed }))

  versions = @lineages[life].versions
  needs_black =
    starts_black and copies > 0 and versions.start == 0 and versions.at(0).status is :absent
  if needs_black { @add_black(life) }
  for added in Int(needs_black)..copies {
    invariant @room == old @room - added * @sizes[life] and @has_granted(old self, life, added)

    @add_spare(life)
  }

  @set_own(life, max(own, @lineages[life].own))
  @least_room = min(@least_room, @room)
}

// A spare takes no room if its pool owes a slot, since it can just keep that one.
pub fn Renamer.has_room_for(self, life: Size) -> Bool {
  pool = @pools[@pool_of(life)]
  pool.owed > 0 or pool.bytes <= @room
}

pub fn Renamer.grant_spare(edit self, life: Size) {
  proved require life < @sizes.size and @has_room_for(life)
  claim @follows(old self) and @has_one_more_spare(old self, life)

  number = @pool_of(life)
  if @pools[number].owed > 0 {
    @pools[number].owed -= 1
    @lineages[life].count_grant(1)
  } else {
    @add_spare(life)
    @least_room = min(@least_room, @room)
  }
}

fn Renamer.add_black(edit self, life: Size) {
  proved require life < @sizes.size and @sizes[life] <= @room
  proved require @versions(life)[0].status is :absent and @is_bare(life)
  claim @follows(old self) and @has_lineages_of(old self, but: life)
  claim @room == old @room - @sizes[life] and @slot_bytes.size == old @slot_bytes.size + 1
  claim @has_granted(old self, life, 1)
  claim @is_over(life) == (old self).is_over(life) and @own(life) == (old self).own(life)
  claim @versions(life) == (old self).versions(life).with_item_at(0, Version {
    ..(old self).versions(life)[0],
    slot: u32(old @slot_bytes.size),
    status: :placed,
  })

  edit lineage = @lineages[life]
  (slot, bytes) = (u32(@slot_bytes.size), @pools[lineage.pool].bytes)
  @slot_bytes.push(bytes)
  @room -= bytes
  @resized.push(slot)
  @owners = proof_only(@owners + [Owner.held(life, 0)])
  lineage.versions.change(0, (edit first) => (first.slot, first.status) = (slot, :placed))
  lineage.placed_in_order += 1
  lineage.count_grant(1)
}

// A slot that's vacated and filled at one cut keeps its memory, so the last to be vacated is first.
fn Renamer.add_spare(edit self, life: Size) {
  proved require life < @sizes.size and @sizes[life] <= @room
  claim @follows(old self) and @has_one_more_spare(old self, life)
  claim @room == old @room - @sizes[life]

  number = @pool_of(life)
  @lineages[life].count_grant(1)
  edit pool = @pools[number]
  var slot = u32(@slot_bytes.size)
  if pool.vacant.pop() is some(vacant) {
    slot = vacant
    @slot_bytes[slot] = pool.bytes
    @owners = proof_only(@owners.with_item_at(slot, Owner.shelved(number)))
  } else {
    @slot_bytes.push(pool.bytes)
    @owners = proof_only(@owners + [Owner.shelved(number)])
  }

  @room -= pool.bytes
  @resized.push(slot)
  pool.free.add_untouched(slot)
  pool.spares += 1
}

// Makes spares idle, or idle slots spare, so that a life holds this many.
fn Renamer.set_own(edit self, life: Size, own: Size) {
  proved require own <= 2
  claim @has_granted(old self, life, 0)
  claim @has_plan_of(old self) and @has_lineages_of(old self, but: life)
  claim @versions(life) == (old self).versions(life)
  claim @own(life) == own and @is_over(life) == (old self).is_over(life)

  edit lineage = @lineages[life]
  idle = max(own - lineage.placed_in_order, 0)
  @pools[lineage.pool].spares += lineage.idle - idle
  (lineage.own, lineage.idle) = (own, idle)
}

// Leaves a life with `own` slots, and has its pool owe `copies` more.
pub fn Renamer.lapse(edit self, life: Size, own: Size, copies: Size) {
  proved require own <= 2
  claim @has_granted(old self, life, -copies)
  claim @has_plan_of(old self) and @has_lineages_of(old self, but: life)
  claim @versions(life) == (old self).versions(life)
  claim @own(life) == own and @is_over(life) == (old self).is_over(life)

  @set_own(life, own)
  number = @lineages[life].pool
  if @pools[number].owed == 0 { @debtors.push(number) }
  @pools[number].owed += copies
  @lineages[life].count_grant(-copies)
}

pub inline fn Renamer.can_pay_debt(self) -> Bool {
  @debtors.any(number => @pools[number].spares > 0)
}

// Gives up each slot that's owed, if its pool has a spare. The others stay owed.
pub fn Renamer.pay_debts(edit self) {
  claim @follows(old self) and identical(@lineages, old @lineages)
  claim @slot_bytes.size == old @slot_bytes.size and @has_paid()

  for at in 0..@debtors.size {
    invariant @debtors == old @debtors
      and every earlier in @debtors[..at] { @pools.get(earlier) is some(pool) and pool.has_paid() }

    number = @debtors[at]
    while @pools[number].owed > 0 and @pools[number].spares > 0 { @vacate(number) }
  }

  @debtors.retain(number => @pools[number].owed > 0)
}

fn Renamer.vacate(edit self, number: Size) {
  proved require number < @pools.size and @pools[number].spares > 0
  claim @follows(old self) and identical(@lineages, old @lineages)
  claim @slot_bytes.size == old @slot_bytes.size

  edit pool = @pools[number]
  slot = pool.free.pick_any()
  pool.spares -= 1
  pool.owed -= 1
  pool.vacant.push(slot)
  @owners = proof_only(@owners.with_item_at(slot, Owner.vacant(number)))
  @slot_bytes[slot] = 0
  @room += pool.bytes
  @resized.push(slot)
}

pub fn Renamer.forget_resized(edit self) {
  claim identical(self, Renamer { ..old self, resized: [], earlier_bytes: proof_only(@slot_bytes) })

  @resized.clear()
  @earlier_bytes = proof_only(@slot_bytes)
}

// The most that has been set aside at any one time.
pub fn Renamer.most_bytes(self) -> Size { @budget - @least_room }

pub fn Renamer.pool_count(self) -> Size { @pools.size }

pub fn Renamer.pool_of(self, life: Size) -> Size { @lineages[life].pool }

pub fn Renamer.spares(self, pool: Size) -> Size { @pools[pool].spares }

// Returns a life's oldest version that's still wanted.
pub inline fn Renamer.oldest(self, life: Size) -> Size { @lineages[life].versions.start }

pub inline fn Renamer.slot(self, life: Size, number: Size) -> u32 {
  proved require number < @versions(life).size and @versions(life)[number].status is :placed
  claim result == @versions(life)[number].slot

  @lineages[life].versions.at(number).slot
}

// Writers have to be added in the order they were written.
pub inline fn Renamer.add_version(edit self, life: Size, writer: Size) {
  claim @differs_only_in(old self, life) and @is_over(life) == (old self).is_over(life)
  claim @versions(life) == (old self).versions(life) + [Version { writer }]
  claim @lineages[life].idle_for() == (old @lineages)[life].idle_for()

  @lineages[life].versions.push(Version { writer })
}

pub inline fn Renamer.needs_spare(self, life: Size, number: Size) -> Bool {
  claim life < @lineages.size and result == (@lineages[life].idle_for() != number)

  lineage = @lineages[life]
  lineage.idle == 0 or lineage.first_unplaced != number
}

// Returns the task that a life is keeping an idle slot for.
pub inline fn Renamer.heir(self, life: Size) -> Size? {
  claim life < @lineages.size
  claim every number, version in @versions(life) {
    if @lineages[life].idle_for() == number { result == version.writer }
  }

  lineage = @lineages[life]
  if lineage.idle == 0 or lineage.first_unplaced == lineage.versions.end { return none }
  lineage.versions.at(lineage.first_unplaced).writer
}

// Gives a version its slot. Returns that, and whether the life is renamed, which it is if an
// earlier version is still in use.
pub inline fn Renamer.place(
  edit self,
  life: Size,
  number: Size,
  coverage: Coverage = :sparse,
) -> (u32, Bool) {
  proved require number < @versions(life).size and @versions(life)[number].status is :unplaced
  claim @differs_only_in(old self, life) and @is_over(life) == (old self).is_over(life)
  claim @versions(life) == (old self).versions(life).with_item_at(number, Version {
    ..(old self).versions(life)[number],
    slot: result.0,
    status: :placed,
    coverage,
  })

  claim @marks(life)
    == (old self).marks(life).after(number, (old self).needs_spare(life, number), @own(life))

  needs_spare = @needs_spare(life, number)
  proof counts_from_marks(@lineages[life])
  prove if number >= @marks(life).spare { placed(@versions(life)[number..]) == 0 }
  prove @lineages.sum(other => other.idle_in(@lineages[life].pool)) >= @lineages[life].idle
  edit lineage = @lineages[life]
  edit pool = @pools[lineage.pool]
  if needs_spare { pool.spares -= 1 } else { lineage.idle -= 1 }
  lineage.marks = proof_only(lineage.marks.after(number, needs_spare, lineage.own))
  slot = pool.free.pick(coverage)
  @owners = proof_only(@owners.with_item_at(slot, Owner.held(life, number)))
  lineage.versions.change(number, (edit version) => {
    (version.slot, version.status, version.coverage) = (slot, :placed, coverage)
  })

  if number == lineage.first_unplaced { lineage.pass_placed() }
  (slot, number > lineage.versions.start)
}

// Says that no more tasks will use a life, and makes a spare of its last version's slot.
pub fn Renamer.end_life(edit self, life: Size) {
  proved require @own(life) == 0
  spec before = (old self).versions(life)
  claim @differs_only_in(old self, life) and @is_over(life)
  claim @lineages[life].idle_for() == (old @lineages)[life].idle_for()
  claim @versions(life)
    == if before[before.size - 1].status is :placed {
      with_status(before, before.size - 1, :ended)
    } else {
      before
    }

  edit lineage = @lineages[life]
  lineage.is_over = true
  number = lineage.versions.end - 1
  last = lineage.versions.at(number)
  if last.status is not :placed { return }
  @owners = proof_only(@owners.with_item_at(last.slot, Owner.shelved(lineage.pool)))
  @pools[lineage.pool].shelve(number, last)
  @pools[lineage.pool].spares += 1
  lineage.set_status(number, :ended)
}

// Frees the slot of a version that isn't the newest, and whose users have all finished. One that's
// absent has none.
pub inline fn Renamer.retire(edit self, life: Size, number: Size) -> ignorable Freed? {
  proved require number < @versions(life).size
    and @versions(life)[number].status is :placed | :absent
  claim @differs_only_in(old self, life) and @is_over(life) == (old self).is_over(life)
  claim @versions(life) == with_status((old self).versions(life), number, :retired)
  claim @lineages[life].idle_for() == (old @lineages)[life].idle_for()
    or (result is some(:idle) and @lineages[life].idle_for() is some(heir) and heir > number)

  proof counts_from_marks(@lineages[life])
  edit lineage = @lineages[life]
  edit pool = @pools[lineage.pool]
  version = lineage.versions.at(number)
  has_slot = version.status is :placed
  if has_slot {
    @owners = proof_only(@owners.with_item_at(version.slot, Owner.shelved(lineage.pool)))
    pool.shelve(number, version)
  }

  spec since_spare = placed(lineage.versions.all[lineage.marks.spare..])
  lineage.set_status(number, :retired)
  prove placed(lineage.versions.all[lineage.marks.spare..]) <= since_spare
  if number == lineage.versions.start { lineage.forget_retired() }
  if not has_slot { return none }
  proof counts_from_marks(lineage)
  if lineage.idle + lineage.placed_in_order < lineage.own {
    lineage.idle += 1
    :idle
  } else {
    pool.spares += 1
    :spare
  }
}

// A life's first version is seldom drawn on, since nothing has overwritten it.
inline fn Pool.shelve(edit self, number: Size, version: Version) {
  claim @free.has_one_more_than(old @free, version.slot)
    and @bytes == old @bytes
    and @spares == old @spares

  if number == 0 {
    @free.add_untouched(version.slot)
  } else {
    @free.put(version.slot, version.coverage)
  }
}

inline fn Lineage.count_grant(edit self, copies: Int) {
  @grant = proof_only(Grant { ..@grant, copies: @grant.copies + copies })
}

// Ends or retires a version.
inline fn Lineage.set_status(edit self, number: Size, status: Status) {
  proved require @is_counted()
    and number < @versions.end
    and @versions.all[number].status is :placed | :absent
  proved require status is :retired | :ended
  claim @versions.all == with_status(old @versions.all, number, status) and @is_counted()
  claim @versions.start == old @versions.start
  claim @placed_in_order
    == old @placed_in_order
      - Int((old @versions.all)[number].status is :placed and number < @first_unplaced)
  claim identical(self, Lineage {
    ..old self,
    versions: @versions,
    placed_in_order: @placed_in_order,
  })

  if @versions.at(number).status is :placed and number < @first_unplaced { @placed_in_order -= 1 }
  @versions.change(number, (edit version) => version.status = status)
}

// The first version with no slot has just been given one.
inline fn Lineage.pass_placed(edit self) {
  proved require @is_counted_so_far() and @first_unplaced < @versions.end
  proved require @versions.all[@first_unplaced].status is :placed
  claim @is_counted() and @placed_in_order > old @placed_in_order
  claim identical(self, Lineage {
    ..old self,
    first_unplaced: @first_unplaced,
    placed_in_order: @placed_in_order,
  })

  @placed_in_order += 1
  @first_unplaced += 1
  while @first_unplaced < @versions.end {
    status = @versions.at(@first_unplaced).status
    if status is :unplaced { return }
    @placed_in_order += Int(status is :placed)
    @first_unplaced += 1
  }
}

// The oldest version has just been retired.
inline fn Lineage.forget_retired(edit self) {
  proved require @forgets_only_retired() and @versions.all.get(@versions.start)?.status == :retired
  claim @forgets_only_retired()
  claim @versions.all == old @versions.all
    and identical(self, Lineage { ..old self, versions: @versions })

  var oldest = @versions.start + 1
  while @versions.at(oldest).status is :retired { oldest += 1 }
  @versions.drop_before(oldest)
}

pub spec fn Renamer.versions(self, life: Int) -> [Version] {
  if 0 <= life < @lineages.size { @lineages[life].versions.all } else { [] }
}

// Whether there's no memory for a task that reads or updates a life before any overwrite.
pub spec fn Renamer.is_absent(self, life: Int) -> Bool {
  @versions(life).first()?.status == :absent
}

pub spec fn Renamer.is_overwritten(self, life: Int) -> Bool { @versions(life).size > 1 }

pub spec fn Renamer.is_over(self, life: Int) -> Bool {
  0 <= life < @lineages.size and @lineages[life].is_over
}

pub spec fn Renamer.own(self, life: Int) -> Int {
  if 0 <= life < @lineages.size { @lineages[life].own } else { 0 }
}

pub spec fn Renamer.has_plan_of(self, other: Renamer) -> Bool {
  @follows(other) and @slot_bytes == other.slot_bytes and @room == other.room
}

// Whether it's for the same budget and lives, and has at least the same versions, and the same
// slots, of any sizes.
pub spec fn Renamer.follows(self, other: Renamer) -> Bool {
  @budget == other.budget
    and @sizes == other.sizes
    and @earlier_bytes == other.earlier_bytes
    and @slot_bytes.size >= other.slot_bytes.size
    and every life in 0..@sizes.size {
      (other.is_absent(life) or not @is_absent(life))
        and (@is_overwritten(life) or not other.is_overwritten(life))
    }
}

pub spec fn Renamer.has_lineages_of(self, other: Renamer, but: Int) -> Bool {
  0 <= but < @lineages.size
    and @lineages.size == other.lineages.size
    and every at in 0..@lineages.size { at == but or identical(@lineages[at], other.lineages[at]) }
}

pub spec fn Renamer.differs_only_in(self, other: Renamer, life: Int) -> Bool {
  @has_lineages_of(other, but: life)
    and @has_plan_of(other)
    and @own(life) == other.own(life)
    and @granted(life) == other.granted(life)
}

// The version that can be placed with no spare, if any can. It may not have been added yet.
pub spec fn Lineage.idle_for(self) -> Int? {
  if @idle > 0 { @first_unplaced } else { none }
}

pub spec fn Lineage.is_new(self) -> Bool {
  @versions.all.size == 1
    and @versions.all[0].status is :absent
    and not @is_over
    and @own == 0
    and @grant.copies == 0
}

spec fn Lineage.idle_in(self, pool: Int) -> Int {
  if @pool == pool { @idle } else { 0 }
}

// This is the rule at the top of the file.
spec fn Lineage.holds_its_own(self) -> Bool { @is_counted() and @idle + @placed_in_order >= @own }

spec fn Lineage.forgets_only_retired(self) -> Bool {
  every number in 0..@versions.start { @versions.all[number].status is :retired }
}

spec fn Lineage.is_counted(self) -> Bool {
  @is_counted_so_far()
    and (@first_unplaced == @versions.all.size
      or @versions.all[@first_unplaced].status is :unplaced)
}

spec fn Lineage.is_counted_so_far(self) -> Bool {
  1 <= @first_unplaced <= @versions.all.size
    and (every number in 0..@first_unplaced { @versions.all[number].status is not :unplaced })
    and @placed_in_order
      == @versions.all[..@first_unplaced].count(version => version.status is :placed)
}

pub spec fn with_status(versions: [Version], number: Int, status: Status) -> [Version] {
  require 0 <= number < versions.size

  versions.with_item_at(number, Version { ..versions[number], status })
}

// A version needs no spare once those before it are gone, or all but the last of them if its life
// has two slots of its own.
pub proof fn slot_is_waiting(renamer: Renamer, life: Int, number: Int) {
  spec versions = renamer.versions(life)

  require 1 <= number < versions.size, versions[number].status is :unplaced
  require every earlier in 0..number - 1 { versions[earlier].status is :retired }
  require versions[number - 1].status is not :unplaced
  require renamer.own(life) >= if versions[number - 1].status is :retired { 1 } else { 2 }

  claim renamer.lineages[life].idle_for() == number
}

pub proof fn slots_differ(renamer: Renamer, life: Int, number: Int) {
  require 0 <= number < renamer.versions(life).size,
    renamer.versions(life)[number].status is :placed

  spec slot = renamer.versions(life)[number].slot
  claim slot < renamer.slot_bytes.size and renamer.slot_bytes[slot] == renamer.sizes[life]
  claim every other in 0..renamer.lineages.size {
    every at, version in renamer.versions(other) {
      if version.status is :placed and version.slot == slot { other == life and at == number }
    }
  }
}
