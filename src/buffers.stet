// Gives each use of a buffer its turn and its memory. It joins the lines, which say when a version
// may be used, with the renamer, which says where it is.
//
// The claims on `start` are why frames are as if their passes had run in order, and
// `oldest_can_run` is why there's no deadlock.

part proofs/buffers

import ./line { Binding, Lines, Seat, Turn, are_done, waits_for_a_reason, with_turn }
import ./renamer { Freed, Renamer, Version, holds_no_spare, slot_is_waiting, slots_differ }
import ./sequence { Access }
import ./shelf { Coverage }

// Where a binding's pixels are. It's renamed if an earlier version of the life is still in use.
pub data Placement { life: Size, access: Access, slot: Size, is_renamed: Bool }

// What happens next in a line that a binding has left. One that has settled may have freed a slot.
pub type Move = admitted(Size) | settled(Freed?)

pub type Buffers {
  pub readonly lines: Lines,
  pub readonly renamer: Renamer,
  // For each slot, the last binding that was given it to write to. With none, it's still black.
  last_writes: ProofOnly<List<Size?>>,
  // For each life, the overwrite that began each version after the first.
  makers: ProofOnly<List<List<Size>>>,
}
  claim @lines.life_count() == @renamer.lineages.size and @makers.size == @renamer.lineages.size
  claim @last_writes.size == @renamer.slot_bytes.size
  claim every life in 0..@makers.size {
    @lines.version_count(life) == @renamer.versions(life).size
      and @makers[life].size == @renamer.versions(life).size
  }
  // A version has no slot until its overwrite starts.
  claim every life in 0..@makers.size {
    every number, version in @renamer.versions(life) {
      if number == 0 {
        version.status is not :unplaced
      } else {
        version.status is not :absent
          and @lines.seats.get(@makers[life][number]) is some(seat)
          and seat.is_in(life, number)
          and seat.access is :overwrite
          and seat.task == version.writer
          and seat.turn is not :waiting
          and (version.status is :unplaced) == (seat.turn is :admitted)
      }
    }
  }
  claim every number, seat in @lines.seats {
    if seat.access is :overwrite {
      seat.version >= 1 and @makers[seat.life][seat.version] == number
    }
  }
  // It keeps that slot for as long as anything may use it.
  claim every seat in @lines.seats {
    if @version_of(seat).status is :absent {
      seat.turn is :waiting | :admitted
    } else {
      seat.turn is :done or @version_of(seat).status is :unplaced | :placed
    }
  }
  claim every life in 0..@makers.size {
    every number, version in @renamer.versions(life) {
      if number == @makers[life].size - 1 {
        version.status is not :retired and (version.status is not :ended or @renamer.is_over(life))
      }
    }
  }
  claim if @lines.moving is some(line) {
    @renamer.versions(line.0).get(line.1) is some(version) and version.status is :placed
  }
  // It keeps it no longer than that.
  claim every life in 0..@makers.size { @renamer.own(life) > 0 or @renamer.is_bare(life) }
  claim every life in 0..@makers.size {
    every number in 0..@makers[life].size - 1 {
      @renamer.versions(life)[number].status is :retired
        or @lines.is_moving(life, number)
        or not are_done(@lines.seats, life, number)
    }
  }
  // A version's slot has what the last of its own writers put there.
  claim every life in 0..@makers.size {
    every number, version in @renamer.versions(life) {
      if version.status is :placed {
        if @last_write(version.slot) is some(last) {
          @lines.seats.get(last) is some(seat) and seat.is_in(life, number) and has_written(seat)
        } else {
          number == 0
        }
      }
    }
  }
  claim every number, seat in @lines.seats {
    if has_written(seat) and @version_of(seat).status is :placed {
      @last_write(@version_of(seat).slot) is some(last) and last >= number
    }
  }
  claim every later in 0..@lines.seats.size {
    every earlier in 0..later {
      may_follow(
        @lines.seats[earlier],
        @lines.seats[later].task,
        @lines.seats[later].life,
        @lines.seats[later].access,
      )
    }
  }

// Takes each life's bytes. None has any memory until it's granted some.
pub fn Buffers.new(sizes: [Size], budget: Size) -> Buffers {
  claim result.lines.seats.is_empty() and result.lines.moving is none
  claim result.renamer.budget == budget and result.renamer.sizes == sizes
  claim every lineage in result.renamer.lineages { lineage.is_new() }

  Buffers {
    lines: Lines.new(sizes.size),
    renamer: Renamer.new(sizes, budget),
    last_writes: proof_only([]),
    makers: proof_only(sizes.map(_ => [Size(0)])),
  }
}

pub fn Buffers.grant(edit self, life: Size, own: Size, copies: Size, starts_black: Bool) {
  proved require life < @renamer.sizes.size and copies * @renamer.sizes[life] <= @renamer.room
  proved require 1 <= own <= 2
  proved require if starts_black and @renamer.is_absent(life) { @renamer.own(life) == 0 }
  claim @renamer.has_granted(old @renamer, life, copies)
  claim @has_only_replanned(old self, life)
    and @renamer.is_over(life) == (old @renamer).is_over(life)
  claim @renamer.room == old @renamer.room - copies * @renamer.sizes[life]
  claim @renamer.own(life) == max(own, (old @renamer).own(life))
  claim if starts_black and copies > 0 { not @renamer.is_absent(life) }

  @renamer.grant(life, own, copies, starts_black)
  @last_writes =
    proof_only(@last_writes + @renamer.slot_bytes[@last_writes.size..].map(_ => never_written()))
}

pub fn Buffers.grant_spare(edit self, life: Size) {
  proved require life < @renamer.sizes.size and @renamer.has_room_for(life)
  claim @has_only_replanned(old self, life) and @renamer.has_one_more_spare(old @renamer, life)

  @renamer.grant_spare(life)
  @last_writes =
    proof_only(@last_writes + @renamer.slot_bytes[@last_writes.size..].map(_ => never_written()))
}

// A life that's left with no slots is over. No task may be using it, and none will.
pub fn Buffers.lapse(edit self, life: Size, own: Size, copies: Size) {
  proved require @lines.moving is none and own <= 2
  proved require own > 0 or every seat in @lines.seats { seat.life != life or seat.turn is :done }
  claim @has_only_replanned(old self, life) and @renamer.own(life) == own
  claim @renamer.has_granted(old @renamer, life, -copies)
  claim own == 0 or @renamer.is_over(life) == (old @renamer).is_over(life)

  @renamer.lapse(life, own, copies)
  if own == 0 { @renamer.end_life(life) }
}

pub fn Buffers.pay_debts(edit self) {
  claim @has_only_resized(old self) and @renamer.follows(old @renamer) and @renamer.has_paid()

  @renamer.pay_debts()
}

pub fn Buffers.forget_resized(edit self) {
  claim @has_only_resized(old self) and @renamer.earlier_bytes == old @renamer.slot_bytes

  @renamer.forget_resized()
}

pub inline fn Buffers.binding(self, number: Size) -> read Binding {
  claim number < @lines.seats.size and @lines.seats[number].describes(result)

  @lines.bindings.at(number)
}

// Returns the pool that a binding would take a spare from, if it needs one.
pub inline fn Buffers.pool_needed(self, number: Size) -> Size? {
  claim number < @lines.seats.size
  claim (result is not none)
    == (@lines.seats[number].access is :overwrite and @needs_spare(@lines.seats[number]))

  Binding { life, version, access, .. } = @binding(number)
  if access is not :overwrite or not @renamer.needs_spare(life, version) { return none }
  @renamer.pool_of(life)
}

// Returns the task that a life is keeping an idle slot for.
pub inline fn Buffers.heir(self, life: Size) -> Size? {
  claim every seat in @lines.seats {
    if seat.life == life and seat.access is :overwrite and not @needs_spare(seat) {
      result == seat.task
    }
  }

  @renamer.heir(life)
}

// Adds a read or an update, and returns true if it has to wait.
pub inline fn Buffers.join(edit self, task: Size, life: u32, access: Access) -> Bool {
  proved require access is not :overwrite and @may_add(task, life, access)
  claim @lines.moving is none and identical(@renamer, old @renamer)
  claim @has_added(old self, task, life, access)
  claim (@lines.seats[old @lines.seats.size].version > 0) == @renamer.is_overwritten(life)
  claim @lines.seats[old @lines.seats.size].turn
    == if result { Turn.waiting } else { Turn.admitted }

  @lines.join(task, life, access)
}

// Adds an overwrite, which never waits for a turn. If the version that it replaces is unused, that
// one's slot is freed.
pub inline fn Buffers.add_overwrite(edit self, task: Size, life: u32) -> Freed? {
  proved require @may_add(task, life, :overwrite)
  claim @lines.moving is none and @has_plan_of(old self)
  claim @has_added(old self, task, life, :overwrite) and @renamer.is_overwritten(life)
  claim @lines.seats[old @lines.seats.size].turn is :admitted
  claim @lines.seats[old @lines.seats.size].version > @renamer.marks(life).second
    and @renamer.has_marks_of(old @renamer)
  claim every seat in old @lines.seats {
    if (old self).needs_spare(seat) { @needs_spare(seat) }
  }

  replaced = @lines.newest(life)
  is_unused = @lines.is_empty(life, replaced)
  @makers = proof_only(@makers.with_item_at(life, @makers[life] + [@lines.bindings.end]))
  @lines.open(task, life)
  @renamer.add_version(life, task)
  if not is_unused { return none }
  freed = @renamer.retire(life, replaced)
  @lines.forget_versions(life, @renamer.oldest(life))
  freed
}

// Returns the memory for a binding whose task is starting.
pub inline fn Buffers.start(edit self, number: Size, coverage: Coverage) -> Placement {
  proved require number < @lines.seats.size and @lines.seats[number].turn is :admitted
  proved require @lines.moving is none
  proved require @lines.seats[number].version > 0
    or not @renamer.is_absent(@lines.seats[number].life)
  proved require @renamer.own(@lines.seats[number].life) > 0
  spec seat = (old @lines.seats)[number]

  // A read or an update finds what the write before it left, in the order they were written.
  claim if seat.access is not :overwrite {
    is_previous_write(old @lines.seats, number, (old self).last_write(result.slot))
  }

  // Only readers have a slot at the same time.
  claim every other in old @lines.seats {
    if other.turn is :started and @version_of(other).slot == result.slot {
      other.access is :read and seat.access is :read
    }
  }

  // Only an overwrite is renamed.
  claim if result.is_renamed { seat.access is :overwrite }
  claim result.life == seat.life and result.access == seat.access
  claim result.slot == @version_of(seat).slot and result.slot < @renamer.slot_bytes.size
  claim @renamer.slot_bytes[result.slot] == @renamer.sizes[seat.life]
  claim @last_writes
    == if seat.access is :read {
      old @last_writes
    } else {
      (old @last_writes).with_item_at(result.slot, some(number))
    }

  claim @lines.seats == with_turn(old @lines.seats, number, :started)
  claim @lines.moving is none and @has_plan_of(old self)
  claim every life in 0..@renamer.lineages.size {
    (life == seat.life and seat.access is :overwrite)
      or @idle_for(life) == (old self).idle_for(life)
  }

  claim every life in 0..@renamer.lineages.size {
    marks = (old @renamer).marks(life)
    @renamer.marks(life)
      == if life == seat.life and seat.access is :overwrite {
        marks.after(seat.version, (old self).needs_spare(seat), @renamer.own(life))
      } else {
        marks
      }
  }

  Binding { life, version, access, .. } = @binding(number)
  proof if access is not :overwrite { finds_previous_write(self, number) }

  (slot, is_renamed) = if access is :overwrite {
    @renamer.place(life, version, coverage)
  } else {
    (@renamer.slot(life, version), false)
  }

  proof slots_differ(@renamer, life, version)
  @lines.start(number)
  @last_writes = proof_only(
    if access is :read { @last_writes } else { @last_writes.with_item_at(slot, some(number)) }
  )
  Placement { life, access, slot, is_renamed }
}

// Ends a binding's turn. Then call `move_on` for its line, until that has settled.
pub inline fn Buffers.leave(edit self, number: Size) {
  proved require number < @lines.seats.size and @lines.seats[number].turn is :started
  proved require @lines.moving is none
  claim @lines.seats == with_turn(old @lines.seats, number, :done)
    and identical(@renamer, old @renamer)
  claim @lines.is_moving(@lines.seats[number].life, @lines.seats[number].version)

  proof has_memory(self, number)
  @lines.leave(number)
}

pub inline fn Buffers.move_on(edit self, life: Size, version: Size) -> Move {
  proved require @lines.is_moving(life, version)
  claim @has_plan_of(old self)
  claim if result is :admitted(number) {
    (old @lines).is_waiting(number, life, version)
      and @lines.seats == with_turn(old @lines.seats, number, :admitted)
      and @lines.is_moving(life, version)
  } else {
    @lines.seats == old @lines.seats and @lines.moving is none
  }

  claim every other in 0..@renamer.lineages.size {
    (other == life and result is :settled(some(:idle)))
      or @idle_for(other) == (old self).idle_for(other)
  }

  if @lines.admit_next(life, version) is some(number) { return :admitted(number) }
  if not @lines.is_empty(life, version) or version == @lines.newest(life) { return :settled(none) }

  freed = @renamer.retire(life, version)
  @lines.forget_versions(life, @renamer.oldest(life))
  :settled(freed)
}

pub inline fn Buffers.forget_bindings(edit self, before: Size) {
  claim @lines.seats == old @lines.seats and @lines.moving == old @lines.moving
  claim identical(@renamer, old @renamer)

  @lines.forget_bindings(before)
}

// Whether `found` is the last binding before this one that writes to its life, and is done. It's
// none if there's no such binding.
spec fn is_previous_write(seats: [Seat], number: Int, found: Size?) -> Bool {
  require 0 <= number < seats.size

  life = seats[number].life
  last = found else return every earlier in 0..number { not writes_to(seats[earlier], life) }
  last < number
    and writes_to(seats[last], life)
    and seats[last].turn is :done
    and every between in last + 1..number { not writes_to(seats[between], life) }
}

spec fn writes_to(seat: Seat, life: Int) -> Bool { seat.life == life and seat.access is not :read }

spec fn has_written(seat: Seat) -> Bool {
  seat.access is not :read and seat.turn is :started | :done
}

spec fn never_written() -> Size? { none }

spec fn Buffers.last_write(self, slot: Int) -> Size? {
  if 0 <= slot < @last_writes.size { @last_writes[slot] } else { none }
}

spec fn Buffers.version_of(self, seat: Seat) -> Version {
  @renamer.versions(seat.life).get(seat.version) else Version { writer: 0 }
}

pub spec fn Buffers.idle_for(self, life: Int) -> Int? {
  if 0 <= life < @renamer.lineages.size { @renamer.lineages[life].idle_for() } else { none }
}

pub spec fn Buffers.needs_spare(self, seat: Seat) -> Bool { @idle_for(seat.life) != seat.version }

pub spec fn Buffers.may_add(self, task: Int, life: Int, access: Access) -> Bool {
  @lines.moving is none
    and not @renamer.is_over(life)
    and every seat in @lines.seats { may_follow(seat, task, life, access) }
}

// Tasks are added in order. One that has read a life may read it again or overwrite it, and no task
// uses a life twice in any other way.
pub spec fn may_follow(earlier: Seat, task: Int, life: Int, access: Access) -> Bool {
  earlier.task <= task
    and if earlier.task == task and earlier.life == life {
      earlier.access is :read and access is not :update
    }
}

pub spec fn Buffers.has_added(self, before: Buffers, task: Int, life: Int, access: Access) -> Bool {
  count = before.lines.seats.size
  @lines.seats.size == count + 1
    and @lines.seats == before.lines.seats + [@lines.seats[count]]
    and @lines.seats[count].task == task
    and @lines.seats[count].life == life
    and @lines.seats[count].access == access
}

pub spec fn Buffers.has_only_replanned(self, other: Buffers, life: Int) -> Bool {
  identical(@lines, other.lines)
    and @renamer.follows(other.renamer)
    and @renamer.has_lineages_of(other.renamer, but: life)
}

pub spec fn Buffers.has_only_resized(self, other: Buffers) -> Bool {
  identical(@lines, other.lines)
    and identical(@renamer.lineages, other.renamer.lineages)
    and @renamer.budget == other.renamer.budget
    and @renamer.sizes == other.renamer.sizes
}

// Whether a life has one slot of its own for an overwrite, or two if its task reads it first.
pub spec fn Buffers.has_room_for(self, number: Int) -> Bool {
  seat = @lines.seats.get(number) else return false
  @renamer.own(seat.life) >= 1 and every earlier in 0..number {
    if @lines.seats[earlier].task == seat.task and @lines.seats[earlier].life == seat.life {
      @renamer.own(seat.life) >= 2
    }
  }
}

pub spec fn Buffers.has_plan_of(self, other: Buffers) -> Bool {
  @renamer.has_plan_of(other.renamer) and every life in 0..@renamer.sizes.size {
    @renamer.is_over(life) == other.renamer.is_over(life)
      and @renamer.own(life) == other.renamer.own(life)
      and @renamer.granted(life) == other.renamer.granted(life)
  }
}
