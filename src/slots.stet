// The memory behind the slots. A slot gets its memory when a task first needs it, and lends it to
// each task that writes.

import ./picture { Sheet, pixel_bytes }

pub type Memory = Frozen<Sheet>

// Its `bytes` are what the plan gives it.
type Slot { bytes: Size, state: State = :unused }
type State = unused | held(Memory) | lent | freed

pub type Slots {
  slots: List<Slot>,
  // For each slot, the bytes of the sheets that have been made for it since it got its size.
  allocated: ProofOnly<List<Int>>,
}
  claim @allocated.size == @slots.size
  claim every at, slot in @slots {
    0 <= @allocated[at] <= if slot.state is :unused { 0 } else { slot.bytes }
  }
  claim every method except [resize] { @plan() == (old self).plan() }

pub fn Slots.new(plan: [Size]) -> Slots {
  claim result.plan() == plan

  Slots { slots: plan.map(bytes => Slot { bytes }), allocated: proof_only(plan.map(_ => 0)) }
}

// Returns a slot's memory for a task to read.
pub inline fn Slots.share(edit self, slot: Size) -> Memory {
  if @slots[slot].state is :unused { @allocate(slot) }
  :held(memory) =
    @slots[slot].state else panic("no task is given a slot that another is writing to")
  memory
}

// Returns a slot's memory for a task to write to, and then to give back.
pub inline fn Slots.lend(edit self, slot: Size) -> Memory {
  if @slots[slot].state is :unused { @allocate(slot) }
  :held(memory) =
    replace(edit @slots[slot].state, :lent) else panic("no slot has two writers at once")
  memory
}

pub inline fn Slots.give_back(edit self, slot: Size, take memory: Memory) {
  @slots[slot].state = :held(memory)
}

// Follows a plan that's changed for just these slots. One whose size is different frees its memory.
pub fn Slots.resize(edit self, changed: [u32], plan: [Size]) {
  proved require differs_only_at(plan, @plan(), changed)
  claim @plan() == plan

  @allocated = proof_only(@allocated + plan[@slots.size..].map(_ => 0))
  @slots.grow_to(plan.size, Slot { bytes: 0 })
  for done, slot in changed {
    invariant every at in 0..plan.size {
      @slots[at].bytes == plan[at] or any later in done..changed.size { changed[later] == at }
    }

    if @slots[slot].bytes == plan[slot] { continue }
    if @slots[slot].state is :lent { panic("a slot is given up only while it's free") }
    @slots[slot] = Slot { bytes: plan[slot] }
    @allocated = proof_only(@allocated.with_item_at(slot, 0))
  }
}

// Frees the pixels for good. Unlike an unused slot, a freed one is never allocated again.
pub fn Slots.free(edit self) {
  for edit slot in @slots { slot.state = :freed }
}

fn Slots.allocate(edit self, slot: Size) {
  proved require slot < @slots.size and @slots[slot].state is :unused
  claim @slots.size == old @slots.size and @slots[slot].state is :held(_)
  claim Sheet.black.calls.size == 1

  sheet = Sheet.black(@slots[slot].bytes / pixel_bytes)
  @allocated = proof_only(@allocated.with_item_at(slot, @allocated[slot] + sheet.bytes()))
  @slots[slot].state = :held(Frozen.of(sheet))
}

pub spec fn Slots.plan(self) -> [Size] { @slots.map(slot => slot.bytes) }

pub spec fn Slots.allocated_bytes(self) -> Int { @allocated.sum() }

// Whether a plan has all of an earlier one's slots, and any that's new or different is listed.
pub spec fn differs_only_at(plan: [Size], earlier: [Size], changed: [u32]) -> Bool {
  earlier.size <= plan.size and every at in 0..plan.size {
    (at < earlier.size and plan[at] == earlier[at]) or any slot in changed { slot == at }
  }
}

// All the sheets that have been made, and not dropped by `resize`, fit in the plan together.
pub proof fn stays_within_plan(slots: Slots) { claim slots.allocated_bytes() <= slots.plan().sum() }
