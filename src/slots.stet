// The memory behind the slots. A slot gets its memory when a task first needs it, and lends it to
// each task that writes.

import ./picture { Sheet, pixel_bytes }

pub type Memory = Frozen<Sheet>

// Its `bytes` are what the plan gives it.
type Slot { bytes: Size, state: State = :unused }
type State = unused | held(Memory) | lent

pub type Slots {
  slots: List<Slot>,
  // The bytes of each sheet that has ever been made.
  allocated: ProofOnly<List<Int>> = proof_only([]),
}
  claim @allocated.sum() <= @slots.sum(slot => if slot.state is :unused { 0 } else { slot.bytes })

pub fn Slots.new(plan: [Size]) -> Slots {
  claim result.planned_bytes() == plan.sum()

  Slots { slots: plan.map(bytes => Slot { bytes }) }
}

// Returns a slot's memory for a task to read.
pub inline fn Slots.share(edit self, slot: Size) -> Memory {
  if @slots[slot].state is :unused { @allocate(slot) }
  :held(memory) =
    @slots[slot].state else panic("no task is given a slot that another is writing to")
  memory
}

// Returns a slot's memory for a task to write to, and then to give back.
pub inline fn Slots.lend(edit self, slot: Size) -> Memory {
  if @slots[slot].state is :unused { @allocate(slot) }
  :held(memory) =
    replace(edit @slots[slot].state, :lent) else panic("no slot has two writers at once")
  memory
}

pub inline fn Slots.give_back(edit self, slot: Size, take memory: Memory) {
  @slots[slot].state = :held(memory)
}

// Follows a plan that's changed for just these slots. One whose size is different frees its memory.
pub fn Slots.resize(edit self, changed: [u32], plan: [Size]) {
  @slots.grow_to(plan.size, Slot { bytes: 0 })
  for slot in changed {
    if @slots[slot].bytes == plan[slot] { continue }
    if @slots[slot].state is :lent { panic("a slot is given up only while it's free") }
    @slots[slot] = Slot { bytes: plan[slot] }
  }
}

// Frees the pixels for good.
pub fn Slots.free(edit self) {
  for edit slot in @slots { slot.state = :lent }
}

fn Slots.allocate(edit self, slot: Size) {
  proved require slot < @slots.size and @slots[slot].state is :unused
  claim @slots.size == old @slots.size and @slots[slot].state is :held(_)
  claim Sheet.black.calls.size == 1

  sheet = Sheet.black(@slots[slot].bytes / pixel_bytes)
  @allocated = proof_only(@allocated + [sheet.bytes()])
  @slots[slot].state = :held(Frozen.of(sheet))
}

pub spec fn Slots.planned_bytes(self) -> Int { @slots.sum(slot => slot.bytes) }

// All the sheets that have ever been made fit in the plan together.
pub proof fn stays_within_plan(slots: Slots) {
  claim slots.allocated.sum() <= slots.planned_bytes()
}
