// The free slots of one size, and which of them a pass should get.
//
// The slot that was freed last is the likeliest to be in a cache. But if its last pass filled it,
// a pass that draws a few rows would have to clear it all, so the two kinds are kept apart.

// How much of its memory a pass draws on.
pub type Coverage = sparse | full

pub type Shelf {
  sparse: List<u32> = [],
  full: List<u32> = [],
  // These take no memory for as long as they stay here.
  untouched: List<u32> = [],
}

pub fn Shelf.new() -> Shelf { Shelf {} }

pub fn Shelf.add_untouched(edit self, slots: [u32]) { @untouched.extend(slots) }

pub inline fn Shelf.put(edit self, slot: u32, coverage: Coverage) { @stack(coverage).push(slot) }

// The shelf mustn't be empty.
pub inline fn Shelf.pick(edit self, coverage: Coverage) -> u32 {
  if @stack(coverage).pop() is some(slot) { return slot }
  @untouched.pop() else @sparse.pop() else @full.pop() else panic("a slot is free")
}

inline fn Shelf.stack(self, coverage: Coverage) -> edit List<u32> {
  if coverage is :full { @full } else { @sparse }
}
