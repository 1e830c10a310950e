// The free slots of one size, and which of them a pass should get.
//
// The slot that was freed last is the likeliest to be in a cache. But if its last pass filled it, a
// pass that draws a few rows would have to clear it all, so the two kinds are kept apart.

// How much of its memory a pass draws on.
pub type Coverage = sparse | full

pub type Shelf {
  sparse: List<u32> = [],
  full: List<u32> = [],
  // No pass has had these since they were granted, so most take no memory while they stay here.
  untouched: List<u32> = [],
}

pub fn Shelf.new() -> Shelf {
  claim result.size() == 0 and every slot: u32 { result.count_of(slot) == 0 }

  Shelf {}
}

pub fn Shelf.add_untouched(edit self, slot: u32) {
  claim @has_one_more_than(old self, slot)

  @untouched.push(slot)
}

pub inline fn Shelf.put(edit self, slot: u32, coverage: Coverage) {
  claim @has_one_more_than(old self, slot)

  @stack(coverage).push(slot)
}

pub inline fn Shelf.pick(edit self, coverage: Coverage) -> u32 {
  proved require @size() > 0
  claim (old self).has_one_more_than(self, result)
  claim never panics

  if @stack(coverage).pop() is some(slot) { return slot }
  @pick_any()
}

pub inline fn Shelf.pick_any(edit self) -> u32 {
  proved require @size() > 0
  claim (old self).has_one_more_than(self, result)
  claim never panics

  @untouched.pop() else @sparse.pop() else @full.pop() else panic("a slot is free")
}

inline fn Shelf.stack(self, coverage: Coverage) -> edit List<u32> {
  if coverage is :full { @full } else { @sparse }
}

pub spec fn Shelf.size(self) -> Int { @sparse.size + @full.size + @untouched.size }

pub spec fn Shelf.count_of(self, slot: u32) -> Int {
  opaque

  claim result >= 0

  @sparse.count_of(slot) + @full.count_of(slot) + @untouched.count_of(slot)
}

pub spec fn Shelf.has_one_more_than(self, other: Shelf, slot: u32) -> Bool {
  @size() == other.size() + 1
    and @count_of(slot) == other.count_of(slot) + 1
    and every any_slot: u32 {
      any_slot == slot or @count_of(any_slot) == other.count_of(any_slot)
    }
}
