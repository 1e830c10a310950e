// A queue whose items keep their numbers, counted from the first that was ever pushed. It's for
// tasks and versions, which are looked up by number far more often than they're added.

pub type Ring<T: Copy + Owned> {
  // Its size is a power of two, and item n is at n modulo that.
  items: List<T> = [],
  pub readonly start: Size = 0,
  pub readonly end: Size = 0,
  // Every item that was ever pushed, by its number, even those that have been dropped.
  pub readonly all: ProofOnly<List<T>> = proof_only([]),
}
  claim @start <= @end and @end == @all.size and @end - @start <= @items.size
  claim @items.size == 0 or is_power_of_two(@items.size)
  claim every number in @start..@end {
    identical(@items[place_of(number, @items.size)], @all[number])
  }

pub fn Ring.new() -> Ring<T> {
  claim result.end == 0

  Ring {}
}

pub fn Ring.is_empty(self) -> Bool { @start == @end }

pub inline fn Ring.at(self, number: Size) -> read T {
  require @start <= number < @end
  claim identical(result, @all[number])

  @items[number & (@items.size - 1)]
}

pub inline fn Ring.change(edit self, number: Size, change: fn(edit T)) {
  require @start <= number < @end

  proof places_differ(@start, @end, number, @items.size)
  change(edit @items[number & (@items.size - 1)])
  @all = proof_only(@all.with_item_at(number, @items[place_of(number, @items.size)]))
}

pub inline fn Ring.push(edit self, take item: T) {
  claim identical(@all, old @all + [item]) and @start == old @start

  if @end - @start == @items.size { @grow(item) }
  proof places_differ(@start, @end + 1, @end, @items.size)
  @all = proof_only(@all + [item])
  @items[@end & (@items.size - 1)] = item
  @end += 1
}

// Copies the items that come before this number.
pub fn Ring.before(self, number: Size) -> List<T> {
  List.filled_by(number - @start, at => copy @at(@start + at))
}

pub fn Ring.drop_before(edit self, number: Size) {
  require @start <= number <= @end
  claim identical(@all, old @all) and @start == number

  @start = number
}

// Both halves of a doubled ring begin the same, so each item is where the new size looks for it.
fn Ring.grow(edit self, filler: T) {
  claim identical(@all, old @all) and @start == old @start and @items.size > old @items.size

  proof if @items.size > 0 { doubling(@start, @end, @items.size) }
  @items = if @items.is_empty() { [filler] } else { @items.repeat(2) }
}

spec fn is_power_of_two(size: Int) -> Bool { 0 < size < 1 << 62 and (size & (size - 1)) == 0 }

spec fn place_of(number: Int, size: Int) -> Int {
  claim 0 <= result and (size <= 0 or result < size)

  if 0 <= number < 1 << 62 and 0 < size < 1 << 62 { number & (size - 1) } else { 0 }
}

// No two items of a ring have the same place.
proof fn places_differ(start: Int, end: Int, number: Int, size: Int) {
  require 0 <= start <= number < end < 1 << 62, end - start <= size, is_power_of_two(size)
  claim every other in start..end {
    other == number or place_of(other, size) != place_of(number, size)
  } by {
    two_places(other, number, size)
  }
}

proof fn two_places(a: Int, b: Int, size: Int) {
  require 0 <= a < 1 << 62, 0 <= b < 1 << 62, is_power_of_two(size), a - b < size, b - a < size
  claim a == b or (a & (size - 1)) != (b & (size - 1)) by bits
}

proof fn doubling(start: Int, end: Int, size: Int) {
  require 0 <= start, end < 1 << 62, is_power_of_two(size), size < 1 << 60
  claim is_power_of_two(2 * size) by bits
  claim every number in start..end {
    place_of(number, 2 * size) == place_of(number, size)
      or place_of(number, 2 * size) == place_of(number, size) + size
  }
}
