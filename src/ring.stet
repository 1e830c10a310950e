// A queue whose items keep their numbers, counted from the first that was ever pushed. It's for
// tasks and versions, which are looked up by number far more often than they're added.

pub type Ring<T: Copy + Owned> {
  // Its size is a power of two, and item n is at n modulo that.
  items: List<T> = [],
  pub readonly start: Size = 0,
  pub readonly end: Size = 0,
}

pub fn Ring.new() -> Ring<T> { Ring {} }

pub fn Ring.is_empty(self) -> Bool { @start == @end }

pub inline fn Ring.at(self, number: Size) -> read T {
  require @start <= number < @end

  @items[number & (@items.size - 1)]
}

pub inline fn Ring.change(edit self, number: Size, change: fn(edit T)) {
  require @start <= number < @end

  change(edit @items[number & (@items.size - 1)])
}

pub inline fn Ring.push(edit self, take item: T) {
  if @end - @start == @items.size { @grow(item) }
  @items[@end & (@items.size - 1)] = item
  @end += 1
}

// Copies the items that come before this number.
pub fn Ring.before(self, number: Size) -> List<T> {
  List.filled_by(number - @start, at => copy @at(@start + at))
}

pub fn Ring.drop_before(edit self, number: Size) {
  require @start <= number <= @end

  @start = number
}

// Both halves of a doubled ring begin the same, so each item is where the new size looks for it.
fn Ring.grow(edit self, filler: T) {
  @items = if @items.is_empty() { [filler] } else { @items.repeat(2) }
}
