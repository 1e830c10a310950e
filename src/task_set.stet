// A set of tasks' numbers, with a bit for each. The numbers grow forever, but those in the set at
// any one time are close together, and only that stretch takes memory.

const word_bits = 64

pub type TaskSet {
  // Its size is a power of two, and word n is at n modulo that.
  words: List<u64> = [0],
  count: Size = 0,
  // Unless the set is empty, it has nothing outside these two words and those between them.
  low: Size = 0,
  high: Size = 0,
}

pub fn TaskSet.new() -> TaskSet { TaskSet {} }

pub fn TaskSet.is_empty(self) -> Bool { @count == 0 }

// The task mustn't be in the set already.
pub inline fn TaskSet.add(edit self, task: Size) {
  word = task / word_bits
  if @count == 0 {
    (@low, @high) = (word, word)
  } else if word < @low or word > @high {
    @reach(word)
  }

  @word(word) |= bit_of(task)
  @count += 1
}

// The task has to be in the set.
pub inline fn TaskSet.remove(edit self, task: Size) {
  @word(task / word_bits) &= ~bit_of(task)
  @count -= 1
}

// This edits the set only to remember where it begins.
pub inline fn TaskSet.first(edit self) -> Size? {
  if @count == 0 { return none }
  while @word(@low) == 0 { @low += 1 }
  @low * word_bits + @word(@low).trailing_zeros()
}

inline fn TaskSet.word(self, word: Size) -> edit u64 { @words[word & (@words.size - 1)] }

fn TaskSet.reach(edit self, word: Size) {
  if word > @high { _ = @first() }
  (low, high) = (min(@low, word), max(@high, word))
  if high - low >= @words.size {
    var words = List.filled(1 << (high - low).bit_width(), u64(0))
    for at in @low..=@high { words[at & (words.size - 1)] = @word(at) }
    @words = words
  }

  (@low, @high) = (low, high)
}

fn bit_of(task: Size) -> u64 { u64(1) << (task % word_bits) }

pub inline fn earlier(a: Size?, b: Size?) -> Size? {
  one = a else return b
  min(one, b else one)
}
