// The tasks that use one version of a buffer take their turns in the order they were written. A
// writer has its turn alone, and readers that are next to each other have theirs together.

import ./ring { Ring }
import ./sequence { Access }

// One task's use of a buffer, and the version that it means.
pub data Binding {
  task: Size,
  buffer: Size,
  version: Size,
  access: Access,
  is_renamed: Bool = false,
  // The binding that's waiting behind this one.
  next: Size? = none,
}

// Those that are waiting are linked through their bindings, from `first` to `last`.
pub type Line { holders: Size = 0, is_writing: Bool = false, first: Size? = none, last: Size = 0 }

pub fn Line.new() -> Line { Line {} }

// Nobody waits unless somebody has the turn.
pub fn Line.is_empty(self) -> Bool { @holders == 0 }

// Adds the newest of the bindings, and returns true if it has to wait.
pub inline fn Line.join(edit self, edit bindings: Ring<Binding>, access: Access) -> Bool {
  if @first is none and @has_room_for(access) {
    @admit(access)
    return false
  }

  newest = bindings.end - 1
  if @first is none { @first = newest } else { bindings.at(@last).next = newest }
  @last = newest
  true
}

pub inline fn Line.leave(edit self) { @holders -= 1 }

// Returns a binding whose turn has come. After a holder leaves, call this until there's none.
pub inline fn Line.admit_next(edit self, bindings: Ring<Binding>) -> Size? {
  first = try @first
  binding = bindings.at(first)
  if not @has_room_for(binding.access) { return none }
  @admit(binding.access)
  @first = binding.next
  first
}

inline fn Line.has_room_for(self, access: Access) -> Bool {
  @holders == 0 or (access is :read and not @is_writing)
}

inline fn Line.admit(edit self, access: Access) {
  @holders += 1
  @is_writing = access is not :read
}
