// The tasks that use one version of a buffer take their turns in the order they were written. A
// writer has its turn alone, and readers that are next to each other have theirs together.

import ./ring { Ring }
import ./sequence { Access }

// One task's use of a buffer, and the version that it means.
pub data Binding {
  task: Size,
  version: Size,
  // The binding that's waiting behind this one, if any is.
  next: Size = 0,
  buffer: u32,
  access: Access,
}

// Those that are waiting are linked through their bindings, from `first` to `last`.
pub type Line {
  first: Size = 0,
  last: Size = 0,
  waiting: u32 = 0,
  holders: u32 = 0,
  is_writing: Bool = false,
}

pub fn Line.new() -> Line { Line {} }

// The line of a version that has only its writer so far.
pub fn Line.of_writer() -> Line { Line { holders: 1, is_writing: true } }

// Nobody waits unless somebody has the turn.
pub fn Line.is_empty(self) -> Bool { @holders == 0 }

// Adds the newest of the bindings, and returns true if it has to wait.
pub inline fn Line.join(edit self, edit bindings: Ring<Binding>, access: Access) -> Bool {
  if @waiting == 0 and @has_room_for(access) {
    @admit(access)
    return false
  }

  newest = bindings.end - 1
  if @waiting == 0 { @first = newest } else { bindings.at(@last).next = newest }
  @last = newest
  @waiting += 1
  true
}

// Ends a holder's turn, and calls `admitted` with each binding whose turn that begins.
pub inline fn Line.leave(edit self, bindings: Ring<Binding>, admitted: fn(Size, Binding)) {
  @holders -= 1
  while @waiting > 0 {
    binding = bindings.at(@first)
    if not @has_room_for(binding.access) { return }
    @admit(binding.access)
    admitted(@first, binding)
    @first = binding.next
    @waiting -= 1
  }
}

inline fn Line.has_room_for(self, access: Access) -> Bool {
  @holders == 0 or (access is :read and not @is_writing)
}

inline fn Line.admit(edit self, access: Access) {
  @holders += 1
  @is_writing = access is not :read
}
