// The tasks that use one version of a buffer take their turns in the order they were written. A
// writer has its turn alone, and readers that are next to each other have theirs together.

import ./ring { Ring }
import ./sequence { Access }

// One task's use of a buffer, and the version that it means.
pub data Binding {
  task: Size,
  version: Size,
  // The binding that's waiting behind this one, if any is.
  next: Size = 0,
  buffer: u32,
  access: Access,
}

// Those that are waiting are linked through their bindings, from `first` to `last`.
type Line {
  first: Size = 0,
  last: Size = 0,
  waiting: u32 = 0,
  holders: u32 = 0,
  is_writing: Bool = false,
}

pub type Lines {
  // They're numbered in the order they were written.
  pub readonly bindings: Ring<Binding> = Ring.new(),
  // For each buffer, a line for each version.
  lines: List<Ring<Line>>,
}

pub fn Lines.new(buffer_count: Size) -> Lines {
  var versions = Ring<Line>.new()
  versions.push(Line {})
  Lines { lines: List.filled(buffer_count, versions) }
}

pub inline fn Lines.newest(self, buffer: Size) -> Size { @lines[buffer].end - 1 }

// Nobody waits unless somebody has the turn.
pub inline fn Lines.is_empty(self, buffer: Size, version: Size) -> Bool {
  @lines[buffer].at(version).holders == 0
}

// Adds an overwrite, which has the first turn at a new version.
pub inline fn Lines.open(edit self, task: Size, buffer: u32) {
  @bindings.push(Binding { task, version: @lines[buffer].end, buffer, access: :overwrite })
  @lines[buffer].push(Line { holders: 1, is_writing: true })
}

// Adds a read or an update of the newest version, and returns true if it has to wait.
pub inline fn Lines.join(edit self, task: Size, buffer: u32, access: Access) -> Bool {
  (number, version) = (@bindings.end, @newest(buffer))
  line = @lines[buffer].at(version)
  (has_queue, last, has_room) = (line.waiting > 0, line.last, line.has_room_for(access))
  @bindings.push(Binding { task, version, buffer, access })
  if not has_queue and has_room {
    @lines[buffer].change(version, (edit joined) => joined.admit(access))
    return false
  }

  if has_queue { @bindings.change(last, (edit ahead) => ahead.next = number) }
  @lines[buffer].change(version, (edit joined) => {
    if not has_queue { joined.first = number }
    joined.last = number
    joined.waiting += 1
  })

  true
}

// Ends a binding's turn. Then call `admit_next` for its line, until that returns none.
pub inline fn Lines.leave(edit self, number: Size) {
  Binding { buffer, version, .. } = @bindings.at(number)
  @lines[buffer].change(version, (edit line) => line.holders -= 1)
}

// Returns the next binding whose turn begins.
pub inline fn Lines.admit_next(edit self, buffer: Size, version: Size) -> Size? {
  line = @lines[buffer].at(version)
  if line.waiting == 0 { return none }
  number = line.first
  Binding { access, next, .. } = @bindings.at(number)
  if not line.has_room_for(access) { return none }
  @lines[buffer].change(version, (edit moved) => {
    moved.admit(access)
    moved.first = next
    moved.waiting -= 1
  })

  number
}

pub inline fn Lines.forget_bindings(edit self, before: Size) { @bindings.drop_before(before) }

pub inline fn Lines.forget_versions(edit self, buffer: Size, before: Size) {
  @lines[buffer].drop_before(before)
}

inline fn Line.has_room_for(self, access: Access) -> Bool {
  @holders == 0 or (access is :read and not @is_writing)
}

inline fn Line.admit(edit self, access: Access) {
  @holders += 1
  @is_writing = access is not :read
}
