// Gives each use of a buffer its turn and its memory. It joins the lines, which say when a version
// may be used, with the renamer, which says where it is.

import ./budget { Share }
import ./line { Binding, Lines }
import ./renamer { Freed, Renamer }
import ./sequence { Access }
import ./shelf { Coverage }

// Where a binding's pixels are. It's renamed if an earlier version of the buffer is still in use.
pub data Placement { buffer: Size, access: Access, slot: Size, is_renamed: Bool }

// What happens next in a line that a binding has left. One that has settled may have freed a slot.
pub type Move = admitted(Size) | settled(Freed?)

pub type Buffers { pub readonly lines: Lines, pub readonly renamer: Renamer }

pub fn Buffers.new(shares: [Share]) -> Buffers {
  Buffers { lines: Lines.new(shares.size), renamer: Renamer.new(shares) }
}

pub inline fn Buffers.binding(self, number: Size) -> read Binding { @lines.bindings.at(number) }

// Adds a read or an update, and returns true if it has to wait.
pub inline fn Buffers.join(edit self, task: Size, buffer: u32, access: Access) -> Bool {
  @lines.join(task, buffer, access)
}

// Adds an overwrite, which never waits for a turn. If the version that it replaces is unused, that
// one's slot is freed.
pub inline fn Buffers.overwrite(edit self, task: Size, buffer: u32) -> Freed? {
  replaced = @lines.newest(buffer)
  is_unused = @lines.is_empty(buffer, replaced)
  @lines.open(task, buffer)
  @renamer.add_version(buffer, task)
  if not is_unused { return none }
  freed = @renamer.retire(buffer, replaced)
  @lines.forget_versions(buffer, @renamer.oldest(buffer))
  freed
}

// Returns the memory for a binding whose task is starting.
pub inline fn Buffers.start(edit self, number: Size, coverage: Coverage) -> Placement {
  Binding { buffer, version, access, .. } = @binding(number)
  (slot, is_renamed) = if access is :overwrite {
    @renamer.place(buffer, version, coverage)
  } else {
    (@renamer.slot(buffer, version), false)
  }

  Placement { buffer, access, slot, is_renamed }
}

// Ends a binding's turn. Then call `move_on` for its line, until that has settled.
pub inline fn Buffers.leave(edit self, number: Size) { @lines.leave(number) }

pub inline fn Buffers.move_on(edit self, buffer: Size, version: Size) -> Move {
  if @lines.admit_next(buffer, version) is some(number) { return :admitted(number) }
  if not @lines.is_empty(buffer, version) { return :settled(none) }
  if version == @lines.newest(buffer) {
    @renamer.note_unused(buffer)
    return :settled(none)
  }

  freed = @renamer.retire(buffer, version)
  @lines.forget_versions(buffer, @renamer.oldest(buffer))
  :settled(freed)
}

// Says that no more tasks will use a buffer.
pub fn Buffers.end_buffer(edit self, buffer: Size) {
  @renamer.end_buffer(buffer)
  if @lines.is_empty(buffer, @lines.newest(buffer)) { @renamer.note_unused(buffer) }
}

pub inline fn Buffers.forget_bindings(edit self, before: Size) { @lines.forget_bindings(before) }
