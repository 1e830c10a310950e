// The tasks that use one version of a buffer take their turns in the order they were written. A
// writer has its turn alone, and readers that are next to each other have theirs together.

import ./ring { Ring }
import ./sequence { Access }

// One task's use of a buffer, and the version that it means.
pub data Binding {
  task: Size,
  version: Size,
  // The binding that's waiting behind this one, if any is.
  next: Size = 0,
  buffer: u32,
  access: Access,
}

// Those that are waiting are linked through their bindings, from `first` to `last`.
type Line {
  first: Size = 0,
  last: Size = 0,
  waiting: u32 = 0,
  holders: u32 = 0,
  is_writing: Bool = false,
}

// What proofs know of a binding. It has its turn from when it's admitted until it's done.
pub data Seat { task: Size, buffer: Size, version: Size, access: Access, turn: Turn }
pub type Turn = waiting | admitted | started | done

pub type Lines {
  // They're numbered in the order they were written.
  pub readonly bindings: Ring<Binding> = Ring.new(),
  // For each buffer, a line for each version.
  lines: List<Ring<Line>>,
  // There's one for each binding that there has ever been.
  pub readonly seats: ProofOnly<List<Seat>> = proof_only([]),
  // The buffer and version whose line has been left, and hasn't yet moved up.
  pub readonly moving: ProofOnly<(Size, Size)?> = proof_only(none),
}
  // A binding gets its turn only when each earlier one that it clashes with is done.
  claim every later in 0..@seats.size {
    every earlier in 0..later {
      if @seats[earlier].shares_line(@seats[later]) and @seats[later].turn is not :waiting {
        @seats[earlier].turn is not :waiting
          and (@seats[earlier].turn is :done or not @seats[earlier].clashes(@seats[later]))
      }
    }
  }
  // Each overwrite begins a version, which comes after those of all earlier bindings.
  claim every later in 0..@seats.size {
    every earlier in 0..later {
      if @seats[earlier].buffer == @seats[later].buffer {
        @seats[earlier].version + Int(@seats[later].access is :overwrite) <= @seats[later].version
      }
    }
  }
  // The bindings and the lines agree with the seats.
  claim every buffer in 0..@lines.size { @lines[buffer].end >= 1 }
  claim @seats.size == @bindings.end
  claim every number in 0..@seats.size { @seats[number].describes(@bindings.all[number]) }
  claim every seat in @seats {
    seat.buffer < @lines.size and seat.version < @lines[seat.buffer].end
  }
  claim every buffer in 0..@lines.size {
    every version in 0..@lines[buffer].end {
      @line(buffer, version).holders == @seats.count(seat => seat.holds(buffer, version))
    }
  }
  claim every buffer in 0..@lines.size {
    every version in 0..@lines[buffer].end {
      @line(buffer, version).waiting == @seats.count(seat => seat.waits_for(buffer, version))
    }
  }
  claim every seat in @seats {
    if seat.turn is :admitted | :started { @line_of(seat).is_writing == (seat.access is not :read) }
  }
  // The links go through all of those that are waiting, in order.
  claim every buffer in 0..@lines.size {
    every version in 0..@lines[buffer].end {
      if @line(buffer, version).waiting > 0 {
        @is_waiting(@line(buffer, version).first, buffer, version)
          and @is_waiting(@line(buffer, version).last, buffer, version)
      }
    }
  }
  claim every number, seat in @seats {
    if seat.turn is :waiting {
      @line_of(seat).first <= number <= @line_of(seat).last
        and (number == @line_of(seat).last
          or (number < @bindings.all[number].next
            and @is_waiting(@bindings.all[number].next, seat.buffer, seat.version)))
    }
  }
  claim every later in 0..@seats.size {
    every earlier in 0..later {
      if @seats[earlier].turn is :waiting and @seats[earlier].shares_line(@seats[later]) {
        @bindings.all[earlier].next <= later
      }
    }
  }
  // The first that's waiting has no room.
  claim every number, seat in @seats {
    if seat.turn is :waiting
        and @line_of(seat).first == number
        and not @is_moving(seat.buffer, seat.version) {
      not @line_of(seat).has_room_for(seat.access)
    }
  }

pub fn Lines.new(buffer_count: Size) -> Lines {
  claim result.seats.is_empty() and result.moving is none and result.buffer_count() == buffer_count
  claim every buffer in 0..buffer_count { result.version_count(buffer) == 1 }

  var versions = Ring<Line>.new()
  versions.push(Line {})
  Lines { lines: List.filled(buffer_count, versions) }
}

pub inline fn Lines.newest(self, buffer: Size) -> Size {
  claim buffer < @buffer_count() and result == @version_count(buffer) - 1

  @lines[buffer].end - 1
}

// Nobody waits unless somebody has the turn.
pub inline fn Lines.is_empty(self, buffer: Size, version: Size) -> Bool {
  proved require @moving is none
  claim buffer < @buffer_count() and version < @version_count(buffer)
  claim result == are_done(@seats, buffer, version)

  proof if buffer < @lines.size and version < @lines[buffer].end {
    empty_line(self, buffer, version)
  }

  @lines[buffer].at(version).holders == 0
}

// Adds an overwrite, which has the first turn at a new version.
pub inline fn Lines.open(edit self, task: Size, buffer: u32) {
  claim buffer < @buffer_count()
    and @buffer_count() == old @buffer_count()
    and @moving == old @moving
  claim every other in 0..@buffer_count() {
    @version_count(other) == (old self).version_count(other) + Int(other == buffer)
  }

  claim @seats
    == old @seats + [
      Seat { task, buffer, version: (old @lines)[buffer].end, access: :overwrite, turn: :admitted },
    ]

  spec before = self
  version = @lines[buffer].end
  proof count_range(@seats, seat => seat.holds(buffer, before.version_count(buffer)))
  proof count_range(@seats, seat => seat.waits_for(buffer, before.version_count(buffer)))
  @seats = proof_only(
    @seats + [Seat { task, buffer, version: version, access: :overwrite, turn: :admitted }]
  )
  @bindings.push(Binding { task, version, buffer, access: :overwrite })
  @lines[buffer].push(Line { holders: 1, is_writing: true })
}

// Adds a read or an update of the newest version, and returns true if it has to wait.
pub inline fn Lines.join(edit self, task: Size, buffer: u32, access: Access) -> Bool {
  proved require access is not :overwrite and @moving is none
  claim buffer < @buffer_count() and @has_versions_of(old self) and @moving is none
  claim @seats
    == old @seats + [
      Seat {
        task,
        buffer,
        version: (old self).newest(buffer),
        access,
        turn: if result { :waiting } else { :admitted },
      },
    ]

  (number, version) = (@bindings.end, @newest(buffer))
  line = @lines[buffer].at(version)
  (has_queue, last, has_room) = (line.waiting > 0, line.last, line.has_room_for(access))
  proof count_range(@seats, seat => seat.holds(buffer, version))
  proof count_range(@seats, seat => seat.waits_for(buffer, version))
  @bindings.push(Binding { task, version, buffer, access })
  if not has_queue and has_room {
    @seats = proof_only(@seats + [Seat { task, buffer, version, access, turn: :admitted }])
    @lines[buffer].change(version, (edit joined) => joined.admit(access))
    return false
  }

  @seats = proof_only(@seats + [Seat { task, buffer, version, access, turn: :waiting }])
  if has_queue { @bindings.change(last, (edit ahead) => ahead.next = number) }
  @lines[buffer].change(version, (edit joined) => {
    if not has_queue { joined.first = number }
    joined.last = number
    joined.waiting += 1
  })

  true
}

// This is only for proofs, which tell a binding that has its memory from one that may have it.
pub inline fn Lines.start(edit self, number: Size) {
  proved require number < @seats.size and @seats[number].turn is :admitted
  claim @seats == with_turn(old @seats, number, :started)
  claim @has_versions_of(old self) and @moving == old @moving

  @seats = proof_only(with_turn(@seats, number, :started))
}

// Ends a binding's turn. Then call `admit_next` for its line, until that returns none.
pub inline fn Lines.leave(edit self, number: Size) {
  proved require number < @seats.size and @seats[number].turn is :started and @moving is none
  claim @seats == with_turn(old @seats, number, :done) and @has_versions_of(old self)
  claim @is_moving(@seats[number].buffer, @seats[number].version)

  Binding { buffer, version, .. } = @bindings.at(number)
  @seats = proof_only(with_turn(@seats, number, :done))
  @moving = proof_only(some((Size(buffer), version)))
  @lines[buffer].change(version, (edit line) => line.holders -= 1)
}

// Returns the next binding whose turn begins.
pub inline fn Lines.admit_next(edit self, buffer: Size, version: Size) -> Size? {
  proved require @is_moving(buffer, version)
  claim @has_versions_of(old self)
  claim if result is some(number) {
    (old self).is_waiting(number, buffer, version)
      and @seats == with_turn(old @seats, number, :admitted)
      and @moving == old @moving
  } else {
    @seats == old @seats and @moving is none
  }

  proof count_range(@seats, seat => seat.holds(buffer, version))
  proof count_range(@seats, seat => seat.waits_for(buffer, version))
  line = @lines[buffer].at(version)
  if line.waiting == 0 {
    @moving = proof_only(none)
    return none
  }

  number = line.first
  Binding { access, next, .. } = @bindings.at(number)
  if not line.has_room_for(access) {
    @moving = proof_only(none)
    return none
  }

  @seats = proof_only(with_turn(@seats, number, :admitted))
  @lines[buffer].change(version, (edit moved) => {
    moved.admit(access)
    moved.first = next
    moved.waiting -= 1
  })

  proof count_range(@seats, seat => seat.waits_for(buffer, version))
  number
}

pub inline fn Lines.forget_bindings(edit self, before: Size) {
  claim @seats == old @seats and @moving == old @moving and @has_versions_of(old self)

  @bindings.drop_before(before)
}

pub inline fn Lines.forget_versions(edit self, buffer: Size, before: Size) {
  claim @seats == old @seats and @moving == old @moving and @has_versions_of(old self)

  @lines[buffer].drop_before(before)
}

inline fn Line.has_room_for(self, access: Access) -> Bool {
  @holders == 0 or (access is :read and not @is_writing)
}

inline fn Line.admit(edit self, access: Access) {
  @holders += 1
  @is_writing = access is not :read
}

pub spec fn Lines.buffer_count(self) -> Int { @lines.size }

pub spec fn Lines.version_count(self, buffer: Int) -> Int {
  if 0 <= buffer < @lines.size { @lines[buffer].end } else { 0 }
}

pub spec fn Lines.has_versions_of(self, other: Lines) -> Bool {
  @buffer_count() == other.buffer_count()
    and every buffer in 0..@buffer_count() { @version_count(buffer) == other.version_count(buffer) }
}

pub spec fn Lines.is_moving(self, buffer: Int, version: Int) -> Bool {
  @moving is some(line) and line.0 == buffer and line.1 == version
}

pub spec fn Lines.is_waiting(self, number: Int, buffer: Int, version: Int) -> Bool {
  0 <= number < @seats.size and @seats[number].waits_for(buffer, version)
}

spec fn Lines.line(self, buffer: Int, version: Int) -> Line {
  require 0 <= buffer < @lines.size, 0 <= version < @lines[buffer].all.size

  @lines[buffer].all[version]
}

spec fn Lines.line_of(self, seat: Seat) -> Line {
  require seat.buffer < @lines.size, seat.version < @lines[seat.buffer].all.size

  @lines[seat.buffer].all[seat.version]
}

pub spec fn Seat.is_in(self, buffer: Int, version: Int) -> Bool {
  @buffer == buffer and @version == version
}

pub spec fn Seat.shares_line(self, other: Seat) -> Bool { @is_in(other.buffer, other.version) }

pub spec fn Seat.clashes(self, other: Seat) -> Bool {
  @access is not :read or other.access is not :read
}

spec fn Seat.holds(self, buffer: Int, version: Int) -> Bool {
  @is_in(buffer, version) and @turn is :admitted | :started
}

pub spec fn Seat.waits_for(self, buffer: Int, version: Int) -> Bool {
  @is_in(buffer, version) and @turn is :waiting
}

pub spec fn Seat.describes(self, binding: Binding) -> Bool {
  @task == binding.task and @is_in(binding.buffer, binding.version) and @access == binding.access
}

// Whether every binding of a version is done.
pub spec fn are_done(seats: [Seat], buffer: Int, version: Int) -> Bool {
  every seat in seats {
    if seat.is_in(buffer, version) { seat.turn is :done }
  }
}

pub spec fn with_turn(seats: [Seat], number: Int, turn: Turn) -> [Seat] {
  require 0 <= number < seats.size

  seats.with_item_at(number, Seat { ..seats[number], turn })
}

// A binding waits only while an earlier one that it clashes with isn't done.
pub proof fn waits_for_a_reason(lines: Lines, number: Int) {
  require lines.moving is none, 0 <= number < lines.seats.size, lines.seats[number].turn is :waiting

  spec seats = lines.seats
  spec seat = seats[number]
  claim any earlier in 0..number {
    seats[earlier].shares_line(seat)
      and seats[earlier].clashes(seat)
      and seats[earlier].turn is not :done
  }

  prove lines.is_waiting(lines.line_of(seat).first, seat.buffer, seat.version)
}

proof fn empty_line(lines: Lines, buffer: Int, version: Int) {
  require lines.moving is none,
    0 <= buffer < lines.lines.size,
    0 <= version < lines.lines[buffer].end
  claim (lines.line(buffer, version).holders == 0) == are_done(lines.seats, buffer, version)
}
