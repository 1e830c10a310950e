// The tasks that use one version of a life take their turns in the order they were written. A
// writer has its turn alone, and readers that are next to each other have theirs together.

import ./ring { Ring }
import ./sequence { Access }

// One task's use of a life, and the version that it means.
pub data Binding {
  task: Size,
  version: Size,
  // The binding that's waiting behind this one, if any is.
  next: Size = 0,
  life: u32,
  access: Access,
}

// Those that are waiting are linked through their bindings, from `first` to `last`.
type Line {
  first: Size = 0,
  last: Size = 0,
  waiting: u32 = 0,
  holders: u32 = 0,
  is_writing: Bool = false,
}

// What proofs know of a binding. It has its turn from when it's admitted until it's done.
pub data Seat { task: Size, life: Size, version: Size, access: Access, turn: Turn }
pub type Turn = waiting | admitted | started | done

pub type Lines {
  // They're numbered in the order they were written.
  pub readonly bindings: Ring<Binding> = Ring.new(),
  // For each life, a line for each version.
  lines: List<Ring<Line>>,
  // There's one for each binding that there has ever been.
  pub readonly seats: ProofOnly<List<Seat>> = proof_only([]),
  // The life and version whose line has been left, and hasn't yet moved up.
  pub readonly moving: ProofOnly<(Size, Size)?> = proof_only(none),
}
  // A binding gets its turn only when each earlier one that it clashes with is done.
  claim every later in 0..@seats.size {
    every earlier in 0..later {
      if @seats[earlier].shares_line(@seats[later]) and @seats[later].turn is not :waiting {
        @seats[earlier].turn is not :waiting
          and (@seats[earlier].turn is :done or not @seats[earlier].clashes(@seats[later]))
      }
    }
  }
  // Each overwrite begins a version, which comes after those of all earlier bindings.
  claim every later in 0..@seats.size {
    every earlier in 0..later {
      if @seats[earlier].life == @seats[later].life {
        @seats[earlier].version + Int(@seats[later].access is :overwrite) <= @seats[later].version
      }
    }
  }
  // The bindings and the lines agree with the seats.
  claim every life in 0..@lines.size { @lines[life].end >= 1 }
  claim @seats.size == @bindings.end
  claim every number in 0..@seats.size { @seats[number].describes(@bindings.all[number]) }
  claim every seat in @seats {
    seat.life < @lines.size and seat.version < @lines[seat.life].end
  }
  claim every life in 0..@lines.size {
    every version in 0..@lines[life].end {
      @line(life, version).holders == @seats.count(seat => seat.holds(life, version))
    }
  }
  claim every life in 0..@lines.size {
    every version in 0..@lines[life].end {
      @line(life, version).waiting == @seats.count(seat => seat.waits_for(life, version))
    }
  }
  claim every seat in @seats {
    if seat.turn is :admitted | :started { @line_of(seat).is_writing == (seat.access is not :read) }
  }
  // The links go through all of those that are waiting, in order.
  claim every life in 0..@lines.size {
    every version in 0..@lines[life].end {
      if @line(life, version).waiting > 0 {
        @is_waiting(@line(life, version).first, life, version)
          and @is_waiting(@line(life, version).last, life, version)
      }
    }
  }
  claim every number, seat in @seats {
    if seat.turn is :waiting {
      @line_of(seat).first <= number <= @line_of(seat).last
        and (number == @line_of(seat).last
          or (number < @bindings.all[number].next
            and @is_waiting(@bindings.all[number].next, seat.life, seat.version)))
    }
  }
  claim every later in 0..@seats.size {
    every earlier in 0..later {
      if @seats[earlier].turn is :waiting and @seats[earlier].shares_line(@seats[later]) {
        @bindings.all[earlier].next <= later
      }
    }
  }
  // The first that's waiting has no room.
  claim every number, seat in @seats {
    if seat.turn is :waiting
        and @line_of(seat).first == number
        and not @is_moving(seat.life, seat.version) {
      not @line_of(seat).has_room_for(seat.access)
    }
  }

pub fn Lines.new(life_count: Size) -> Lines {
  claim result.seats.is_empty() and result.moving is none and result.life_count() == life_count
  claim every life in 0..life_count { result.version_count(life) == 1 }

  var versions = Ring<Line>.new()
  versions.push(Line {})
  Lines { lines: List.filled(life_count, versions) }
}

pub inline fn Lines.newest(self, life: Size) -> Size {
  claim life < @life_count() and result == @version_count(life) - 1

  @lines[life].end - 1
}

// Nobody waits unless somebody has the turn.
pub inline fn Lines.is_empty(self, life: Size, version: Size) -> Bool {
  proved require @moving is none
  claim life < @life_count() and version < @version_count(life)
  claim result == are_done(@seats, life, version)

  proof if life < @lines.size and version < @lines[life].end { empty_line(self, life, version) }

  @lines[life].at(version).holders == 0
}

// Adds an overwrite, which has the first turn at a new version.
pub inline fn Lines.open(edit self, task: Size, life: u32) {
  claim life < @life_count() and @life_count() == old @life_count() and @moving == old @moving
  claim every other in 0..@life_count() {
    @version_count(other) == (old self).version_count(other) + Int(other == life)
  }

  claim @seats
    == old @seats
      + [Seat { task, life, version: (old @lines)[life].end, access: :overwrite, turn: :admitted }]

  spec before = self
  version = @lines[life].end
  proof count_range(@seats, seat => seat.holds(life, before.version_count(life)))
  proof count_range(@seats, seat => seat.waits_for(life, before.version_count(life)))
  @seats = proof_only(
    @seats + [Seat { task, life, version: version, access: :overwrite, turn: :admitted }]
  )
  @bindings.push(Binding { task, version, life, access: :overwrite })
  @lines[life].push(Line { holders: 1, is_writing: true })
}

// Adds a read or an update of the newest version, and returns true if it has to wait.
pub inline fn Lines.join(edit self, task: Size, life: u32, access: Access) -> Bool {
  proved require access is not :overwrite and @moving is none
  claim life < @life_count() and @has_versions_of(old self) and @moving is none
  claim @seats
    == old @seats + [
      Seat {
        task,
        life,
        version: (old self).newest(life),
        access,
        turn: if result { :waiting } else { :admitted },
      },
    ]

  (number, version) = (@bindings.end, @newest(life))
  line = @lines[life].at(version)
  (has_queue, last, has_room) = (line.waiting > 0, line.last, line.has_room_for(access))
  proof count_range(@seats, seat => seat.holds(life, version))
  proof count_range(@seats, seat => seat.waits_for(life, version))
  @bindings.push(Binding { task, version, life, access })
  if not has_queue and has_room {
    @seats = proof_only(@seats + [Seat { task, life, version, access, turn: :admitted }])
    @lines[life].change(version, (edit joined) => joined.admit(access))
    return false
  }

  @seats = proof_only(@seats + [Seat { task, life, version, access, turn: :waiting }])
  if has_queue { @bindings.change(last, (edit ahead) => ahead.next = number) }
  @lines[life].change(version, (edit joined) => {
    if not has_queue { joined.first = number }
    joined.last = number
    joined.waiting += 1
  })

  true
}

// This is only for proofs, which tell a binding that has its memory from one that may have it.
pub inline fn Lines.start(edit self, number: Size) {
  proved require number < @seats.size and @seats[number].turn is :admitted
  claim @seats == with_turn(old @seats, number, :started)
  claim @has_versions_of(old self) and @moving == old @moving

  @seats = proof_only(with_turn(@seats, number, :started))
}

// Ends a binding's turn. Then call `admit_next` for its line, until that returns none.
pub inline fn Lines.leave(edit self, number: Size) {
  proved require number < @seats.size and @seats[number].turn is :started and @moving is none
  claim @seats == with_turn(old @seats, number, :done) and @has_versions_of(old self)
  claim @is_moving(@seats[number].life, @seats[number].version)

  Binding { life, version, .. } = @bindings.at(number)
  @seats = proof_only(with_turn(@seats, number, :done))
  @moving = proof_only(some((Size(life), version)))
  @lines[life].change(version, (edit line) => line.holders -= 1)
}

// Returns the next binding whose turn begins.
pub inline fn Lines.admit_next(edit self, life: Size, version: Size) -> Size? {
  proved require @is_moving(life, version)
  claim @has_versions_of(old self)
  claim if result is some(number) {
    (old self).is_waiting(number, life, version)
      and @seats == with_turn(old @seats, number, :admitted)
      and @moving == old @moving
  } else {
    @seats == old @seats and @moving is none
  }

  proof count_range(@seats, seat => seat.holds(life, version))
  proof count_range(@seats, seat => seat.waits_for(life, version))
  line = @lines[life].at(version)
  if line.waiting == 0 {
    @moving = proof_only(none)
    return none
  }

  number = line.first
  Binding { access, next, .. } = @bindings.at(number)
  if not line.has_room_for(access) {
    @moving = proof_only(none)
    return none
  }

  @seats = proof_only(with_turn(@seats, number, :admitted))
  @lines[life].change(version, (edit moved) => {
    moved.admit(access)
    moved.first = next
    moved.waiting -= 1
  })

  proof count_range(@seats, seat => seat.waits_for(life, version))
  number
}

pub inline fn Lines.forget_bindings(edit self, before: Size) {
  claim @seats == old @seats and @moving == old @moving and @has_versions_of(old self)

  @bindings.drop_before(before)
}

pub inline fn Lines.forget_versions(edit self, life: Size, before: Size) {
  claim @seats == old @seats and @moving == old @moving and @has_versions_of(old self)

  @lines[life].drop_before(before)
}

inline fn Line.has_room_for(self, access: Access) -> Bool {
  @holders == 0 or (access is :read and not @is_writing)
}

inline fn Line.admit(edit self, access: Access) {
  @holders += 1
  @is_writing = access is not :read
}

pub spec fn Lines.life_count(self) -> Int { @lines.size }

pub spec fn Lines.version_count(self, life: Int) -> Int {
  if 0 <= life < @lines.size { @lines[life].end } else { 0 }
}

pub spec fn Lines.has_versions_of(self, other: Lines) -> Bool {
  @life_count() == other.life_count()
    and every life in 0..@life_count() { @version_count(life) == other.version_count(life) }
}

pub spec fn Lines.is_moving(self, life: Int, version: Int) -> Bool {
  @moving is some(line) and line.0 == life and line.1 == version
}

pub spec fn Lines.is_waiting(self, number: Int, life: Int, version: Int) -> Bool {
  0 <= number < @seats.size and @seats[number].waits_for(life, version)
}

spec fn Lines.line(self, life: Int, version: Int) -> Line {
  require 0 <= life < @lines.size, 0 <= version < @lines[life].all.size

  @lines[life].all[version]
}

spec fn Lines.line_of(self, seat: Seat) -> Line {
  require seat.life < @lines.size, seat.version < @lines[seat.life].all.size

  @lines[seat.life].all[seat.version]
}

pub spec fn Seat.is_in(self, life: Int, version: Int) -> Bool {
  @life == life and @version == version
}

pub spec fn Seat.shares_line(self, other: Seat) -> Bool { @is_in(other.life, other.version) }

pub spec fn Seat.clashes(self, other: Seat) -> Bool {
  @access is not :read or other.access is not :read
}

spec fn Seat.holds(self, life: Int, version: Int) -> Bool {
  @is_in(life, version) and @turn is :admitted | :started
}

pub spec fn Seat.waits_for(self, life: Int, version: Int) -> Bool {
  @is_in(life, version) and @turn is :waiting
}

pub spec fn Seat.describes(self, binding: Binding) -> Bool {
  @task == binding.task and @is_in(binding.life, binding.version) and @access == binding.access
}

// Whether every binding of a version is done.
pub spec fn are_done(seats: [Seat], life: Int, version: Int) -> Bool {
  every seat in seats {
    if seat.is_in(life, version) { seat.turn is :done }
  }
}

pub spec fn with_turn(seats: [Seat], number: Int, turn: Turn) -> [Seat] {
  require 0 <= number < seats.size

  seats.with_item_at(number, Seat { ..seats[number], turn })
}

// A binding waits only while an earlier one that it clashes with isn't done.
pub proof fn waits_for_a_reason(lines: Lines, number: Int) {
  require lines.moving is none, 0 <= number < lines.seats.size, lines.seats[number].turn is :waiting

  spec seats = lines.seats
  spec seat = seats[number]
  claim any earlier in 0..number {
    seats[earlier].shares_line(seat)
      and seats[earlier].clashes(seat)
      and seats[earlier].turn is not :done
  }

  prove lines.is_waiting(lines.line_of(seat).first, seat.life, seat.version)
}

proof fn empty_line(lines: Lines, life: Int, version: Int) {
  require lines.moving is none, 0 <= life < lines.lines.size, 0 <= version < lines.lines[life].end
  claim (lines.line(life, version).holders == 0) == are_done(lines.seats, life, version)
}
