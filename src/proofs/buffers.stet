// Why a binding finds the right pixels, and why the oldest task never has to wait.

part of buffers

// A task that nothing unfinished comes before has all of its turns, and needs no spare.
pub proof fn oldest_can_run(buffers: Buffers, number: Int) {
  spec seats = buffers.lines.seats

  require buffers.lines.moving is none, 0 <= number < seats.size
  require seats[number].turn is :waiting | :admitted
  require seats[number].access is not :overwrite or buffers.has_room_for(number)
  require every seat in seats {
    if seat.task < seats[number].task { seat.turn is :done }
  }

  claim seats[number].turn is :admitted
  claim if seats[number].access is :overwrite { not buffers.needs_spare(seats[number]) }

  if seats[number].turn is :waiting { waits_for_a_reason(buffers.lines, number) }
  if seats[number].access is :overwrite {
    spec life = seats[number].life
    spec version = seats[number].version
    spec versions = buffers.renamer.versions(life)
    prove every earlier in 0..version {
      versions[earlier].status is :retired
        or (earlier == version - 1
          and buffers.renamer.own(life) >= 2
          and versions[earlier].status is not :unplaced)
    } by {
      earlier_version_is_gone(buffers, number, earlier)
    }

    slot_is_waiting(buffers.renamer, life, version)
  }
}

// Only the overwrite's own task can still be using an earlier version, by reading the last one.
proof fn earlier_version_is_gone(buffers: Buffers, number: Int, earlier: Int) {
  spec seats = buffers.lines.seats

  require buffers.lines.moving is none, 0 <= number < seats.size, seats[number].access is :overwrite
  require every seat in seats {
    if seat.task < seats[number].task { seat.turn is :done }
  }

  require 0 <= earlier < seats[number].version, buffers.has_room_for(number)

  spec life = seats[number].life
  spec status = buffers.renamer.versions(life)[earlier].status
  claim status is :retired
    or (earlier == seats[number].version - 1
      and buffers.renamer.own(life) >= 2
      and status is not :unplaced)

  if earlier > 0 {
    prove buffers.makers[life][earlier] < number
    prove seats[buffers.makers[life][earlier]].turn is :done
  }

  spec next = buffers.makers[life][earlier + 1]
  prove next <= number
  prove every at, seat in seats {
    if seat.is_in(life, earlier) and seat.turn is not :done {
      at < next
        and seat.task == seats[number].task
        and next == number
        and buffers.renamer.own(life) >= 2
    }
  }
}

// A life holds just its own slots if no task that took any other is still to finish, nor any before
// that one.
pub proof fn holds_only_its_own(buffers: Buffers, life: Int, oldest_task: Int) {
  require buffers.lines.moving is none, 0 <= life < buffers.renamer.lineages.size

  spec renamer = buffers.renamer
  spec mark = renamer.marks(life).beyond(renamer.own(life))

  require every seat in buffers.lines.seats {
    if seat.task < oldest_task {
      seat.turn is :done
    } else if seat.life == life and seat.access is :overwrite {
      seat.version > mark
    }
  }

  claim renamer.held(life) <= renamer.own(life)

  if mark > 0 {
    prove buffers.lines.seats[buffers.makers[life][mark]].task < oldest_task
  }

  prove every earlier in 0..mark { are_done(buffers.lines.seats, life, earlier) }
  if renamer.own(life) > 0 { holds_no_spare(renamer, life) }
}

// A binding that has its turn is behind the overwrite that began its version.
proof fn has_memory(buffers: Buffers, number: Int) {
  require 0 <= number < buffers.lines.seats.size

  spec seat = buffers.lines.seats[number]

  require seat.turn is :started or (seat.turn is :admitted and seat.access is not :overwrite)

  claim buffers.version_of(seat).status is :placed | :absent
}

proof fn finds_previous_write(buffers: Buffers, number: Int) {
  spec seats = buffers.lines.seats

  require 0 <= number < seats.size,
    seats[number].turn is :admitted,
    seats[number].access is not :overwrite,
    buffers.version_of(seats[number]).status is :placed

  spec seat = seats[number]
  spec found = buffers.last_write(buffers.version_of(seat).slot)
  claim is_previous_write(seats, number, found)

  // The slot's last write is to this version, and had its turn before this binding did.
  prove if found is some(last) {
    last < number and seats[last].shares_line(seat) and seats[last].turn is :done
  }

  // Any other write before this binding was to an earlier version, or was done before that one.
  prove every earlier in 0..number {
    if writes_to(seats[earlier], seat.life) { found is some(last) and earlier <= last }
  }
}
