// Says when a buffer counts in terms of a sequence's own steps, and not of its lives, so that two
// sequences can be compared.

part of needs

pub spec fn is_listed(steps: [Step], buffer: Int, frame: Int) -> Bool {
  any step in 0..steps.size { does_at(steps, Point { frame, step }, buffer, :list) }
}

// Whether a buffer has been written by the end of this frame, and a later one needs that picture.
pub spec fn is_carried(steps: [Step], buffer: Int, frame: Int, reader: Point) -> Bool {
  frame < reader.frame
    and does_at(steps, reader, buffer, :need)
    and is_left_alone(steps, buffer, Point { frame: frame + 1, step: 0 }, reader)
    and any writer: Point {
      writer.frame <= frame and does_at(steps, writer, buffer, :write)
    }
}

pub spec fn is_alive(lives: Lives, buffer: Int, frame: Int) -> Bool {
  any life in lives.all { life.buffer == buffer and life.span.has(frame) }
}

// A pass does to a buffer just what it does to the one life that the buffer has in its frame.
proof fn uses_its_life(
  lives: Lives,
  sequence: Sequence,
  screen: Size,
  frames: Size?,
  point: Point,
  buffer: Int,
  deed: Deed,
) {
  require lives.is_for(sequence, screen, frames), point.frame < lives.end()
  require does_at(sequence.steps, point, buffer, deed)
  claim lives.spans[point.step].has(point.frame) and is_alive(lives, buffer, point.frame)
  claim every number, life in lives.all {
    if life.buffer == buffer and life.span.has(point.frame) {
      uses_life(lives.uses[point.step], number, deed)
    }
  }
}

proof fn uses_its_buffer(
  lives: Lives,
  sequence: Sequence,
  screen: Size,
  frames: Size?,
  point: Point,
  number: Int,
  deed: Deed,
) {
  require lives.is_for(sequence, screen, frames),
    0 <= number < lives.all.size,
    lives.all[number].buffer != screen
  require 0 <= point.step < lives.spans.size, lives.spans[point.step].has(point.frame)
  require uses_life(lives.uses[point.step], number, deed)
  claim does_at(sequence.steps, point, lives.all[number].buffer, deed)
}

pub proof fn alive_if_listed(
  lives: Lives,
  sequence: Sequence,
  screen: Size,
  frames: Size?,
  buffer: Int,
  frame: Int,
) {
  require lives.is_for(sequence, screen, frames), 0 <= frame < lives.end()
  require buffer == screen or is_listed(sequence.steps, buffer, frame)
  claim is_alive(lives, buffer, frame)
}

// If the reader's life began after this frame, it would begin with an overwrite.
pub proof fn alive_if_carried(
  lives: Lives,
  sequence: Sequence,
  screen: Size,
  frames: Size?,
  buffer: Int,
  frame: Int,
  reader: Point,
) {
  require lives.is_for(sequence, screen, frames), reader.frame < lives.end()
  require is_carried(sequence.steps, buffer, frame, reader)
  claim is_alive(lives, buffer, frame)

  uses_its_life(lives, sequence, screen, frames, reader, buffer, :need)
  spec number =
    lives.all.find_where(life => life.buffer == buffer and life.span.has(reader.frame)) else -1
  spec life = lives.all[number]
  if life.span.start > frame {
    prove every writer: Point {
      if writer.frame <= frame and does_at(sequence.steps, writer, buffer, :write) {
        not life.starts_black
      }
    } by {
      uses_its_life(lives, sequence, screen, frames, writer, buffer, :write)
    }

    prove does_at(
      sequence.steps,
      Point { frame: life.span.start, step: life.opener },
      buffer,
      :write,
    )
  }
}

pub proof fn listed_or_carried(
  lives: Lives,
  sequence: Sequence,
  screen: Size,
  frames: Size?,
  number: Int,
  frame: Int,
) {
  require lives.is_for(sequence, screen, frames), lives.keep_nothing_idle()
  require 0 <= number < lives.all.size, lives.all[number].span.has(frame)

  spec buffer = lives.all[number].buffer

  require buffer != screen

  claim is_listed(sequence.steps, buffer, frame) or any reader: Point {
    reader.frame < lives.end() and is_carried(sequence.steps, buffer, frame, reader)
  }

  prove every step, span in lives.spans {
    if span.has(frame) and uses_life(lives.uses[step], number, :list) {
      is_listed(sequence.steps, buffer, frame)
    }
  }

  prove every next, step in lives.arrivals {
    if is_carried_to(next, number, frame, lives.arrivals, lives.uses, lives.spans) {
      is_carried(sequence.steps, buffer, frame, Point { frame: lives.spans[step].start, step })
    }
  } by {
    carries_buffer(lives, sequence, screen, frames, number, frame, next)
  }
}

// A write before the reader would be to the same life, by a step that first runs before that one.
proof fn carries_buffer(
  lives: Lives,
  sequence: Sequence,
  screen: Size,
  frames: Size?,
  number: Int,
  frame: Int,
  next: Int,
) {
  require lives.is_for(sequence, screen, frames)
  require 0 <= number < lives.all.size,
    lives.all[number].span.has(frame),
    lives.all[number].buffer != screen
  require is_carried_to(next, number, frame, lives.arrivals, lives.uses, lives.spans)

  spec buffer = lives.all[number].buffer
  spec reader = Point { frame: lives.spans[lives.arrivals[next]].start, step: lives.arrivals[next] }
  claim is_carried(sequence.steps, buffer, frame, reader)

  uses_its_buffer(lives, sequence, screen, frames, reader, number, :need)
  prove every step, span in lives.spans {
    if not span.is_empty() and uses_life(lives.uses[step], number, :write) {
      does_at(sequence.steps, Point { frame: span.start, step }, buffer, :write)
    }
  }

  prove every point: Point {
    if does_at(sequence.steps, point, buffer, :write) and point.is_before(reader) {
      point.frame <= frame
    }
  } by {
    uses_its_life(lives, sequence, screen, frames, point, buffer, :write)
    spec at = lives.arrivals.find_where(step => step == point.step) else -1
    prove 0 <= at < next
  }
}

pub spec fn zooms_at(steps: [Step], point: Point, buffer: Int) -> Bool {
  runs_at(steps, point)
    and (any use in steps[point.step].uses { use.buffer == buffer and use.access is :read })
    and any use in steps[point.step].uses { use.buffer == buffer and use.access is :overwrite }
}

pub proof fn zooms_its_life(
  lives: Lives,
  sequence: Sequence,
  screen: Size,
  frames: Size?,
  point: Point,
  number: Int,
) {
  require lives.is_for(sequence, screen, frames),
    point.frame < lives.end(),
    0 <= point.step < lives.spans.size
  require 0 <= number < lives.all.size, lives.all[number].span.has(point.frame)
  claim zooms_at(sequence.steps, point, lives.all[number].buffer)
    == (lives.spans[point.step].has(point.frame) and step_zooms(lives, point.step, number))
}

// What a frame counts of those of the first `count` lives that belong to the first `buffers`.
spec fn bytes_among(lives: Lives, frame: Int, count: Int, buffers: Int) -> Int {
  claim result >= 0 and (buffers > 0 or result == 0)

  life = lives.all.get(count - 1) else return 0
  bytes_among(lives, frame, count - 1, buffers)
    + if life.buffer < buffers { bytes_of_life(lives, count - 1, frame) } else { 0 }
}

pub spec fn bytes_of_life(lives: Lives, number: Int, frame: Int) -> Int {
  life = lives.all.get(number) else return 0
  if not life.span.has(frame) { return 0 }
  if is_zoomed(lives, number, frame) { 2 * life.bytes } else { life.bytes }
}

// Whether a life counts nothing in this frame, or no more than one of its buffer's does in another.
pub spec fn is_matched(
  lives: Lives,
  number: Int,
  frame: Int,
  others: Lives,
  other_frame: Int,
) -> Bool {
  life = lives.all.get(number) else return false
  not life.span.has(frame) or any other in 0..others.all.size {
    others.all[other].buffer == life.buffer
      and bytes_of_life(lives, number, frame) <= bytes_of_life(others, other, other_frame)
  }
}

pub proof fn counts_no_more(
  lives: Lives,
  frame: Int,
  others: Lives,
  other_frame: Int,
  buffers: Size,
) {
  require every number, life in lives.all {
    life.buffer < buffers and is_matched(lives, number, frame, others, other_frame)
  }

  require every life in others.all { life.buffer < buffers }
  claim counted(lives, frame) <= counted(others, other_frame)

  each_counts_no_more(lives, frame, others, other_frame, buffers)
  among_all(lives, frame, lives.all.size, buffers)
  among_all(others, other_frame, others.all.size, buffers)
}

proof fn each_counts_no_more(
  lives: Lives,
  frame: Int,
  others: Lives,
  other_frame: Int,
  buffers: Size,
) {
  require every number in 0..lives.all.size {
    is_matched(lives, number, frame, others, other_frame)
  }

  claim bytes_among(lives, frame, lives.all.size, buffers)
    <= bytes_among(others, other_frame, others.all.size, buffers)

  if buffers > 0 {
    each_counts_no_more(lives, frame, others, other_frame, buffers - 1)
    one_life_counts(lives, frame, lives.all.size, buffers - 1)
    one_life_counts(others, other_frame, others.all.size, buffers - 1)
  }
}

proof fn among_all(lives: Lives, frame: Int, count: Int, buffers: Int) {
  require 0 <= count <= lives.all.size, every life in lives.all { life.buffer < buffers }
  claim bytes_among(lives, frame, count, buffers) == bytes_in(lives, frame, count)

  if count > 0 { among_all(lives, frame, count - 1, buffers) }
}

// What a frame counts of a buffer is what it counts of just one of that buffer's lives.
proof fn one_life_counts(lives: Lives, frame: Int, count: Int, buffer: Size) {
  require 0 <= count <= lives.all.size

  spec bytes =
    bytes_among(lives, frame, count, buffer + 1) - bytes_among(lives, frame, count, buffer)
  claim every number in 0..count {
    lives.all[number].buffer != buffer or bytes_of_life(lives, number, frame) <= bytes
  }

  claim bytes == 0 or any number in 0..count {
    lives.all[number].buffer == buffer and bytes_of_life(lives, number, frame) == bytes
  }

  if count > 0 { one_life_counts(lives, frame, count - 1, buffer) }
}

pub proof fn only_played_frames_count(lives: Lives, frame: Int, count: Int) {
  require 0 <= count <= lives.all.size, not is_played(lives, frame)
  claim bytes_in(lives, frame, count) == 0

  if count > 0 { only_played_frames_count(lives, frame, count - 1) }
}
