// Proves that an excerpt fits any budget that its demo does. Each of its frames counts no more than
// the demo's frame with that number, since it lists, carries and zooms no other buffers.

part of excerpt

// A demo with its lives, and an excerpt of it.
pub spec data Pair {
  demo: Sequence,
  screen: Size,
  frames: Size?,
  demo_lives: Lives,
  excerpt: Excerpt,
}

pub spec fn Pair.is_valid(self) -> Bool {
  @demo_lives.is_for(@demo, @screen, @frames)
    and @excerpt.screen == @screen
    and @excerpt.is_playable()
    and @excerpt.is_part_of(@demo)
    and @excerpt.has_its_inputs(@demo)
    and @excerpt.numbering.number(@excerpt.frames) <= @demo_lives.end()
}

pub proof fn fits_same_budget(pair: Pair, budget: Size) {
  spec lives = pair.excerpt.lives

  require pair.is_valid(), not needs.exceed(pair.demo_lives, budget)

  claim needs.fit_in(lives, budget)

  prove every frame: Int {
    if not needs.is_played(lives, frame) { needs.counted(lives, frame) == 0 }
  } by {
    needs.only_played_frames_count(lives, frame, lives.all.size)
  }

  prove every frame: Int {
    if needs.is_played(lives, frame) { needs.counted(lives, frame) <= budget }
  } by {
    spec number = pair.excerpt.numbering.number(frame)
    prove every life in 0..lives.all.size {
      needs.is_matched(lives, life, frame, pair.demo_lives, number)
    } by {
      life_is_matched(pair, life, frame)
    }

    needs.counts_no_more(lives, frame, pair.demo_lives, number, pair.demo.buffers.size)
  }
}

proof fn life_is_matched(pair: Pair, life: Int, frame: Int) {
  spec lives = pair.excerpt.lives

  require pair.is_valid(), 0 <= life < lives.all.size, 0 <= frame < pair.excerpt.frames

  spec number = pair.excerpt.numbering.number(frame)
  claim needs.is_matched(lives, life, frame, pair.demo_lives, number)

  spec buffer = lives.all[life].buffer
  if lives.all[life].span.has(frame) {
    alive_in_demo(pair, life, frame)
    spec other =
      pair.demo_lives.all.find_where(one => one.buffer == buffer and one.span.has(number)) else -1
    prove every step, span in lives.spans {
      if span.has(frame) and needs.step_zooms(lives, step, life) {
        needs.is_zoomed(pair.demo_lives, other, number)
      }
    } by {
      spec point = Point { frame, step }
      needs.zooms_its_life(
        lives, pair.excerpt.sequence, pair.screen, pair.excerpt.frames, point, life,
      )
      needs.zooms_its_life(
        pair.demo_lives,
        pair.demo,
        pair.screen,
        pair.frames,
        pair.excerpt.origin(point),
        other,
      )
    }
  }
}

proof fn alive_in_demo(pair: Pair, life: Int, frame: Int) {
  spec lives = pair.excerpt.lives

  require pair.is_valid(), 0 <= life < lives.all.size, frame < pair.excerpt.frames
  require lives.all[life].span.has(frame)

  spec buffer = lives.all[life].buffer
  spec number = pair.excerpt.numbering.number(frame)
  claim needs.is_alive(pair.demo_lives, buffer, number)

  spec steps = pair.excerpt.sequence.steps
  if buffer == pair.screen or needs.is_listed(steps, buffer, frame) {
    needs.alive_if_listed(pair.demo_lives, pair.demo, pair.screen, pair.frames, buffer, number)
  } else {
    needs.listed_or_carried(
      lives, pair.excerpt.sequence, pair.screen, pair.excerpt.frames, life, frame,
    )
    prove every reader: Point {
      if needs.is_carried(steps, buffer, frame, reader) {
        needs.is_alive(pair.demo_lives, buffer, number)
      }
    } by {
      // The reader may be skipped, but not in its first frame, which is also after this one.
      spec first = Point { ..reader, frame: steps[reader.step].during.start }
      carried_in_demo(pair.excerpt, pair.demo, buffer, frame, first)
      needs.alive_if_carried(
        pair.demo_lives,
        pair.demo,
        pair.screen,
        pair.frames,
        buffer,
        number,
        pair.excerpt.origin(first),
      )
    }
  }
}

// The excerpt has the demo's last write before the reader, so that isn't after this frame.
proof fn carried_in_demo(
  excerpt: Excerpt,
  demo: Sequence,
  buffer: Size,
  frame: Int,
  reader: Point,
) {
  spec steps = excerpt.sequence.steps

  require excerpt.is_part_of(demo), excerpt.has_its_inputs(demo)
  require needs.is_carried(steps, buffer, frame, reader), not excerpt.roster.skips(reader)

  spec number = excerpt.numbering.number(frame)
  spec original = excerpt.origin(reader)
  claim needs.is_carried(demo.steps, buffer, number, original)

  prove every last: Point {
    if feeds(demo.steps, buffer, last, original) { last.frame <= number }
  }

  prove every writer: Point {
    if does_at(demo.steps, writer, buffer, :write) and writer.is_before(original) {
      writer.frame <= number
    }
  } by {
    some_write_is_last(demo.steps, buffer, writer, original, original)
  }
}

// It's found by going back from the reader, one step at a time.
proof fn some_write_is_last(steps: [Step], buffer: Int, writer: Point, from: Point, reader: Point) {
  require does_at(steps, writer, buffer, :write),
    writer.is_before(from),
    0 <= from.step <= steps.size
  require not reader.is_before(from), is_left_alone(steps, buffer, from, reader)
  decreases (from.frame, from.step)
  claim any last: Point {
    feeds(steps, buffer, last, reader) and writer.frame <= last.frame
  }

  spec previous = if from.step > 0 {
    Point { ..from, step: from.step - 1 }
  } else {
    Point { frame: from.frame - 1, step: steps.size }
  }

  if not does_at(steps, previous, buffer, :write) {
    some_write_is_last(steps, buffer, writer, previous, reader)
  }
}
