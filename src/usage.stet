// Counts the pictures of a buffer that the frames in flight can have at once. That's how many
// copies of it are worth having, and a texture that's loaded once has only one.

import ./frames { Span }
import ./lives { Lives }
import ./needs { is_zoom }
import ./sequence { Access }

// One step's use of a buffer, in each frame from `start` up to, but not including, `end`.
data Visit { start: Int, end: Int, access: Access, is_zoom: Bool }

// A run of frames that all use a buffer in the same way.
data Stretch {
  start: Int,
  end: Int,
  overwrites: Size = 0,
  first_use: Access? = none,
  is_zoomed: Bool = false,
}

// The stretches in which a buffer is used, in order.
pub type Usage { stretches: List<Stretch> }

pub fn of_lives(lives: Lives) -> List<Usage> {
  var visits = List.filled(lives.all.size, List<Visit>())
  for step, uses in lives.uses {
    Span { start, end } = lives.spans[step]
    for use in uses {
      visits[use.buffer].push(Visit { start, end, access: use.access, is_zoom: is_zoom(use, uses) })
    }
  }

  visits.map(of_one => Usage.of(of_one))
}

// Takes the visits in the order they were written.
fn Usage.of(visits: [Visit]) -> Usage {
  var cuts = visits.flat_map(visit => [visit.start, visit.end]).sorted()
  cuts.dedup()
  var stretches = List<Stretch>()
  for at in 1..cuts.size {
    stretches.push(Stretch { start: cuts[at - 1], end: cuts[at] })
  }

  for visit in visits {
    from = cuts.partition_point(cut => cut < visit.start)
    for at in from..cuts.partition_point(cut => cut < visit.end) {
      edit stretch = stretches[at]
      stretch.overwrites += Int(visit.access is :overwrite)
      stretch.is_zoomed = stretch.is_zoomed or visit.is_zoom
      stretch.first_use = stretch.first_use else visit.access
    }
  }

  Usage { stretches: stretches.filter(stretch => stretch.first_use is not none) }
}

// Looks only at these frames. The buffer has to be used in the last of them, and in the same way in
// all but the first `frames_in_flight - 1`.
pub fn Usage.most_spares(self, frames: Span, frames_in_flight: Size) -> i128 {
  count = min(frames_in_flight, frames.end - frames.start)
  last = frames.end - count
  var most = @spares_in(last, frames.end)

  // As the frames slide along, the count can only peak where the first is at one end of a stretch.
  for stretch in @stretches_in(frames.start, last) {
    for first in [max(stretch.start, frames.start), min(stretch.end - 1, last)] {
      most = max(most, @spares_in(first, first + count))
    }
  }

  most
}

// Counts the pictures that these frames read or write.
pub fn Usage.pictures_in(self, frames: Span) -> i128 {
  if frames.is_empty() { return 0 }
  stretches = @stretches_in(frames.start, frames.end)
  has_old = stretches.first() is some(first) and first.first_use != :overwrite
  Int(has_old) + overwrites_in(stretches, frames.start, frames.end)
}

fn Usage.stretches_in(self, start: Int, end: Int) -> [Stretch] {
  from = @stretches.partition_point(stretch => stretch.end <= start)
  @stretches[from..@stretches.partition_point(stretch => stretch.start < end)]
}

// Counts the pictures beyond the buffer's own copies. It has to be used in one of these frames.
fn Usage.spares_in(self, start: Int, end: Int) -> i128 {
  stretches = @stretches_in(start, end)

  // A zoomed buffer has two copies of its own, and keeps one for the picture from before.
  has_old = stretches[0].first_use != :overwrite and not stretches.any(stretch => stretch.is_zoomed)
  Int(has_old) - 1 + overwrites_in(stretches, start, end)
}

fn overwrites_in(stretches: [Stretch], start: Int, end: Int) -> i128 {
  var count = i128(0)
  for stretch in stretches {
    count += i128(stretch.overwrites) * i128(min(stretch.end, end) - max(stretch.start, start))
  }

  count
}
