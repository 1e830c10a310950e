// Counts the pictures of a life that the frames in flight can have at once. That's how many copies
// of it are worth having, and a texture that's loaded once has only one.

import ./frames { Span }
import ./lives { Lives }
import ./needs { is_zoom }
import ./sequence { Access }

// One step's use of a life, in each of these frames.
data Visit { span: Span, access: Access, is_zoom: Bool }

// A run of frames that all use a life in the same way.
data Phase { span: Span, overwrites: Size = 0, first_use: Access? = none, is_zoomed: Bool = false }

// The phases in which a life is used, in order.
pub type Usage { phases: List<Phase> }

pub fn of_lives(lives: Lives) -> List<Usage> {
  var visits = List.filled(lives.all.size, List<Visit>())
  for step, uses in lives.uses {
    span = lives.spans[step]
    for use in uses {
      visits[use.life].push(Visit { span, access: use.access, is_zoom: is_zoom(use, uses) })
    }
  }

  visits.map(of_one => Usage.of(of_one))
}

// Takes the visits in the order they were written.
fn Usage.of(visits: [Visit]) -> Usage {
  var cuts = visits.flat_map(visit => [visit.span.start, visit.span.end]).sorted()
  cuts.dedup()
  var phases = List<Phase>()
  for at in 1..cuts.size {
    phases.push(Phase { span: Span { start: cuts[at - 1], end: cuts[at] } })
  }

  for visit in visits {
    from = cuts.partition_point(cut => cut < visit.span.start)
    for at in from..cuts.partition_point(cut => cut < visit.span.end) {
      edit phase = phases[at]
      phase.overwrites += Int(visit.access is :overwrite)
      phase.is_zoomed = phase.is_zoomed or visit.is_zoom
      phase.first_use = phase.first_use else visit.access
    }
  }

  Usage { phases: phases.filter(phase => phase.first_use is not none) }
}

// Looks only at these frames. The life has to be used in the last of them, and in the same way in
// all but the first `frames_in_flight - 1`.
pub fn Usage.most_spares(self, frames: Span, frames_in_flight: Size) -> i128 {
  count = min(frames_in_flight, frames.end - frames.start)
  last = frames.end - count
  var most = @spares_in(Span { ..frames, start: last })

  // As the frames slide along, the count can only peak where the first is at one end of a phase.
  for phase in @phases_in(Span { ..frames, end: last }) {
    for first in [max(phase.span.start, frames.start), min(phase.span.end - 1, last)] {
      most = max(most, @spares_in(Span { start: first, end: first + count }))
    }
  }

  most
}

// Counts the pictures that these frames read or write.
pub fn Usage.pictures_in(self, frames: Span) -> i128 {
  if frames.is_empty() { return 0 }
  phases = @phases_in(frames)
  has_old = phases.first() is some(first) and first.first_use != :overwrite
  Int(has_old) + overwrites_in(phases, frames)
}

fn Usage.phases_in(self, frames: Span) -> [Phase] {
  from = @phases.partition_point(phase => phase.span.end <= frames.start)
  @phases[from..@phases.partition_point(phase => phase.span.start < frames.end)]
}

// Counts the pictures beyond the life's own copies. It has to be used in one of these frames.
fn Usage.spares_in(self, frames: Span) -> i128 {
  phases = @phases_in(frames)

  // A zoomed life has two copies of its own, and keeps one for the picture from before.
  has_old = phases[0].first_use != :overwrite and not phases.any(phase => phase.is_zoomed)
  Int(has_old) - 1 + overwrites_in(phases, frames)
}

fn overwrites_in(phases: [Phase], frames: Span) -> i128 {
  var count = i128(0)
  for phase in phases {
    length = min(phase.span.end, frames.end) - max(phase.span.start, frames.start)
    count += i128(phase.overwrites) * i128(length)
  }

  count
}
