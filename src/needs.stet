// Works out the memory that each scene can't do without, and so the smallest budget.

import ./lives { Lives, Span }
import ./sequence { Sequence, Use }

// A scene's frames, and what each of them counts.
pub data Need { span: Span, bytes: i128 }

pub data SmallestBudget {
  bytes: i128,
  // The first frame that needs that much. It's none if there are no frames.
  frame: Int?,
  // Those that count in that frame, in the order they were declared.
  buffers: List<Text>,
}

// Returns a need for each scene, in order.
pub fn of_scenes(lives: Lives) -> List<Need> {
  // How much more each scene's first frame counts than the frame before it.
  var rises = Map<Int, i128>()
  for span in lives.spans { count_in(edit rises, span, 0) }
  for life in lives.all { count_in(edit rises, life.span, life.bytes) }

  // Several passes that zoom a buffer in one frame need only one second copy.
  var doubled_until = List.filled(lives.all.size, 0)
  for step in lives.arrivals {
    Span { start, end } = lives.spans[step]
    for use in lives.uses[step] {
      edit until = doubled_until[use.buffer]
      if end <= until or not is_zoom(use, lives.uses[step]) or start == end { continue }
      count_in(edit rises, Span { start: max(start, until), end }, lives.all[use.buffer].bytes)
      until = end
    }
  }

  cuts = rises.keys().sorted()
  var needs = List<Need>(), bytes = i128(0)
  for at in 1..cuts.size {
    bytes += rises[cuts[at - 1]]
    needs.push(Need { span: Span { start: cuts[at - 1], end: cuts[at] }, bytes })
  }

  needs
}

fn count_in(edit rises: Map<Int, i128>, span: Span, bytes: Size) {
  if span.is_empty() { return }
  rises.get_or_insert(span.start, 0) += bytes
  rises.get_or_insert(span.end, 0) -= bytes
}

// Whether this use overwrites a buffer that its step also reads. That takes two copies at once.
pub fn is_zoom(use: Use, uses: [Use]) -> Bool {
  claim result == zooms(use, uses)

  use.access is :overwrite
    and uses.any(other => other.buffer == use.buffer and other.access is :read)
}

// Whether some scene needs more than this. It's for claims.
pub fn exceed(lives: Lives, budget: Size) -> Bool {
  of_scenes(lives).any(need => need.bytes > budget)
}

// Returns the first of the scenes that need the most.
pub fn greatest(needs: [Need]) -> Need? {
  claim is_greatest(result, needs)

  var found: Need? = none
  for done, need in needs {
    invariant is_greatest(found, needs[..done])

    if not (found is some(most) and most.bytes >= need.bytes) { found = need }
  }

  found
}

pub fn smallest_budget(sequence: Sequence, screen: Size, frames: Size?) -> SmallestBudget {
  lives = Lives.of(sequence, screen, frames)
  need = greatest(of_scenes(lives))
    else return SmallestBudget { bytes: 0, frame: none, buffers: [] }
  frame = need.span.start
  counted = lives.all.filter(life => life.span.start <= frame < life.span.end)
  buffers = counted.map(life => life.buffer).sorted().map(buffer => sequence.buffers[buffer].name)
  SmallestBudget { bytes: need.bytes, frame, buffers }
}

pub spec fn zooms(use: Use, uses: [Use]) -> Bool {
  use.access is :overwrite
    and any other in uses { other.buffer == use.buffer and other.access is :read }
}

spec fn is_greatest(found: Need?, needs: [Need]) -> Bool {
  most = found else return needs.is_empty()
  (every need in needs { need.bytes <= most.bytes }) and any at in 0..needs.size {
    needs[at] == most and every earlier in 0..at { needs[earlier].bytes < most.bytes }
  }
}
