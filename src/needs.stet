// Works out the memory that each scene can't do without, and so the smallest budget.

part proofs/counts, proofs/needs

import ./frames { Point, Span }
import ./lives { LifeUse, Lives, is_carried_to, may_go_together, uses_life }
import ./sequence { Deed, Sequence, Step, does_at, is_left_alone, runs_at }

// A scene's frames, and what each of them counts.
pub data Need { span: Span, bytes: i128 }

pub data SmallestBudget {
  bytes: i128,
  // The first frame that needs that much. It's none if there are no frames.
  frame: Int?,
  // Those that count in that frame, in the order they were declared.
  buffers: List<Text>,
}

// From this frame on, this many more bytes count.
data Rise { frame: Int, bytes: Int } where frame >= 0

// Returns a need for each scene, in order.
pub fn of_scenes(lives: Lives) -> List<Need> {
  claim are_needs_of(result, lives) and are_joined(result, 0)
  claim every need in result { is_scene(need.span, lives) }

  // Every step makes a cut where it starts and ends, even if the count stays the same.
  var rises = List<Rise>()
  for done, span in lives.spans {
    invariant every earlier in lives.spans[..done] { is_cut(rises, earlier) }

    count_in(edit rises, span, 0)
  }

  zoomed = zoomed_spans(lives)
  for number, life in lives.all {
    invariant every frame: Int { level(rises, frame) == bytes_in(lives, frame, number) }
    invariant lives.end() > 0 or rises.is_empty()

    count_in(edit rises, life.span, life.bytes)
    count_once_in(edit rises, zoomed[number], life.bytes)
  }

  spec unsorted = rises
  sorted = rises.sorted_by(rise => rise.frame)
  prove every frame: Int { level(sorted, frame) == level(unsorted, frame) }
  prove sorted.is_empty() or sorted[0].frame == 0
  add_up(sorted)
}

// Returns the frames of each step that zooms each life, with the earliest first.
fn zoomed_spans(lives: Lives) -> List<List<Span>> {
  claim result.size == lives.all.size
  claim every life, spans in result {
    start_in_order(spans)
      and every frame: Int { has_frame(spans, frame) == is_zoomed(lives, life, frame) }
  }

  var zoomed = List.filled(lives.all.size, List<Span>())
  for done, step in lives.arrivals {
    invariant every life, spans in zoomed { are_zooms(spans, lives, life, done) }

    add_zooms(edit zoomed, lives.uses[step], lives.spans[step])
  }

  zoomed
}

fn add_zooms(edit zoomed: [List<Span>], uses: [LifeUse], span: Span) {
  proved require may_go_together(uses)
  claim every life, spans in zoomed {
    spans
      == if zooms_among(uses, uses, life) {
        (old zoomed)[life] + [span]
      } else {
        (old zoomed)[life]
      }
  }

  for use in uses {
    if is_zoom(use, uses) { zoomed[use.life].push(span) }
  }
}

fn count_in(edit rises: List<Rise>, span: Span, bytes: Size) {
  claim every frame: Int {
    level(rises, frame) == level(old rises, frame) + if span.has(frame) { bytes } else { 0 }
  }

  claim is_cut(rises, span) and extends(rises, old rises)

  if span.is_empty() { return }
  rises.push(Rise { frame: span.start, bytes })
  rises.push(Rise { frame: span.end, bytes: -bytes })
}

// Several passes that zoom a buffer in one frame need only one second copy.
fn count_once_in(edit rises: List<Rise>, spans: [Span], bytes: Size) {
  proved require start_in_order(spans)
  claim every frame: Int {
    level(rises, frame) == level(old rises, frame) + if has_frame(spans, frame) { bytes } else { 0 }
  }

  claim extends(rises, old rises)
  claim rises == old rises or any span in spans { not span.is_empty() }

  var until = 0
  for done, span in spans {
    invariant every earlier in spans[..done] { earlier.end <= until }
    invariant until == 0 or any at in 0..done { spans[at].end == until }

    if span.end <= until { continue }
    count_in(edit rises, Span { ..span, start: max(span.start, until) }, bytes)
    until = span.end
  }
}

fn add_up(rises: [Rise]) -> List<Need> {
  proved require every later in 0..rises.size {
    every earlier in 0..later { rises[earlier].frame <= rises[later].frame }
  }

  claim every need in result { is_level(need, rises) and is_uncut(need.span, rises) }
  claim if rises.is_empty() {
    result.is_empty()
  } else {
    follow_on(result, rises[0].frame, rises[rises.size - 1].frame)
      and are_joined(result, rises[0].frame)
  }

  if rises.is_empty() { return [] }
  var needs = List<Need>(), bytes = i128(0)
  for at in 1..rises.size {
    invariant bytes == rises[..at - 1].sum(rise => rise.bytes)

    bytes += rises[at - 1].bytes
    span = Span { start: rises[at - 1].frame, end: rises[at].frame }
    prove every frame in span.start..span.end { level(rises, frame) == bytes } by {
      level_between(rises, at, frame)
    }

    if not span.is_empty() { needs.push(Need { span, bytes }) }
  }

  needs
}

// Whether this use overwrites a buffer that its step also reads. That takes two copies at once.
pub fn is_zoom(use: LifeUse, uses: [LifeUse]) -> Bool {
  claim result == zooms(use, uses)

  use.access is :overwrite and uses.any(other => other.life == use.life and other.access is :read)
}

// Returns the first of the scenes that need the most, unless there are no frames.
pub fn peak(lives: Lives) -> Need? {
  claim if result is some(need) {
    is_peak(lives, need.span.start, need.bytes)
  } else {
    every frame: Int { not is_played(lives, frame) }
  }

  greatest(of_scenes(lives))
}

fn greatest(needs: [Need]) -> Need? {
  claim is_greatest(result, needs)

  var found: Need? = none
  for need in needs {
    if not (found is some(most) and most.bytes >= need.bytes) { found = need }
  }

  found
}

pub fn smallest_budget(sequence: Sequence, screen: Size, frames: Size?) -> SmallestBudget {
  claim if result.frame is some(frame) {
    is_peak(Lives.of(sequence, screen, frames), frame, result.bytes)
  } else {
    frames == 0 and result.bytes == 0
  }

  lives = Lives.of(sequence, screen, frames)
  need = peak(lives) else return SmallestBudget { bytes: 0, frame: none, buffers: [] }
  frame = need.span.start
  counted = lives.all.filter(life => life.span.start <= frame < life.span.end)
  buffers = counted.map(life => life.buffer).sorted().map(buffer => sequence.buffers[buffer].name)
  SmallestBudget { bytes: need.bytes, frame, buffers }
}
