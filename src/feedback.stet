// Finds the feedback effects in a recording: passes that, by way of each other, wait for their own
// work on an earlier frame. No number of spares or workers lets two frames of such a loop overlap.

import graph
import ./excerpt { Excerpt }
import ./frames { Span }
import ./lives { Lives }
import ./montage { Montage }
import ./recording { Record }
import ./sweep { Sweep }
import ./waits { Tie, Waits }

pub data Feedback {
  // It was seen from the first of these frames to the last.
  first_frame: Size,
  last_frame: Size,
  passes: List<Text>,
  // The buffers that tie one frame of the loop to the next.
  buffers: List<Text>,
  // The loop's longest chain of work, for each frame. Frames can't come faster than this.
  time_per_frame: Duration,
}

// Some steps that depend on each other. Its `carriers` are the lives that tie one of its frames to
// the next.
type Loop { steps: List<Size>, carriers: Set<Size> = Set(), longest_chain: Duration = 0s }

// Takes records in the order that their tasks were written, and returns the slowest loop first.
pub fn find(excerpt: Excerpt, records: [Record]) -> List<Feedback> {
  var found = List<Feedback>()

  // Each scene is taken by itself, since two scenes' waits could make a loop that neither has. But
  // no loop shows in one frame, so scenes of one frame are taken together, as a montage.
  for scenes in scenes_of(excerpt.lives, records)
      .chunks_by(scene => start_unless_one_frame(scene)) {
    span = Span { ..scenes[0], end: scenes[scenes.size - 1].end }
    from = records.partition_point(record => record.frame < span.start)
    to = records.partition_point(record => record.frame < span.end)
    for one in loops_in(records[from..to], excerpt.lives, is_montage: scenes.size > 1) {
      found.push(one.report(excerpt, span))
    }
  }

  found.sorted_by(feedback => -feedback.time_per_frame.micros())
}

// Returns the frames that are recorded of each scene.
fn scenes_of(lives: Lives, records: [Record]) -> List<Span> {
  [first, ..] = records else return []
  end = records[records.size - 1].frame + 1
  var sweep = Sweep.new(lives.spans), scenes = List<Span>(), frame = Int(first.frame)
  while frame < end {
    sweep.go_to(frame)
    scenes.push(Span { start: frame, end: min(sweep.scene.span.end, end) })
    frame = sweep.scene.span.end
  }

  scenes
}

fn start_unless_one_frame(scene: Span) -> Int? {
  if scene.end - scene.start > 1 { scene.start } else { none }
}

fn loops_in(records: [Record], lives: Lives, is_montage: Bool) -> List<Loop> {
  waits = Waits.among(records, lives)
  var loops = group_steps(records, waits).map(steps => Loop { steps })
  loop_of = loops_by_step(loops)
  for Tie { step, awaited_step, life } in waits.ties {
    if loop_of[step] == loop_of[awaited_step] { loops[loop_of[step]].carriers.add(life) }
  }

  // These say which loop each task is in.
  homes = records.map(record => loop_of[record.step])
  time_chains(edit loops, records, waits, homes)
  loops.retain(found => not found.carriers.is_empty())

  // A montage's waits may join up in a loop that no run of its frames really has.
  if is_montage and not loops.is_empty() {
    blamed = montage_of(records, waits, homes).steps_behind_themselves()
    for edit found in loops { found.steps.retain(step => blamed.has(step)) }
    loops.retain(found => not found.steps.is_empty())
  }

  loops
}

// Groups the steps that depend on each other, whether or not they happened to wait. A step that's
// in no loop is in a group of its own.
fn group_steps(records: [Record], waits: Waits) -> List<List<Size>> {
  var steps = Set<Size>(), edges = Set<(Size, Size)>()
  for task, record in records {
    steps.add(record.step)
    for earlier in waits.awaited_by(task) { edges.add((records[earlier].step, record.step)) }
  }

  graph.strongly_connected_components(steps.keys(), edges.keys())
}

fn loops_by_step(loops: [Loop]) -> Map<Size, Size> {
  var loop_of = Map<Size, Size>()
  for at, one in loops {
    for step in one.steps { loop_of[step] = at }
  }

  loop_of
}

// Finds each loop's longest chain of work.
fn time_chains(edit loops: [Loop], records: [Record], waits: Waits, homes: [Size]) {
  // When each task would have ended, if it had waited for nothing but its own loop.
  var ends = List<Duration>()
  for task, record in records {
    var start = 0s
    for earlier in waits.awaited_by(task) {
      if homes[earlier] == homes[task] { start = max(start, ends[earlier]) }
    }

    ends.push(start + (record.end - record.start))
    edit home = loops[homes[task]]
    home.longest_chain = max(home.longest_chain, ends[task])
  }
}

// It has only the waits within each loop, since no other can lead a step back to itself.
fn montage_of(records: [Record], waits: Waits, homes: [Size]) -> Montage {
  var montage = Montage.new()
  for task, record in records {
    awaited = waits.awaited_by(task).filter(earlier => homes[earlier] == homes[task])
    montage.add(record.step, awaited)
  }

  montage
}

// Puts a loop that was seen in these frames of an excerpt in the demo's own names and numbers.
fn Loop.report(self, excerpt: Excerpt, span: Span) -> Feedback {
  Excerpt { sequence, lives, numbering, .. } = excerpt
  var buffers = @carriers.map(life => lives.all[life].buffer).sorted()
  buffers.dedup()
  Feedback {
    first_frame: numbering.number_of(Size(span.start)),
    last_frame: numbering.number_of(Size(span.end - 1)),
    passes: @steps.sorted().map(step => sequence.step_name(step)),
    buffers: buffers.map(buffer => sequence.buffers[buffer].name),
    time_per_frame: @longest_chain / (span.end - span.start),
  }
}
