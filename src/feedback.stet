// Finds the feedback effects in a recording: passes that, by way of each other, wait for their own
// work on an earlier frame. No number of spares or workers lets two frames of such a loop overlap.

import graph
import ./hazards { Hazards }
import ./lives { Lives }
import ./recording { Record }
import ./sequence { Sequence }
import ./waits { Waits }

pub data Feedback {
  // It was seen from the first of these frames to the last.
  first_frame: Size,
  last_frame: Size,
  passes: List<Text>,
  // The buffers that tie one frame of the loop to the next.
  buffers: List<Text>,
  // The loop's longest chain of work, for each frame. Frames can't come faster than this.
  time_per_frame: Duration,
}

// Takes records in the order that their tasks were written, and returns the slowest loop first.
pub fn find(sequence: Sequence, lives: Lives, records: [Record]) -> List<Feedback> {
  [first, ..] = records else return []

  // Each scene is taken by itself, since two scenes' waits could make a loop that neither has.
  var cuts: List<Int> = [first.frame, records[records.size - 1].frame + 1]
  for step in sequence.steps {
    // A step with no frames changes no scene.
    if not step.during.has(step.during.start) { continue }
    cuts.push(step.during.start)
    if step.during.end is some(end) { cuts.push(end) }
  }

  cuts.sort()
  var found = List<Feedback>()
  for scene in records.chunks_by(record => scene_of(cuts, record.frame)) {
    is_montage = scene_of(cuts, scene[0].frame) is none
    found.append(find_in_scene(sequence, lives, scene, is_montage))
  }

  found.sorted_by(feedback => -feedback.time_per_frame.micros())
}

// Returns none if the frame is a scene by itself. No loop shows in one frame, so a run of those is
// taken as one scene, a *montage*.
fn scene_of(cuts: [Int], frame: Size) -> Size? {
  at = cuts.partition_point(cut => cut <= frame)
  if cuts[at] - cuts[at - 1] > 1 { at } else { none }
}

type Loop { steps: List<Size>, carriers: Set<Size> = Set(), longest_chain: Duration = 0s }

fn find_in_scene(
  sequence: Sequence,
  lives: Lives,
  records: [Record],
  is_montage: Bool,
) -> List<Feedback> {
  var loops = candidate_loops(sequence, lives, records)
  var loop_of = Map<Size, Size>()
  for at, candidate in loops {
    for step in candidate.steps { loop_of[step] = at }
  }

  // When each task would have ended, if it had waited for nothing but its own loop.
  var ends = List<Duration>(), hazards = Hazards.new()
  for at, record in records {
    home = loop_of[record.step]

    // Showing waits for every earlier task.
    var start = if record.step == sequence.steps.size { loops[home].longest_chain } else { 0s }
    for dependency in hazards.add(at, lives.uses[record.step], oldest: 0) {
      earlier = records[dependency.task]
      if loop_of[earlier.step] != home { continue }
      start = max(start, ends[dependency.task])
      if earlier.frame < record.frame {
        loops[home].carriers.add(lives.all[dependency.buffer].buffer)
      }
    }

    ends.push(start + (record.end - record.start))
    loops[home].longest_chain = max(loops[home].longest_chain, ends[at])
  }

  loops.retain(found => not found.carriers.is_empty())

  // A montage's waits may join up in a loop that no run of its frames really has.
  if is_montage and not loops.is_empty() {
    blamed = waits_in_loops(sequence, lives, records, loop_of).steps_behind_themselves()
    for edit found in loops { found.steps.retain(step => blamed.has(step)) }
  }

  first_frame = records[0].frame
  last_frame = records[records.size - 1].frame
  loops.filter(found => not found.steps.is_empty()).map(found => Feedback {
    first_frame,
    last_frame,
    passes: found.steps.sorted().map(step => sequence.step_name(step)),
    buffers: found.carriers.keys().sorted().map(buffer => sequence.buffers[buffer].name),
    time_per_frame: found.longest_chain / (last_frame - first_frame + 1),
  })
}

// Returns the waits within each loop, since no other can lead a step back to itself.
fn waits_in_loops(
  sequence: Sequence,
  lives: Lives,
  records: [Record],
  loop_of: Map<Size, Size>,
) -> Waits {
  var waits = Waits.new(), hazards = Hazards.new(), last_show = 0
  for at, record in records {
    var awaited = hazards.add(at, lives.uses[record.step], oldest: 0).map(on => on.task)
    if record.step == sequence.steps.size {
      for earlier in last_show..at { awaited.push(earlier) }
      last_show = at
    }

    awaited.retain(task => loop_of[records[task].step] == loop_of[record.step])
    waits.add(record.step, awaited)
  }

  waits
}

// Groups the scene's steps that depend on each other, whether or not they happened to wait. A step
// that's in no loop is in a group of its own.
fn candidate_loops(sequence: Sequence, lives: Lives, records: [Record]) -> List<Loop> {
  show_step = sequence.steps.size

  // To `hazards`, a task is a position in `records`.
  var steps = Set<Size>(), edges = Set<(Size, Size)>()
  var hazards = Hazards.new()
  for at, record in records {
    steps.add(record.step)
    edges.add((record.step, show_step))
    for dependency in hazards.add(at, lives.uses[record.step], oldest: 0) {
      edges.add((records[dependency.task].step, record.step))
    }
  }

  graph.strongly_connected_components(steps.keys(), edges.keys())
    .map(group => Loop { steps: group })
}
