// Plays large demos of many scenes on real threads, in the memory of one scene. The process's peak
// memory shows that what a scene gives up is really reused or released.

import overlap {
  Canvas, Event, Frames, Options, Pass, Picture, Pixel, Sequence, SmallestBudget, Trace,
}
import ../../bench/busy { churn }
import ./measure { Wrong, check, check_once, check_peak, peak_bytes }

// Threads and bookkeeping take a little memory. Another copy of any large buffer would take more.
const slack_bytes = 3_500_000

fn fill(frame: Int, _inputs: [Picture], edit outputs: [Canvas]) {
  outputs[0].pixels().fill(Pixel(frame + 1))
}

// Takes several milliseconds, and much longer in one frame.
fn fill_slowly(frame: Int, inputs: [Picture], edit outputs: [Canvas], slowest_frame: Int) {
  fill(frame, inputs, edit outputs)
  churn(edit outputs[0], if frame == slowest_frame { 200_000_000 } else { 10_000_000 })
}

fn double(_frame: Int, inputs: [Picture], edit outputs: [Canvas]) {
  outputs[0].pixels().fill(2 * last_pixel(inputs[0]))
}

fn last_pixel(picture: Picture) -> Pixel { picture.row(picture.height - 1)[picture.width - 1] }

fn with_screen(width: Int, height: Int) -> Sequence {
  var sequence = Sequence.new()
  sequence.add_buffer("screen", width, height)
  sequence
}

// One pass fills the first of these buffers, and others double it into the rest and the screen.
fn add_chain(edit sequence: Sequence, names: [Text], during: Frames, take effect: overlap.Effect) {
  sequence.add_pass(Pass { name: names[0], effect, overwrites: [names[0]], during })
  for at, name in names {
    next = names.get(at + 1) else "screen"
    sequence.add_pass(Pass {
      name: "from {name}",
      effect: double,
      reads: [name],
      overwrites: [next],
      during,
    })
  }
}

// Frame n has to be `factor` times n + 1.
fn play(sequence: Sequence, frames: Size, budget_bytes: Size, factor: Int) -> Trace {
  options = Options { screen: "screen", budget_bytes, frames, workers: 4, traced_frames: 360 }
  played = overlap.play(sequence, options, List<Pixel>(), (edit shown, frame) => {
    shown.push(last_pixel(frame.picture))
    :go_on
  })

  check(played.state == List.filled_by(frames, frame => Pixel(factor * (frame + 1))), "frames")
  check(played.trace.memory_bytes <= budget_bytes, "memory figure")
  played.trace
}

fn play_on_smallest(
  sequence: Sequence,
  frames: Size,
  expected: SmallestBudget,
  factor: Int,
) -> Trace {
  check(overlap.smallest_budget(sequence, "screen", frames) == expected, "smallest budget")
  _ = play(
    sequence,
    frames,
    Size(expected.bytes - 1),
    factor,
  ) catch overlap.PlayError.budget_too_small(bytes, frame) {
    check(bytes == expected.bytes and frame == expected.frame, "refusal")
    return play(sequence, frames, Size(expected.bytes), factor)
  }

  fail Wrong { what: "one byte less was accepted" }
}

fn most_at_once(events: [Event]) -> Int {
  events.map(one => events.count(other => other.start <= one.start < other.end)).max() else 0
}

pub fn check_buffers_of_every_size() {
  before = peak_bytes()
  var sequence = with_screen(10, 10)
  for scene in 0..12 {
    sequence.add_buffer("{scene}", 1000 + scene, 1000)
    during = Frames { start: 30 * scene, end: 30 * scene + 30 }
    add_chain(edit sequence, ["{scene}"], during, fill_slowly(_, _, _, -1))
  }

  smallest = SmallestBudget { bytes: 4_044_400, frame: 330, buffers: ["screen", "11"] }
  _ = play_on_smallest(sequence, 360, smallest, factor: 2)
  check_peak(before, 4_044_400, slack_bytes)

  events = play(sequence, 360, 17_000_000, factor: 2).events
  check_peak(before, 17_000_000, slack_bytes)
  for scene in 0..12 {
    check(most_at_once(events.filter(event => event.pass == "{scene}")) == 4, "overlap in {scene}")
  }
}

pub fn check_full_screens() {
  before = peak_bytes()
  var sequence = with_screen(1920, 1080)
  for scene in 0..12 {
    names = List.filled_by(3, at => "{scene}.{at}")
    for name in names { sequence.add_buffer(name, 1920, 1080) }
    add_chain(edit sequence, names, Frames { start: 30 * scene, end: 30 * scene + 30 }, fill)
  }

  buffers: List<Text> = ["screen", "0.0", "0.1", "0.2"]
  _ = play_on_smallest(sequence, 360, SmallestBudget { bytes: 33_177_600, frame: 0, buffers }, 8)
  check_peak(before, 33_177_600, slack_bytes)
}

pub fn check_slow_frame_before_cut() {
  var sequence = with_screen(10, 10)
  for (name, width) in [("A", 100), ("B", 60), ("C", 50)] { sequence.add_buffer(name, width, 100) }
  add_chain(edit sequence, ["A"], Frames { end: 10 }, fill_slowly(_, _, _, 9))
  add_chain(edit sequence, ["B"], Frames { start: 10, end: 20 }, fill)
  add_chain(edit sequence, ["C"], Frames { start: 10, end: 20 }, fill)
  for budget_bytes in [1_000_000, 84_400, 84_399, 44_400] {
    trace = play(sequence, 20, budget_bytes, factor: 2)
    a = trace.events.last_where(event => event.pass == "A") else panic("A ran")
    b = trace.events.first_where(event => event.pass == "B") else panic("B ran")
    check((b.start >= a.end) == (budget_bytes < 84_400), "the cut")
    check((b.lacked_spare == "B") == (budget_bytes < 1_000_000), "the wait at the cut")
    check(b.renamed.is_empty() and trace.feedback.is_empty(), "the cut's trace")
  }
}

pub fn check_many_scenes() {
  var sequence = with_screen(1, 1)
  for scene in 1..=10_000 {
    sequence.add_buffer("{scene}", scene, 1)
    add_chain(edit sequence, ["{scene}"], Frames { start: 2 * scene - 2, end: 2 * scene }, fill)
  }

  smallest = SmallestBudget { bytes: 40_004, frame: 19_998, buffers: ["screen", "10000"] }
  check_once("10,000 scenes", 20s, () => {
    _ = play_on_smallest(sequence, 20_000, smallest, factor: 2)
  })
}
