// Times the way to a start, on real threads.

import overlap { Canvas, Frames, Options, Pass, Picture, Pixel, Sequence }
import tasks

const far = 1_000_000_000_000
const scene_count = 10_000

fn paint(frame: Int, _inputs: [Picture], edit outputs: [Canvas]) {
  outputs[0].pixels().fill(Pixel(frame % 256))
}

fn stir(frame: Int, inputs: [Picture], edit outputs: [Canvas]) {
  edit row = outputs[0].row(0)
  row[0] = (row[0] *% 31) +% inputs[0].row(0)[0] +% u32.wrap(frame)
}

fn with_buffers(names: [Text]) -> Sequence {
  var sequence = Sequence.new()
  for name in names { sequence.add_buffer(name, 10, 10) }
  sequence
}

fn is_quick_to_get_far() -> Bool {
  var sequence = with_buffers(["screen"])
  sequence.add_pass(Pass { name: "paint", effect: paint, overwrites: ["screen"] })

  origin = Clock.monotonic()
  options = Options { screen: "screen", budget_bytes: 400, start: far }
  played = overlap.play(sequence, options, List<Int>(), (edit numbers, frame) => {
    numbers.push(frame.number)
    if numbers.size == 3 { :stop } else { :go_on }
  })

  took = Clock.monotonic() - origin
  Console.print("A far start took {took}.")
  played.state == [far, far + 1, far + 2] and took < 1s
}

// `show` isn't called during a lead-in, so it can't stop one.
fn can_cancel_a_lead_in() -> Bool {
  var sequence = with_buffers(["screen"])
  sequence.add_pass(Pass { name: "trail", effect: paint, updates: ["screen"] })

  options = Options { screen: "screen", budget_bytes: 400, start: far }
  _ = tasks.limit_waits(
    100ms,
    () => overlap.play(sequence, options, 0, (edit _, _) => :stop),
  ) catch e {
    Console.print("A long lead-in ended: {e}.")
    return e is :canceled
  }

  false
}

// Returns the last frame's first pixel, and how long it took to get it.
fn play_scenes(sequence: Sequence, start: Size) -> (Pixel, Duration) {
  origin = Clock.monotonic()
  options = Options { screen: "screen", budget_bytes: 800, frames: 3 * scene_count, start }
  played = overlap.play(sequence, options, Pixel(0), (edit last, frame) => {
    last = frame.picture.row(0)[0]
    :go_on
  })

  (played.state, Clock.monotonic() - origin)
}

// Every scene adds to the screen, so each is in the lead-in. It's timed against playing from 0.
fn is_quick_through_many_scenes() -> Bool {
  var sequence = with_buffers(["screen", "sky"])
  sequence.add_pass(Pass { name: "paint", effect: paint, overwrites: ["sky"] })
  for scene in 0..scene_count {
    during = Frames { start: 3 * scene, end: 3 * scene + 2 }
    sequence.add_pass(Pass {
      name: "{scene}",
      effect: stir,
      reads: ["sky"],
      updates: ["screen"],
      during,
    })
  }

  (expected, usual) = play_scenes(sequence, 0)
  (pixel, took) = play_scenes(sequence, 3 * scene_count - 1)
  Console.print("A lead-in of {scene_count} scenes took {took}, against {usual}.")
  pixel == expected and took < usual * 5 + 1s
}

fn main() -> u8 {
  u8(not (is_quick_to_get_far() and can_cancel_a_lead_in() and is_quick_through_many_scenes()))
}
