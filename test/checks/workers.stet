// The workers stop when they should, and join in when they're needed.

import overlap { Canvas, Options, Pass, Picture, Sequence }
import tasks
import ../../bench/busy { churn }
import ./measure { Wrong, add, check, check_once, play, with_buffers }

const slow_frame = 500

data Broken {}

fn always_slow(_frame: Int, _inputs: [Picture], edit outputs: [Canvas]) {
  churn(edit outputs[0], 5_000_000)
}

fn once_slow(frame: Int, _inputs: [Picture], edit outputs: [Canvas]) {
  churn(edit outputs[0], if frame == slow_frame { 100_000_000 } else { 1 })
}

// After `show` fails, a worker that's busy has to stop, though it has thousands of passes ready.
// They would take about a minute.
pub fn check_failure() {
  var sequence = Sequence.new()
  for name in ["screen", "trail"] { sequence.add_buffer(name, 1, 1) }
  sequence.add_pass(Pass { name: "churn", effect: always_slow, updates: ["trail"] })

  options = Options { screen: "screen", budget_bytes: 8, frames_in_flight: 6000 }
  check_once("Stopping after a failure", 10s, () => {
    _ = overlap.play(sequence, options, 0, (edit _, frame) => {
      if frame.number == 1 { fail Broken {} }
      :go_on
    }) catch Broken(_) {
      return
    }

    fail Wrong { what: "the failure was lost" }
  })
}

// `show` isn't called during a lead-in, so it can't stop one. A deadline has to.
pub fn check_deadline() {
  var sequence = with_buffers(["screen"])
  sequence.add_pass(Pass { name: "trail", effect: add(_, _, _, 1), updates: ["screen"] })

  options = Options { screen: "screen", budget_bytes: 400, start: 1_000_000_000_000 }
  _ = tasks.limit_waits(
    100ms,
    () => overlap.play(sequence, options, 0, (edit _, _) => :stop),
  ) catch e {
    return check(e is :canceled, "the reason that a long lead-in ended")
  }

  fail Wrong { what: "a long lead-in passed its deadline" }
}

// Two passes are brief for hundreds of frames, and then both are slow. The second mustn't have to
// wait for the first.
pub fn check_surprise() {
  var sequence = Sequence.new()
  for name in ["a", "b"] {
    sequence.add_buffer(name, 1, 1)
    sequence.add_pass(Pass { name, effect: once_slow, updates: [name] })
  }

  for workers in [2, 16] {
    options = Options { screen: "a", budget_bytes: 8, frames: slow_frame + 1, workers }
    events = play(sequence, options).trace.events
    [a, b, _] = events.last_items(3) else fail Wrong { what: "the last frame's events" }
    Console.print("a ran from {a.start} to {a.end}, and b from {b.start} to {b.end}.")
    check(b.start < a.end and a.start < b.end, "the slow passes' overlap")
  }
}
