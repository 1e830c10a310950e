// Times 40 independent passes that cost nothing, except on every 30th frame, when each takes a
// while. It shows how soon the other workers join in when brief passes turn slow.

import cli
import overlap { Canvas, Options, Pass, Picture, Sequence }
import ./busy { churn }

// Prints what the slow frames took, and what their passes would take on one worker.
data Settings {
  workers: overlap.Workers = 4,  // how many passes may run at once
  rounds: Size = 120_000,        // the length of a slow pass, in steps of about 1.7 ns
}

Settings is cli.Cli {}

const pass_count = 40
const frame_count = 1500

fn is_slow(frame: Int) -> Bool { frame % 30 == 29 }

fn sometimes_slow(frame: Int, _inputs: [Picture], edit outputs: [Canvas], rounds: Size) {
  if is_slow(frame) { churn(edit outputs[0], rounds) }
}

fn main() -> u8 {
  settings = cli.read<Settings>("surprise") catch e { return cli.report(e) }
  var sequence = Sequence.new()
  effect = sometimes_slow(_, _, _, settings.rounds)
  for at in 0..pass_count {
    name = "{at}"
    sequence.add_buffer(name, 1, 1)
    sequence.add_pass(Pass { name, effect, updates: [name] })
  }

  options = Options {
    screen: "0",
    budget_bytes: 4 * pass_count,
    frames: frame_count,
    workers: settings.workers,
    frames_in_flight: 1,
    traced_frames: frame_count,
  }

  played = overlap.play(sequence, options, 0, (edit _, _) => :go_on)
  var spans = List<Duration>(), work = 0s
  for events in played.trace.events.chunks_by(event => event.frame) {
    if not is_slow(events[0].frame) { continue }
    spans.push(events[pass_count].start - events[0].start)
    for event in events { work += event.end - event.start }
  }

  spans.sort()
  (middle, slowest) = (spans[spans.size / 2], spans[spans.size - 1])
  Console.print("Middle {middle}, slowest {slowest}, of {work / spans.size} of work.")
  0
}
