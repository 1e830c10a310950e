// Plays buffers of 16 MB on real threads, and checks the process's peak memory against the budget.
// It would show a sheet that's copied because something still shares it, which no claim covers.

import io
import overlap { Canvas, Options, Pass, Picture, Pixel, Sequence }

const side = 2048
const sheet_bytes = 4 * side * side

fn blend(frame: Int, inputs: [Picture], edit outputs: [Canvas]) {
  var pixel = Pixel(frame)
  for input in inputs { pixel = pixel +% input.row(0)[0] }
  outputs[0].pixels().fill(pixel)
}

fn peak_bytes() -> Int? {
  status = io.read("/proc/self/status") catch io.Error { reason: :missing, .. } { return none }
  line = try status.utf8_lossy().lines().first_where(line => line.starts_with("VmHWM:"))
  1024 * try (try line.words().get(1)).to_int()
}

fn main() -> u8 {
  before = peak_bytes() else {
    io.save("{Env.get("SKIP_FILE") else return 1}", "the system doesn't report peak memory")
    return 0
  }

  var sequence = Sequence.new()
  for name in ["echo", "trail", "screen"] { sequence.add_buffer(name, side, side) }
  sequence.add_pass(Pass { name: "zoom", effect: blend, reads: ["echo"], overwrites: ["echo"] })
  sequence.add_pass(Pass { name: "smear", effect: blend, reads: ["echo"], updates: ["trail"] })
  sequence.add_pass(Pass { name: "mix", effect: blend, reads: ["trail"], overwrites: ["screen"] })

  // The peak never falls, so the smaller budget goes first.
  for sheets in [4, 6] {
    budget_bytes = sheets * sheet_bytes
    options = Options { screen: "screen", budget_bytes, frames: 60, workers: 4 }
    _ = overlap.play(sequence, options, 0, (edit _, _) => :go_on)
    taken = (peak_bytes() else return 1) - before
    Console.print("A budget of {budget_bytes} bytes took {taken}.")

    // Threads and bookkeeping take a little, and a copy would take a whole sheet.
    if taken > budget_bytes + sheet_bytes * 3 / 4 { return 1 }
  }

  0
}
