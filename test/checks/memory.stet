// Plays buffers of 16 MB on real threads, and checks the process's peak memory against the budget.
// It would show a sheet that's copied because something still shares it, which no claim covers.

import overlap { Canvas, Options, Pass, Picture, Pixel, Sequence }
import ./measure { check_peak, peak_bytes, play }

const side = 2048
const sheet_bytes = 4 * side * side

fn blend(frame: Int, inputs: [Picture], edit outputs: [Canvas]) {
  var pixel = Pixel(frame)
  for input in inputs { pixel = pixel +% input.row(0)[0] }
  outputs[0].pixels().fill(pixel)
}

pub fn check_all() {
  before = peak_bytes()
  var sequence = Sequence.new()
  for name in ["echo", "trail", "screen"] { sequence.add_buffer(name, side, side) }
  sequence.add_pass(Pass { name: "zoom", effect: blend, reads: ["echo"], overwrites: ["echo"] })
  sequence.add_pass(Pass { name: "smear", effect: blend, reads: ["echo"], updates: ["trail"] })
  sequence.add_pass(Pass { name: "mix", effect: blend, reads: ["trail"], overwrites: ["screen"] })

  // The peak never falls, so the smaller budget goes first.
  for sheets in [4, 6] {
    budget_bytes = sheets * sheet_bytes
    _ = play(sequence, Options { screen: "screen", budget_bytes, frames: 60, workers: 4 })

    // A copy would take a whole sheet.
    check_peak(before, budget_bytes, slack_bytes: sheet_bytes * 3 / 4)
  }
}
