// With a pass that overwrites many buffers, every budget takes about the same time as the smallest.

import overlap { Canvas, Options, Pass, Picture, Pixel, Sequence }
import ./measure { about, add, check, check_time, play, usual_options }

pub fn check_all() {
  tenths = [12, 15, 18, 20, 25, 30, 100]
  check_budgets("510 tiles", squares(510, side: 64), tenths, frames: 600, pixel: 305_490)
  check_budgets("2,040 tiles", squares(2040, side: 32), tenths, frames: 60, pixel: 120_360)
}

fn check_budgets(what: Str, sequence: Sequence, tenths: [Int], frames: Size, pixel: Int) {
  least = Size(overlap.smallest_budget(sequence, "screen", frames).bytes)
  options = Options { ..usual_options, budget_bytes: least, frames }
  limit = about(play(sequence, options).took)
  for factor in tenths {
    check_time("{what}, on {factor} tenths of the smallest budget", limit, () => {
      run = play(sequence, Options { ..options, budget_bytes: least * factor / 10 })
      check(run.pixel == pixel, "the last frame")
      run.took
    })
  }
}

fn squares(count: Size, side: Int) -> Sequence {
  var sequence = Sequence.new()
  sequence.add_buffer("screen", 1920, 1080)
  sequence.add_pass(Pass { name: "clear", effect: add(_, _, _, 0), overwrites: ["screen"] })
  tiles = List.filled_by(count, tile => "tile {tile}")
  for tile in tiles { sequence.add_buffer(tile, side, side) }
  sequence.add_pass(Pass { name: "split", effect: number, overwrites: tiles })
  for name in tiles {
    sequence.add_pass(Pass { name, effect: add(_, _, _, 0), reads: [name], updates: ["screen"] })
  }

  sequence
}

fn number(frame: Int, inputs: [Picture], edit outputs: [Canvas]) {
  add(frame, inputs, edit outputs, Pixel(frame))
}
