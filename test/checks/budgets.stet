// With passes that overwrite several buffers, every budget takes about the same time as the
// smallest.

import overlap { Canvas, Frames, Options, Pass, Picture, Pixel, Sequence }
import random
import ./measure { about, add, check, check_time, draw_nothing, play, usual_options }

// The order in which the tiles are read, and so come free.
type Order = forward | backward | shuffled

pub fn check_all() {
  for sizes in [1, 2, 40, 4000] { check_mixed_tiles(sizes) }
  tenths = [12, 15, 18, 20, 25, 30, 100]
  check_budgets("510 tiles", squares(510, side: 64), tenths, frames: 600, pixel: 305_490)
  check_budgets("2,040 tiles", squares(2040, side: 32), tenths, frames: 60, pixel: 120_360)

  // Buffers of one width share their spares, and the narrowest are given them first.
  kinds: List<List<Int>> = [[1, 1], [2, 1], [1, 1, 1], [4, 2, 1], [3, 1, 1], [3, 3, 1]]
  for widths in kinds { check_starved(widths) }
}

// Each pass overwrites a buffer of each width, as one with a color and a depth buffer does. It's
// played with each number of spares that's too few for that, against none.
fn check_starved(widths: [Int]) {
  names = List.filled_by(widths.size, at => "{at}")
  var sequence = Sequence.new()
  for at, width in widths { sequence.add_buffer(names[at], width, 1) }
  for at in 0..1000 {
    sequence.add_pass(Pass { name: "{at}", effect: draw_nothing, overwrites: copy names })
  }

  least = 4 * widths.sum()
  options = Options { screen: "0", budget_bytes: least, frames: 60, frames_in_flight: 16 }
  limit = about(play(sequence, options).took)
  for spares in 1..widths.size {
    budget_bytes = least + 4 * widths.last_items(spares).sum()
    check_time("Widths {widths}, {spares} spare", limit, () => {
      play(sequence, Options { ..options, budget_bytes }).took
    })
  }
}

// Each of three scenes has 8,000 tiles of its own, which come in this many sizes.
fn check_mixed_tiles(sizes: Int) {
  var sequence = with_cleared_screen()
  for scene, order in Order.all {
    sides = List.filled_by(8000, tile => (100 + scene + tile % sizes, 1))
    add_tiles(edit sequence, sides, order, Frames { start: 10 * scene, end: 10 * scene + 10 })
  }

  check_budgets("Tiles of {sizes} sizes", sequence, [12, 20, 27, 100], frames: 30, pixel: 29 * 8000)
}

fn check_budgets(what: Str, sequence: Sequence, tenths: [Int], frames: Size, pixel: Int) {
  least = Size(overlap.smallest_budget(sequence, "screen", frames).bytes)
  options = Options { ..usual_options, budget_bytes: least, frames }
  limit = about(play(sequence, options).took)
  for factor in tenths {
    check_time("{what}, on {factor} tenths of the smallest budget", limit, () => {
      run = play(sequence, Options { ..options, budget_bytes: least * factor / 10 })
      check(run.pixel == pixel, "the last frame")
      run.took
    })
  }
}

fn squares(count: Size, side: Int) -> Sequence {
  var sequence = with_cleared_screen()
  add_tiles(edit sequence, List.filled(count, (side, side)), :forward, Frames {})
  sequence
}

fn with_cleared_screen() -> Sequence {
  var sequence = Sequence.new()
  sequence.add_buffer("screen", 1920, 1080)
  sequence.add_pass(Pass { name: "clear", effect: add(_, _, _, 0), overwrites: ["screen"] })
  sequence
}

// One pass overwrites all the tiles, and then a pass for each adds it to the screen.
fn add_tiles(edit sequence: Sequence, sides: [(Int, Int)], order: Order, during: Frames) {
  var tiles = List.filled_by(sides.size, tile => "tile {during.start} {tile}")
  for at, (width, height) in sides { sequence.add_buffer(tiles[at], width, height) }
  sequence.add_pass(Pass { name: "{during.start}", effect: number, overwrites: tiles, during })

  var rng = random.new(1)
  if order is :backward { tiles.reverse() }
  if order is :shuffled { rng.shuffle(edit tiles) }
  effect = add(_, _, _, 0)
  for name in tiles {
    sequence.add_pass(Pass { name, effect, reads: [name], updates: ["screen"], during })
  }
}

fn number(frame: Int, inputs: [Picture], edit outputs: [Canvas]) {
  add(frame, inputs, edit outputs, Pixel(frame))
}
