import ./picture { Canvas, Picture }
import ./sequence { Frames, Pass }

fn draw_nothing(_frame: Int, _inputs: [Picture], edit _outputs: [Canvas]) {}

test "only an overwritten buffer asks for spares, and a zoomer needs two copies" {
  var sequence = Sequence.new()
  for name in ["updated", "scratch", "zoomed"] { sequence.add_buffer(name, 5, 2) }
  pass = Pass { name: "first", effect: draw_nothing, overwrites: ["scratch"] }
  sequence.add_pass(Pass { ..pass, updates: ["updated"] })
  sequence.add_pass(Pass {
    ..pass,
    name: "second",
    reads: ["zoomed"],
    overwrites: ["scratch", "zoomed"],
  })

  expect demands(sequence, 0, Limits { frames: none, frames_in_flight: 3 }) == [
    Demand { bytes: 40, own: 1, most: 1 },
    Demand { bytes: 40, own: 1, most: 6 },
    Demand { bytes: 40, own: 2, most: 4 },
  ]
}

test "a pass's frames may be as far off as an Int allows" {
  var sequence = Sequence.new()
  sequence.add_buffer("screen", 1, 1)
  (low, high) = (Int.min_value(), Int.max_value())
  pass = Pass { name: "always", effect: draw_nothing, overwrites: ["screen"] }
  sequence.add_pass(Pass { ..pass, during: Frames { start: low, end: high } })
  sequence.add_pass(Pass { ..pass, name: "never", during: Frames { start: high, end: low } })
  frames_in_flight = each(1, 5, Size.largest())
  expect demands(sequence, 0, Limits { frames: none, frames_in_flight })[0].most == frames_in_flight
}

const small_and_large = [
  Demand { bytes: 10, own: 1, most: 4 },
  Demand { bytes: 100, own: 2, most: 4 },
]

fn copies_within(budget: Size) -> List<Int> {
  divide(budget, small_and_large).map(share => Int(share.copies))
}

test "a budget that's too small says what would do" {
  expect divide(209, small_and_large) fails TooSmall { needed: 210 }
  expect copies_within(210) == [1, 2]
}

test "buffers take turns at the spares, the largest first" {
  expect copies_within(309) == [4, 2]
  expect copies_within(310) == [1, 3]
  expect copies_within(410) == [4, 3]
  expect copies_within(420) == [2, 4]
}

test "spares that could never be used aren't allocated" { expect copies_within(1 << 40) == [4, 4] }
