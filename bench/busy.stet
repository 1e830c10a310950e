// Work that only takes time, for the benchmarks and for the checks on real threads.

import overlap { Canvas }

// Stirs a canvas's first pixel. A round takes about 1.7 ns.
pub fn churn(edit canvas: Canvas, rounds: Size) {
  edit row = canvas.row(0)
  var pixel = row[0]
  for _ in 0..rounds { pixel = (pixel *% 0x9e37_79b1).rotate_left(7) +% 1 }
  row[0] = pixel
}
