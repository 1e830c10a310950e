// Cheap effects, so that the benchmark's time goes to the runtime. A pixel is 0xRRGGBB.

import overlap { Canvas, Picture, Pixel }

// The rows of a layer that its passes touch. They move down by one in each frame.
pub data Band { layer: Int, rows: Int }

fn Band.top(self, frame: Int, height: Int) -> Int { (frame + 7 * @layer) % (height - @rows + 1) }

// Overwrites the screen with a gradient.
pub fn backdrop(frame: Int, _inputs: [Picture], edit outputs: [Canvas]) {
  edit screen = outputs[0]
  for y in 0..screen.height { screen.row(y).fill(Pixel((y + frame) % 64)) }
}

// Overwrites the screen with one line on black.
pub fn horizon(frame: Int, _inputs: [Picture], edit outputs: [Canvas]) {
  edit screen = outputs[0]
  screen.row(frame % screen.height).fill(0x404040)
}

pub fn stripe(frame: Int, _inputs: [Picture], edit outputs: [Canvas], band: Band) {
  edit layer = outputs[0]
  top = band.top(frame, layer.height)
  for y in top..top + band.rows {
    color = u32.wrap(frame * 0x010203 + y * 0x0500 + band.layer)
    edit row = layer.row(y)
    for x in 0..row.size { row[x] = (color +% u32.wrap(x)) & 0x3f3f3f }
  }
}

pub fn flood(frame: Int, _inputs: [Picture], edit outputs: [Canvas], band: Band) {
  outputs[0].pixels().fill(u32.wrap(frame * 0x030201 + band.layer) & 0x1f1f1f)
}

pub fn filter_across(frame: Int, inputs: [Picture], edit outputs: [Canvas], band: Band) {
  top = band.top(frame, inputs[0].height)
  for y in top..top + band.rows {
    source = inputs[0].row(y)
    average(source[..source.size - 1], source[1..], edit outputs[0].row(y)[1..])
  }
}

pub fn filter_down(frame: Int, inputs: [Picture], edit outputs: [Canvas], band: Band) {
  top = band.top(frame, inputs[0].height)
  for y in top..top + band.rows {
    average(inputs[0].row(max(y - 1, 0)), inputs[0].row(y), edit outputs[0].row(y))
  }
}

// Adds a layer's band to the screen, at a place of the layer's own.
pub fn add(frame: Int, inputs: [Picture], edit outputs: [Canvas], band: Band) {
  layer = inputs[0]
  edit screen = outputs[0]
  left = band.layer * 97 % (screen.width - layer.width)
  down = band.layer * 53 % (screen.height - layer.height)
  top = band.top(frame, layer.height)
  for y in top..top + band.rows {
    source = layer.row(y)
    edit row = screen.row(down + y)[left..left + source.size]
    for x in 0..row.size { row[x] = (row[x] +% source[x]) & 0xffffff }
  }
}

// The feedback effect. The last frame's picture rises by a row, and a new row comes in below.
pub fn rise(frame: Int, inputs: [Picture], edit outputs: [Canvas]) {
  last = inputs[0]
  for y in 1..last.height {
    average(last.row(y - 1), last.row(y), edit outputs[0].row(y - 1))
  }

  outputs[0].row(last.height - 1).fill(u32.wrap(frame * 0x070503) & 0xffffff)
}

fn average(a: [Pixel], b: [Pixel], edit out: [Pixel]) {
  require a.size == out.size, b.size == out.size

  for x in 0..out.size { out[x] = ((a[x] >> 1) & 0x7f7f7f) + ((b[x] >> 1) & 0x7f7f7f) }
}
