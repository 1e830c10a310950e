// The demo's effects. A pixel is 0xRRGGBB.

import math { tau }
import overlap { Canvas, Picture, Pixel }

// The glow buffer's sides are this many times shorter than the screen's.
pub const glow_scale = 4

const spark_count = 9
const palette: List<Pixel> = List.filled_by(256, at => rainbow(F64(at) / 256.0, 80.0))

// Overwrites the sky with rings and waves.
pub fn plasma(frame: Int, _inputs: [Picture], edit outputs: [Canvas]) {
  edit sky = outputs[0]
  time = F64(frame) / 60.0
  unit = 1.0 / F64(sky.height)
  columns = List.filled_by(sky.width, x => (F64(x) * unit * 4.0 + time).sin())
  (center_x, center_y) = (0.9 + 0.6 * (time * 0.7).sin(), 0.5 + 0.4 * (time * 0.9).cos())
  for y in 0..sky.height {
    wave = (F64(y) * unit * 5.0 - time * 1.3).sin()
    dy = F64(y) * unit - center_y
    edit row = sky.row(y)
    for x in 0..row.size {
      dx = F64(x) * unit - center_x
      height = columns[x] + wave + ((dx * dx + dy * dy).sqrt() * 9.0 - time * 2.0).sin()
      row[x] = palette[((height + 3.0) * 42.0).to_int_clamped(0, 255)]
    }
  }
}

// Draws some orbiting dots. The buffer is overwritten, so the rest of it is black.
pub fn sparks(frame: Int, _inputs: [Picture], edit outputs: [Canvas]) {
  edit canvas = outputs[0]
  radius = max(canvas.height / 50, 1)
  for spark in 0..spark_count {
    phase = F64(spark) / F64(spark_count)
    angle = F64(frame) / 45.0 + phase * tau
    reach = F64(canvas.height) * (0.2 + 0.1 * (angle * 3.0 + F64(frame) / 30.0).sin())
    center_x = (F64(canvas.width) / 2.0 + reach * angle.cos()).to_int_clamped(0, canvas.width - 1)
    center_y = (F64(canvas.height) / 2.0 + reach * angle.sin()).to_int_clamped(0, canvas.height - 1)
    for y in max(center_y - radius, 0)..min(center_y + radius + 1, canvas.height) {
      half = (radius * radius - (y - center_y) * (y - center_y)).isqrt()
      edit row = canvas.row(y)
      row[max(center_x - half, 0)..min(center_x + half + 1, row.size)].fill(rainbow(phase, 255.0))
    }
  }
}

// The feedback effect. Turns, enlarges and fades the last frame's echo, and adds the sparks.
pub fn zoom(frame: Int, inputs: [Picture], edit outputs: [Canvas]) {
  [last, fresh] = inputs else panic("zoom reads the echo and the sparks")
  edit echo = outputs[0]
  turn = 0.02 * (F64(frame) / 90.0).cos()

  // Positions are in 65,536ths of a pixel.
  cos = (turn.cos() * 0.975 * 65536.0).to_int_clamped(-65536, 65536)
  sin = (turn.sin() * 0.975 * 65536.0).to_int_clamped(-65536, 65536)
  (middle_x, middle_y) = (last.width / 2, last.height / 2)
  for y in 0..last.height {
    var u = middle_x * (65536 - cos) - (y - middle_y) * sin
    var v = middle_y * 65536 - middle_x * sin + (y - middle_y) * cos
    lit = fresh.row(y)
    edit row = echo.row(y)
    for x in 0..row.size {
      row[x] = if lit[x] != 0 { lit[x] } else { blend(sample(last, u, v), 0, 7) }
      u += cos
      v += sin
    }
  }
}

// Overwrites the glow with a small copy of its input.
pub fn shrink(_frame: Int, inputs: [Picture], edit outputs: [Canvas]) {
  for y in 0..outputs[0].height {
    source = inputs[0].row(y * glow_scale)
    edit row = outputs[0].row(y)
    for x in 0..row.size { row[x] = source[x * glow_scale] }
  }
}

// Blurs along one direction. It reads the glow and overwrites it, so it never sees its own work.
pub fn blur(_frame: Int, inputs: [Picture], edit outputs: [Canvas], dx: Int, dy: Int) {
  glow = inputs[0]
  pixels = glow.pixels()
  for y in 0..glow.height {
    edit row = outputs[0].row(y)
    for x in 0..row.size {
      var red_blue: u32 = 0, green: u32 = 0
      for step in -4..4 {
        near = pixels[
          (y + step * dy).clamp(0, glow.height - 1) * glow.width
            + (x + step * dx).clamp(0, glow.width - 1)
        ]
        red_blue += near & 0xff00ff
        green += near & 0xff00
      }

      row[x] = ((red_blue >> 3) & 0xff00ff) | ((green >> 3) & 0xff00)
    }
  }
}

// Overwrites the screen with the sum of the sky, the lights and their glow.
pub fn compose(_frame: Int, inputs: [Picture], edit outputs: [Canvas]) {
  [sky, lights, glow] = inputs else panic("compose reads the sky, the lights and the glow")
  for y in 0..sky.height {
    (back, front) = (sky.row(y), lights.row(y))
    halo = glow.row(y / glow_scale)
    edit row = outputs[0].row(y)
    for x in 0..row.size {
      row[x] = add_light(add_light(back[x], front[x]), halo[x / glow_scale])
    }
  }
}

// Updates the screen, since it draws only a strip of it.
pub fn progress(frame: Int, _inputs: [Picture], edit outputs: [Canvas], frames: Int) {
  edit screen = outputs[0]
  length = screen.width * (frame + 1) / frames
  for y in screen.height - max(screen.height / 120, 1)..screen.height {
    screen.row(y)[..length].fill(0xffffff)
  }
}

fn rainbow(phase: F64, brightness: F64) -> Pixel {
  var pixel: Pixel = 0
  for channel in 0..3 {
    level = brightness * (0.5 + 0.5 * ((phase + F64(channel) / 3.0) * tau).cos())
    pixel = (pixel << 8) | Pixel(level.to_int_clamped(0, 255))
  }

  pixel
}

// Returns the color between four pixels, or black outside the picture.
fn sample(picture: Picture, u: Int, v: Int) -> Pixel {
  (x, y) = (u >> 16, v >> 16)
  if not (0 <= x < picture.width - 1 and 0 <= y < picture.height - 1) { return 0 }
  (above, below) = (picture.row(y), picture.row(y + 1))
  (across, down) = (u8.wrap(u >> 8), u8.wrap(v >> 8))
  blend(blend(above[x], above[x + 1], across), blend(below[x], below[x + 1], across), down)
}

// Goes `amount` 256ths of the way from a to b.
fn blend(a: Pixel, b: Pixel, amount: u8) -> Pixel {
  (of_a, of_b) = (256 - u32(amount), u32(amount))
  red_blue = ((a & 0xff00ff) * of_a + (b & 0xff00ff) * of_b) >> 8
  green = ((a & 0xff00) * of_a + (b & 0xff00) * of_b) >> 8
  (red_blue & 0xff00ff) | (green & 0xff00)
}

fn add_light(a: Pixel, b: Pixel) -> Pixel {
  red = min((a & 0xff0000) + (b & 0xff0000), 0xff0000)
  green = min((a & 0xff00) + (b & 0xff00), 0xff00)
  red | green | min((a & 0xff) + (b & 0xff), 0xff)
}
