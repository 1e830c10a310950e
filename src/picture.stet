// The two ways in which a pass sees a buffer: as a Picture to read, or as a Canvas to draw on.

// The runtime gives a pixel no meaning, except that 0 is called black.
pub type Pixel = u32

pub const pixel_bytes = 4

// No list holds more items than this.
const max_pixels = 1 << 48

pub data Shape { width: Size, height: Size }
  where width >= 1 and height >= 1 and width * height <= max_pixels

// Returns none if no buffer can have these sides.
pub fn Shape.from_sides(width: Int, height: Int) -> Shape? {
  claim (result is not none) == (width >= 1 and height >= 1 and width * height <= max_pixels)

  if width < 1 or height < 1 or (try width.checked_mul(height)) > max_pixels { return none }
  Shape { width, height }
}

pub fn Shape.area(self) -> Size { @width * @height }

// A buffer's pixels, which can't change. A copy of a Picture shares them.
pub type Picture {
  pub readonly width: Size,
  pub readonly height: Size,
  shared: Frozen<List<Pixel>>,
}

internal fn Picture.of(shape: Shape, take shared: Frozen<List<Pixel>>) -> Picture {
  require shared.size == shape.area()

  Picture { width: shape.width, height: shape.height, shared }
}

// All of the rows, from the top.
pub fn Picture.pixels(self) -> [Pixel] { @shared.value }

pub fn Picture.row(self, y: Int) -> [Pixel] {
  require 0 <= y < @height

  @shared.value[y * @width..(y + 1) * @width]
}

// A buffer that a pass is drawing on.
//
// The memory of an overwritten buffer still holds some earlier picture, and which one depends on
// timing. So each row is cleared before it's first seen, which costs less than clearing them all at
// the start, since the row is then in the cache when the pass draws on it.
pub unique type Canvas {
  pub readonly width: Size,
  pub readonly height: Size,
  // Where the pixels go back to. The canvas knows this itself, since a pass can swap its outputs.
  internal readonly slot: Size,
  memory: List<Pixel>,
  // The pixels from here on are stale.
  fresh: Size,
} where fresh <= memory.size

// Returns a canvas that's all black, whatever `memory` holds.
internal fn Canvas.blank(shape: Shape, slot: Size, take memory: List<Pixel>) -> Canvas {
  require memory.size == shape.area()
  claim every at in 0..result.memory.size { result.shown_at(at) == 0 }

  Canvas { width: shape.width, height: shape.height, slot, memory, fresh: 0 }
}

// Returns a canvas that begins with the picture in `memory`.
internal fn Canvas.over(shape: Shape, slot: Size, take memory: List<Pixel>) -> Canvas {
  require memory.size == shape.area()

  fresh = memory.size
  Canvas { width: shape.width, height: shape.height, slot, memory, fresh }
}

// Going through the rows from the top is the fastest way to draw.
pub fn Canvas.row(edit self, y: Int) -> edit [Pixel] {
  require 0 <= y < @height

  start = y * @width
  end = start + @width
  @freshen(end)
  @memory[start..end]
}

// All of the rows, from the top.
pub fn Canvas.pixels(edit self) -> edit [Pixel] {
  @freshen(@memory.size)
  @memory[..]
}

// Returns the finished picture, in which whatever an overwriting pass didn't draw is black.
internal fn Canvas.into_pixels(take self) -> List<Pixel> {
  claim result.size == (old self).memory.size
  claim every at in 0..result.size { result[at] == (old self).shown_at(at) }

  @freshen(@memory.size)
  take @memory
}

fn Canvas.freshen(edit self, end: Size) {
  require end <= @memory.size
  claim @fresh >= end and @memory.size == old @memory.size
  claim every at in 0..@memory.size { @shown_at(at) == (old self).shown_at(at) }

  if end <= @fresh { return }
  @memory[@fresh..end].fill(0)
  @fresh = end
}

// The pixel that a pass would find at this place.
spec fn Canvas.shown_at(self, at: Int) -> Int {
  if 0 <= at < @fresh { @memory[at] } else { 0 }
}
