// The two ways in which a pass sees a buffer: as a Picture to read, or as a Canvas to draw on.

// The runtime gives a pixel no meaning, except that 0 is called black.
pub type Pixel = u32

pub const pixel_bytes = 4

// No list holds more items than this.
const max_pixels = 1 << 48

pub data Shape { width: Size, height: Size }
  where width >= 1 and height >= 1 and width * height <= max_pixels

// Returns none if no buffer can have these sides.
pub fn Shape.from_sides(width: Int, height: Int) -> Shape? {
  claim (result is not none) == (width >= 1 and height >= 1 and width * height <= max_pixels)

  if width < 1 or height < 1 or (try width.checked_mul(height)) > max_pixels { return none }
  Shape { width, height }
}

pub fn Shape.area(self) -> Size { @width * @height }

// A word of marks has a bit for each of this many rows.
const rows_per_word = 64

// Both are in pixels.
const cache_line = 16
const look_ahead = 48 * cache_line

// Rows that are shorter than this are cleared a word of marks at a time.
const narrow_width = cache_line

// The rows that a pass may have drawn on, and those that still hold some earlier picture. Any other
// row is black.
data Marks { drawn: u64 = 0, stale: u64 = 0 }

// The memory for one picture. It knows which of its rows aren't black, so that only those have to
// be cleared when it's overwritten.
pub type Sheet {
  pixels: List<Pixel>,
  // The length of the rows that are marked. A spare may last have been a buffer of another shape.
  width: Size,
  marks: List<Marks>,
}

pub fn Sheet.black(area: Size) -> Sheet {
  Sheet { pixels: List.filled(area, Pixel(0)), width: area, marks: [Marks {}] }
}

// Whether most of its rows may have been drawn on.
pub fn Sheet.is_mostly_drawn(self) -> Bool {
  @marks.sum(marks => marks.drawn.count_ones()) * @width > @pixels.size / 2
}

// Has the marks count rows of this shape.
fn Sheet.reshape(edit self, shape: Shape) {
  for word in 0..@marks.size { @clear_rows(word, @marks[word].drawn) }
  @width = shape.width
  @marks.clear()
  @marks.grow_to(shape.height.ceil_div(rows_per_word), Marks {})
}

// Clears each run of rows in one go.
fn Sheet.clear_rows(edit self, word: Size, rows: u64) {
  var left = rows
  while left != 0 {
    first = left.trailing_zeros()
    count = (~(left >> first)).trailing_zeros()
    top = word * rows_per_word + first
    clear(edit @pixels[top * @width..], count * @width, ahead: look_ahead)
    left &= ~lowest_bits(first + count)
  }
}

fn Sheet.clear_stale(edit self) {
  for word in 0..@marks.size {
    stale = replace(edit @marks[word].stale, 0)
    if stale != 0 { @clear_rows(word, stale) }
  }
}

// Clears the first `count` pixels. Clearing mostly waits for memory, so as it goes, it fetches the
// pixels that are `ahead` further on.
simd fn clear(edit pixels: [Pixel], count: Size, ahead: Size) {
  require count <= pixels.size

  whole_lines = count - count % cache_line
  for at in 0..whole_lines by cache_line {
    pixels.prefetch(at + ahead)
    edit line = pixels[at..at + cache_line]
    for x in 0..cache_line { line[x] = 0 }
  }

  pixels[whole_lines..count].fill(0)
}

fn lowest_bits(count: Int) -> u64 {
  if count >= rows_per_word { u64.max_value() } else { (u64(1) << count) - 1 }
}

// A buffer's pixels, which can't change. A copy of a Picture shares them.
pub type Picture { pub readonly width: Size, pub readonly height: Size, shared: Frozen<Sheet> }

internal fn Picture.of(shape: Shape, take shared: Frozen<Sheet>) -> Picture {
  require shared.pixels.size == shape.area()

  Picture { width: shape.width, height: shape.height, shared }
}

// All of the rows, from the top.
pub fn Picture.pixels(self) -> [Pixel] { @shared.pixels }

pub fn Picture.row(self, y: Int) -> [Pixel] {
  require 0 <= y < @height

  @shared.pixels[y * @width..(y + 1) * @width]
}

// A buffer that a pass is drawing on.
//
// The memory of an overwritten buffer still holds some earlier picture, and which one depends on
// timing. So each row of that is cleared just before it's first seen, and is then in the cache when
// the pass draws on it.
pub unique type Canvas {
  pub readonly width: Size,
  pub readonly height: Size,
  // Where the pixels go back to. The canvas knows this itself, since a pass can swap its outputs.
  internal readonly slot: Size,
  sheet: Sheet,
  // Whether every row has been handed out, so that a pass can call `pixels` as often as it likes.
  is_whole: Bool = false,
}

// Returns a canvas that's all black, whatever `sheet` holds.
internal fn Canvas.blank(shape: Shape, slot: Size, take sheet: Sheet) -> Canvas {
  require sheet.pixels.size == shape.area()
  tested claim if (old sheet).is_black_where_not_drawn() {
    every at in 0..shape.area() { result.sheet.shown_at(at) == 0 }
  }

  if sheet.width != shape.width { sheet.reshape(shape) }
  for edit marks in sheet.marks { marks = Marks { stale: marks.drawn } }
  Canvas { width: shape.width, height: shape.height, slot, sheet }
}

// Returns a canvas that begins with the picture in `sheet`, which has this shape or is black.
internal fn Canvas.over(shape: Shape, slot: Size, take sheet: Sheet) -> Canvas {
  require sheet.pixels.size == shape.area()

  if sheet.width != shape.width { sheet.reshape(shape) }
  Canvas { width: shape.width, height: shape.height, slot, sheet }
}

// A row that's never asked for costs nothing, so this is the fastest way to draw.
pub fn Canvas.row(edit self, y: Int) -> edit [Pixel] {
  require 0 <= y < @height

  start = y * @width
  end = start + @width
  bit = u64(1) << (y % rows_per_word)
  edit marks = @sheet.marks[y / rows_per_word]
  stale = marks.stale
  marks = Marks { drawn: marks.drawn | bit, stale: stale & ~bit }
  if (stale & bit) != 0 {
    if @width < narrow_width {
      marks.stale = 0
      @sheet.clear_rows(y / rows_per_word, stale)
    } else {
      is_next_stale = (stale & (bit <<% 1)) != 0
      clear(edit @sheet.pixels[start..], @width, ahead: if is_next_stale { @width } else { 0 })
    }
  }

  @sheet.pixels[start..end]
}

// All of the rows, from the top.
pub fn Canvas.pixels(edit self) -> edit [Pixel] {
  if not @is_whole { @open_all_rows() }
  @sheet.pixels[..]
}

// Returns the finished picture, in which whatever an overwriting pass didn't draw is black.
internal fn Canvas.into_sheet(take self) -> Sheet {
  claim result.pixels.size == (old self).sheet.pixels.size
  tested claim every at in 0..result.pixels.size {
    result.pixels[at] == (old self).sheet.shown_at(at)
  }

  @sheet.clear_stale()
  take @sheet
}

fn Canvas.open_all_rows(edit self) {
  claim @sheet.pixels.size == old @sheet.pixels.size
  tested claim every at in 0..@sheet.pixels.size {
    @sheet.pixels[at] == (old self).sheet.shown_at(at)
  }

  @sheet.clear_stale()
  for word, edit marks in @sheet.marks { marks.drawn = lowest_bits(@height - word * rows_per_word) }
  @is_whole = true
}

// The pixel that a pass would find at this place.
spec fn Sheet.shown_at(self, at: Int) -> Int {
  if @is_marked(at, marks => marks.stale) { 0 } else { @pixels[at] }
}

// This holds of every sheet that isn't in a canvas.
spec fn Sheet.is_black_where_not_drawn(self) -> Bool {
  every at in 0..@pixels.size { @is_marked(at, marks => marks.drawn) or @pixels[at] == 0 }
}

spec fn Sheet.is_marked(self, at: Int, rows: fn(Marks) -> u64) -> Bool {
  @width > 0
    and @marks.get(at / @width / rows_per_word) is some(marks)
    and ((rows(marks) >> (at / @width % rows_per_word)) & 1) == 1
}
