// The two ways in which a pass sees a buffer: as a Picture to read, or as a Canvas to draw on.

part proofs/picture

// The runtime gives a pixel no meaning, except that 0 is called black.
pub type Pixel = u32

pub const pixel_bytes = 4

// No list holds more items than this.
const max_pixels = 1 << 48

pub data Shape { width: Size, height: Size }
  where width >= 1 and height >= 1 and width * height <= max_pixels

// Returns none if no buffer can have these sides.
pub fn Shape.from_sides(width: Int, height: Int) -> Shape? {
  claim (result is not none) == (width >= 1 and height >= 1 and width * height <= max_pixels)

  if width < 1 or height < 1 or (try width.checked_mul(height)) > max_pixels { return none }
  Shape { width, height }
}

pub fn Shape.area(self) -> Size { @width * @height }

// A word of marks has a bit for each of this many rows.
const rows_per_word = 64

// Both are in pixels.
const cache_line = 16
const look_ahead = 48 * cache_line

// Rows that are shorter than this are cleared a word of marks at a time.
const narrow_width = cache_line

// The rows that a pass may have drawn on, and those that still hold some earlier picture. Any other
// row is black.
data RowMarks { drawn: u64 = 0, stale: u64 = 0 }

type Positive = Size where it >= 1

// The memory for one picture. It knows which of its rows aren't black, so that only those have to
// be cleared when it's overwritten.
pub type Sheet {
  pixels: List<Pixel>,
  // The length of the rows that are marked. A spare may last have been a buffer of another shape.
  width: Positive,
  marks: List<RowMarks>,
}

pub fn Sheet.black(area: Positive) -> Sheet {
  claim result.pixels.size == area and result.is_black() and result.is_at_rest()

  Sheet { pixels: List.filled(area, Pixel(0)), width: area, marks: [RowMarks {}] }
}

// Whether most of its rows may have been drawn on.
pub fn Sheet.is_mostly_drawn(self) -> Bool {
  @marks.sum(marks => marks.drawn.count_ones()) * @width > @pixels.size / 2
}

// Has the marks count rows of this shape.
fn Sheet.reshape(edit self, shape: Shape) {
  claim @width == shape.width and @pixels.size == old @pixels.size
  claim if (old self).is_at_rest() and @pixels.size == shape.area() {
    @is_black() and @is_at_rest()
  }

  spec before = self
  for word in 0..@marks.size {
    invariant if before.is_at_rest() {
      every at in 0..@pixels.size {
        @pixels[at] == if at / @width / rows_per_word < word { 0 } else { before.pixels[at] }
      }
    }

    @clear_rows(word, @marks[word].drawn)
  }

  @width = shape.width
  @marks.clear()
  @marks.grow_to(shape.height.ceil_div(rows_per_word), RowMarks {})
}

// Clears each run of rows in one go.
fn Sheet.clear_rows(edit self, word: Size, rows: u64) {
  claim @width == old @width and @marks == old @marks and @pixels.size == old @pixels.size
  claim every at in 0..@pixels.size {
    @pixels[at] == if has_row(word, rows, at / @width) { 0 } else { (old @pixels)[at] }
  }

  var left = rows
  while left != 0 {
    // The rows that are no longer left are black, and no other has changed.
    invariant every at in 0..@pixels.size {
      is_cleared = has_row(word, rows, at / @width) and not has_row(word, left, at / @width)
      @pixels[at] == if is_cleared { 0 } else { (old @pixels)[at] }
    }

    first = left.trailing_zeros()
    count = (~(left >> first)).trailing_zeros()
    top = word * rows_per_word + first
    prove every k in 0..64 {
      has_bit(left, k)
          == (first <= k < first + count or has_bit(left & ~lowest_bits(first + count), k))
        and not (k < first + count and has_bit(left & ~lowest_bits(first + count), k))
    } by {
      first_run(left, first, count, k)
    }

    prove first + count <= 64 by { first_run(left, first, count, 0) }
    spec earlier = @pixels
    clear(edit @pixels[top * @width..], count * @width, ahead: look_ahead)
    prove every at in 0..@pixels.size {
      @pixels[at] == if top <= at / @width < top + count { 0 } else { earlier[at] }
    }

    left &= ~lowest_bits(first + count)
  }
}

fn Sheet.clear_stale(edit self) {
  claim @width == old @width and @pixels.size == old @pixels.size and @marks.size == old @marks.size
  claim every word in 0..@marks.size {
    @marks[word] == RowMarks { drawn: (old @marks)[word].drawn }
  }

  claim every at in 0..@pixels.size { @pixels[at] == (old self).shown_at(at) }

  spec before = self
  for word in 0..@marks.size {
    // The picture stays the same, and once no row is stale, the pixels are that picture.
    invariant every at in 0..@pixels.size { @shown_at(at) == before.shown_at(at) }

    @clear_stale_word(word)
  }
}

inline fn Sheet.clear_stale_word(edit self, word: Size) {
  claim @width == old @width and @pixels.size == old @pixels.size
  claim word < @marks.size
    and @marks == (old @marks).with_item_at(word, RowMarks { drawn: (old @marks)[word].drawn })
  claim every at in 0..@pixels.size { @shown_at(at) == (old self).shown_at(at) }

  stale = replace(edit @marks[word].stale, 0)
  if stale != 0 { @clear_rows(word, stale) }
}

// Clears the first `count` pixels. Clearing mostly waits for memory, so as it goes, it fetches the
// pixels that are `ahead` further on.
simd fn clear(edit pixels: [Pixel], count: Size, ahead: Size) {
  require count <= pixels.size
  claim every at in 0..pixels.size {
    pixels[at] == if at < count { 0 } else { (old pixels)[at] }
  }

  whole_lines = count - count % cache_line
  for at in 0..whole_lines by cache_line {
    invariant every other in 0..pixels.size {
      pixels[other] == if other < at { 0 } else { (old pixels)[other] }
    }

    pixels.prefetch(at + ahead)
    edit line = pixels[at..at + cache_line]
    for x in 0..cache_line { line[x] = 0 }
  }

  pixels[whole_lines..count].fill(0)
}

fn lowest_bits(count: Int) -> u64 {
  claim every k in 0..64 { has_bit(result, k) == (k < count) }

  if count >= rows_per_word { u64.max_value() } else { (u64(1) << count) - 1 }
}

// A buffer's pixels, which can't change. A copy of a Picture shares them.
pub type Picture { pub readonly width: Size, pub readonly height: Size, shared: Frozen<Sheet> }

internal fn Picture.of(shape: Shape, take shared: Frozen<Sheet>) -> Picture {
  require shared.pixels.size == shape.area()

  Picture { width: shape.width, height: shape.height, shared }
}

// All of the rows, from the top.
pub fn Picture.pixels(self) -> [Pixel] { @shared.pixels }

pub fn Picture.row(self, y: Int) -> [Pixel] {
  require 0 <= y < @height

  @shared.pixels[y * @width..(y + 1) * @width]
}

// A buffer that a pass is drawing on.
//
// The memory of an overwritten buffer still holds some earlier picture, and which one depends on
// timing. So each row of that is cleared just before it's first seen, and is then in the cache when
// the pass draws on it.
pub unique type Canvas {
  pub readonly width: Size,
  pub readonly height: Size,
  // Where the pixels go back to. The canvas knows this itself, since a pass can swap its outputs.
  internal readonly slot: Size,
  sheet: Sheet,
  // Whether every row has been handed out, so that a pass can call `pixels` as often as it likes.
  is_whole: Bool = false,
}

// Returns a canvas that's all black, whatever `sheet` holds.
internal fn Canvas.blank(shape: Shape, slot: Size, take sheet: Sheet) -> Canvas {
  require sheet.pixels.size == shape.area()
  claim result.width == shape.width and result.height == shape.height and result.slot == slot
  claim if sheet.is_at_rest() {
    result.is_valid() and every at in 0..shape.area() { result.sheet.shown_at(at) == 0 }
  }

  if sheet.width != shape.width { sheet.reshape(shape) }
  for edit marks in sheet.marks { marks = RowMarks { stale: marks.drawn } }
  Canvas { width: shape.width, height: shape.height, slot, sheet }
}

// Returns a canvas that begins with the picture in `sheet`, which has this shape or is black.
internal fn Canvas.over(shape: Shape, slot: Size, take sheet: Sheet) -> Canvas {
  require sheet.pixels.size == shape.area()
  claim result.width == shape.width and result.height == shape.height and result.slot == slot
  claim if sheet.is_at_rest() { result.is_valid() }
  claim if sheet.is_at_rest() and (sheet.width == shape.width or sheet.is_black()) {
    every at in 0..shape.area() { result.sheet.shown_at(at) == sheet.pixels[at] }
  }

  if sheet.width != shape.width { sheet.reshape(shape) }
  Canvas { width: shape.width, height: shape.height, slot, sheet }
}

// A row that's never asked for costs nothing, so this is the fastest way to draw.
pub fn Canvas.row(edit self, y: Int) -> edit [Pixel] {
  require 0 <= y < @height

  @open_row(y)
  @sheet.pixels[y * @width..(y + 1) * @width]
}

// All of the rows, from the top.
pub fn Canvas.pixels(edit self) -> edit [Pixel] {
  if not @is_whole { @open_all_rows() }
  @sheet.pixels[..]
}

// Returns the finished picture, in which whatever an overwriting pass didn't draw is black.
internal fn Canvas.into_sheet(take self) -> Sheet {
  claim result.pixels.size == (old self).sheet.pixels.size
  claim every at in 0..result.pixels.size { result.pixels[at] == (old self).sheet.shown_at(at) }
  claim if (old self).is_valid() { result.is_at_rest() and result.width == (old self).width }

  @sheet.clear_stale()
  take @sheet
}

inline fn Canvas.open_row(edit self, y: Size) {
  claim @width == old @width and @height == old @height and @slot == old @slot
  claim if (old self).is_valid() {
    @is_valid()
      and (every at in 0..@sheet.pixels.size {
        @sheet.shown_at(at) == (old self).sheet.shown_at(at)
      })
      and every at in y * @width..(y + 1) * @width { @sheet.is_open(at) }
  }

  spec before = self
  bit = u64(1) << (y % rows_per_word)
  edit marks = @sheet.marks[y / rows_per_word]
  stale = marks.stale
  proof one_bit(marks.drawn, y % rows_per_word)
  proof if before.is_valid() {
    all_row_bounds((y + 1) * @width + @sheet.pixels.size, @width, y, 1)
  }

  marks = RowMarks { drawn: marks.drawn | bit, stale: stale & ~bit }
  if (stale & bit) == 0 { return }
  if @width < narrow_width {
    marks.stale = 0
    @sheet.clear_rows(y / rows_per_word, stale)
  } else {
    is_next_stale = (stale & (bit <<% 1)) != 0
    clear(edit @sheet.pixels[y * @width..], @width, ahead: if is_next_stale { @width } else { 0 })
  }
}

fn Canvas.open_all_rows(edit self) {
  claim @width == old @width and @height == old @height and @slot == old @slot and @is_whole
  claim @sheet.pixels.size == old @sheet.pixels.size
  claim every at in 0..@sheet.pixels.size { @sheet.pixels[at] == (old self).sheet.shown_at(at) }
  claim if (old self).is_valid() { @is_valid() }

  @sheet.clear_stale()
  for word, edit marks in @sheet.marks { marks.drawn = lowest_bits(@height - word * rows_per_word) }
  @is_whole = true
}

pub spec fn Sheet.bytes(self) -> Int { 4 * @pixels.size }

// The pixel that a pass would find at this place.
spec fn Sheet.shown_at(self, at: Int) -> Int {
  if @is_stale(at) { 0 } else { @pixels[at] }
}

// This holds of every sheet that isn't in a canvas. It's black where it isn't marked as drawn.
pub spec fn Sheet.is_at_rest(self) -> Bool {
  @has_marks_for_all()
    and (every word in 0..@marks.size { @marks[word].stale == 0 })
    and every at in 0..@pixels.size { @is_drawn(at) or @pixels[at] == 0 }
}

// This holds of every canvas.
spec fn Canvas.is_valid(self) -> Bool {
  @sheet.width == @width
    and @sheet.pixels.size == @width * @height
    and @sheet.has_marks_for_all()
    and (every at in 0..@sheet.pixels.size { @sheet.is_drawn(at) or @sheet.shown_at(at) == 0 })
    and if @is_whole {
      every at in 0..@sheet.pixels.size { @sheet.is_open(at) }
    }
}

spec fn Sheet.is_black(self) -> Bool {
  every at in 0..@pixels.size { @pixels[at] == 0 }
}

spec fn Sheet.has_marks_for_all(self) -> Bool {
  every at in 0..@pixels.size { at / @width / rows_per_word < @marks.size }
}

// Whether a pass may be handed this pixel.
spec fn Sheet.is_open(self, at: Int) -> Bool { @is_drawn(at) and not @is_stale(at) }

spec fn Sheet.is_drawn(self, at: Int) -> Bool {
  @marks.get(at / @width / rows_per_word) is some(marks)
    and has_bit(marks.drawn, at / @width % rows_per_word)
}

spec fn Sheet.is_stale(self, at: Int) -> Bool {
  @marks.get(at / @width / rows_per_word) is some(marks)
    and has_bit(marks.stale, at / @width % rows_per_word)
}
