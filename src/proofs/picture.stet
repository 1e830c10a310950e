// What an effect sees when it draws, and the lemmas on rows and bits that the proofs use.

part of picture

// `row` and `pixels` lend a place, and so can't have claims. These two call them as an effect does,
// return what they found there, and write any pixels in their place.
internal fn redraw_row(edit canvas: Canvas, y: Size, pixels: [Pixel]) -> List<Pixel> {
  proved require canvas.is_valid()
  spec start = y * old canvas.width
  claim canvas.is_valid()
    and canvas.width == old canvas.width
    and canvas.height == old canvas.height
  claim result.size == canvas.width
  claim every x in 0..result.size { result[x] == (old canvas).sheet.shown_at(start + x) }
  claim every at in 0..canvas.sheet.pixels.size {
    canvas.sheet.shown_at(at)
      == if start <= at < start + canvas.width {
        pixels[at - start]
      } else {
        (old canvas).sheet.shown_at(at)
      }
  }

  edit row = canvas.row(y)
  found = copy row
  row.copy_from(pixels)
  found
}

internal fn redraw_all(edit canvas: Canvas, pixels: [Pixel]) -> List<Pixel> {
  proved require canvas.is_valid()
  claim canvas.is_valid()
    and canvas.width == old canvas.width
    and canvas.height == old canvas.height
  claim result.size == canvas.width * canvas.height
  claim every at in 0..result.size { result[at] == (old canvas).sheet.shown_at(at) }
  claim every at in 0..result.size { canvas.sheet.shown_at(at) == pixels[at] }

  edit all = canvas.pixels()
  found = copy all
  all.copy_from(pixels)
  found
}

// Whether row `y` is among these rows of this word.
spec fn has_row(word: Int, rows: u64, y: Int) -> Bool {
  y / rows_per_word == word and has_bit(rows, y % rows_per_word)
}

proof fn all_row_bounds(size: Int, width: Int, top: Int, count: Int) {
  require width > 0, top >= 0, count >= 0
  claim every at in 0..size {
    (top * width <= at < top * width + count * width) == (top <= at / width < top + count)
  }
}

// `first` and `count` are the lowest run of set bits, as `clear_rows` finds it.
proof fn first_run(rows: u64, first: Int, count: Int, k: Int) {
  require rows != 0, 0 <= k < 64, 0 <= first < 64, 0 <= count <= 64
  require first == rows.trailing_zeros(), count == (~(rows >> first)).trailing_zeros()
  claim first + count <= 64 by bits
  claim if k < first + count { has_bit(rows, k) == (first <= k) } by bits
  claim has_bit(rows & ~lowest_bits(first + count), k)
    == (has_bit(rows, k) and k >= first + count) by bits
}

proof fn one_bit(rows: u64, bit: Int) {
  require 0 <= bit < 64
  claim ((rows & (u64(1) << bit)) != 0) == has_bit(rows, bit) by bits
  claim every k in 0..64 {
    has_bit(rows | (u64(1) << bit), k) == (has_bit(rows, k) or k == bit)
  } by bits

  claim every k in 0..64 {
    has_bit(rows & ~(u64(1) << bit), k) == (has_bit(rows, k) and k != bit)
  } by bits
}
