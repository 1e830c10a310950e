const two_by_three = Shape { width: 2, height: 3 }

fn stale() -> Sheet {
  var canvas = Canvas.blank(two_by_three, 0, Sheet.black(6))
  canvas.pixels().copy_from([1, 2, 3, 4, 5, 6])
  canvas.into_sheet()
}

test "a shape has at least one pixel, and no more than a list can hold" {
  expect Shape.from_sides(2, 3) == two_by_three
  expect Shape.from_sides(each(0, -1, Int.max_value()), 3) is none
  expect Shape.from_sides(3, each(0, -1, 1 << 47)) is none
}

test "a picture is read by rows, or whole" {
  picture = Picture.of(two_by_three, Frozen.of(stale()))
  expect picture.row(1) == [3, 4]
  expect picture.pixels() == [1, 2, 3, 4, 5, 6]
}

test "a blank canvas never shows what its memory held" {
  var canvas = Canvas.blank(two_by_three, 0, stale())
  expect canvas.row(each(0..3)) == [0, 0]
  expect canvas.pixels() == [0, 0, 0, 0, 0, 0]
}

test "what a pass doesn't draw on a blank canvas is black" {
  var canvas = Canvas.blank(two_by_three, 0, stale())
  canvas.row(1)[0] = 9
  canvas.row(0)[1] = 8
  expect canvas.into_sheet().pixels == [0, 8, 9, 0, 0, 0]
}

test "a canvas over a picture keeps what the pass doesn't draw" {
  var canvas = Canvas.over(two_by_three, 0, stale())
  canvas.row(1)[0] = 9
  expect canvas.into_sheet().pixels == [1, 2, 9, 4, 5, 6]
}

// These have the same area, and their heights fall on both sides of a word of marks.
table Format | width: Size | height: Size {
  column     | 1           | 192
  tall       | 2           | 96
  one_word   | 3           | 64
  ragged     | 24          | 8
  wide       | 64          | 3
  line       | 192         | 1
}

type Stroke = rows(u8, u8) | pixel(u8)
data Visit { format: Format?, strokes: List<Stroke> }
type Visits = List<Visit> where it.size <= 8

// A visit with a format overwrites the sheet, and one with none updates it.
test "a sheet that's used again and again agrees with a list that's cleared whole" (
  visits: Visits,
) {
  var sheet = Sheet.black(192), plain = List.filled(192, Pixel(0)), format = Format.tall
  for visit in visits {
    format = visit.format else format
    shape = Shape { width: format.width, height: format.height }
    var canvas = if visit.format is none {
      Canvas.over(shape, 0, sheet)
    } else {
      Canvas.blank(shape, 0, sheet)
    }

    if visit.format is not none { plain.fill(0) }
    for stroke in visit.strokes {
      match stroke {
        :rows(top, count) => for step in 0..=count {
          y = (Int(top) + Int(step)) % shape.height
          expect canvas.row(y) == plain[y * shape.width..(y + 1) * shape.width]
          canvas.row(y).fill(Pixel(y + 1))
          plain[y * shape.width..(y + 1) * shape.width].fill(Pixel(y + 1))
        }
        :pixel(at) => {
          expect canvas.pixels() == plain
          canvas.pixels()[at % 192] += 1
          plain[at % 192] += 1
        }
      }
    }

    sheet = canvas.into_sheet()
    expect sheet.pixels == plain
  }
}
