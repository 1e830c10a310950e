const two_by_three = Shape { width: 2, height: 3 }

fn stale() -> List<Pixel> { [1, 2, 3, 4, 5, 6] }

test "a shape has at least one pixel, and no more than a list can hold" {
  expect Shape.from_sides(2, 3) == two_by_three
  expect Shape.from_sides(each(0, -1, Int.max_value()), 3) is none
  expect Shape.from_sides(3, each(0, -1, 1 << 47)) is none
}

test "a picture is read by rows, or whole" {
  picture = Picture.of(two_by_three, Frozen.of(stale()))
  expect picture.row(1) == [3, 4]
  expect picture.pixels() == stale()
}

test "a blank canvas never shows what its memory held" {
  var canvas = Canvas.blank(two_by_three, 0, stale())
  expect canvas.row(each(0..3)) == [0, 0]
  expect canvas.pixels() == [0, 0, 0, 0, 0, 0]
}

test "what a pass doesn't draw on a blank canvas is black" {
  var canvas = Canvas.blank(two_by_three, 0, stale())
  canvas.row(1)[0] = 9
  canvas.row(0)[1] = 8
  expect canvas.into_pixels() == [0, 8, 9, 0, 0, 0]
}

test "a canvas over a picture keeps what the pass doesn't draw" {
  var canvas = Canvas.over(two_by_three, 0, stale())
  canvas.row(1)[0] = 9
  expect canvas.into_pixels() == [1, 2, 9, 4, 5, 6]
}
