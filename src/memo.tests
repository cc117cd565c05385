import ./picture { Point }

test "a triangle is drawn again only if a place or a color has changed" {
  a = Point { x: 0, y: 0, shade: 0 }
  b = Point { x: 63, y: 0, shade: 1 }
  c = Point { x: 63, y: 63, shade: 2 }
  var memo = Memo.new(2), palette: List<Color> = [[0, 0, 0], [31, 31, 31], [1, 2, 3]]
  expect memo.get_or_compute(Triangle { a, b, c }, palette, () => 1) == 1
  expect memo.get_or_compute(Triangle { a, b, c }, palette, () => 2) == 1
  expect memo.get_or_compute(Triangle { a, b, c: Point { ..c, x: 62 } }, palette, () => 3) == 3
  palette[each(0..3)][each(0..3)] = 16
  expect memo.get_or_compute(Triangle { a, b, c }, palette, () => 4) == 4
}
