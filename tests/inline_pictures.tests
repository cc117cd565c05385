// An inline picture is a PNG of the drawing, as large as its allowance and its shape permit.

import lowpoly { inline_picture, max_side, min_allowance }
import ../src/picture { Grid }
import ../src/plain_png { Image }
import ../src/raster { Side }
import ../src/version_0
import ./helpers { FewPoints, image_in, inline_size, shape_of }
import ./pinned { flat, mug, uneven }

type SmallAllowance = Int where 128 <= it <= 600

test "an inline picture is compressed enough for a mug to be 44 pixels wide in 2,000 characters" {
  expect inline_size(mug, 2000, shape_of(400, 300)).0 >= 44
}

test "an inline picture has the shape's proportions, and isn't larger than it or 128" {
  (shape, expected) = each(
    (shape_of(300, 400), (96, 128)),
    (shape_of(40, 30), (40, 30)),
    (shape_of(256, 3), (128, 2)),
    (shape_of(3, 257), (1, 128)),
    (shape_of(1000, 1), (128, 1)),
    (shape_of(max_side, max_side), (128, 128)),
  )
  expect inline_size(mug, each(1_000_000, Int.max_value()), shape) == expected
}

test "the smallest allowance has room for an inline picture of one pixel" {
  expect image_in(inline_picture(flat, 128, shape_of(1, 1)))
    == Image { width: 1, height: 1, pixels: [99, 107, 123, 255] }
}

test "any string gets an inline picture in any shape" (
  grid: Grid,
  point_count: FewPoints,
  seed: u32,
  allowance: SmallAllowance,
  width: Side,
  height: Side,
) {
  text = version_0.random_string(grid.across, grid.down, point_count, seed)
  (columns, rows) = inline_size(text, allowance, shape_of(width, height))
  expect columns <= width and rows <= height
}

// In a square shape of that side, an ample allowance gives the picture of just that size.
test "an inline picture has no room for one more pixel, and never shrinks as its allowance grows" {
  lengths =
    List.filled_by(40, at => inline_picture(uneven, 1_000_000, shape_of(at + 1, at + 1)).size)
  expect not lengths.is_sorted()

  // The answer can only change at one of those lengths.
  var last = 1
  for allowance in lengths.flat_map(length => [length - 1, length]).sorted() {
    if allowance < min_allowance { continue }
    side = inline_size(uneven, allowance, shape_of(40, 40)).0
    expect side >= last and (side == 40 or lengths[side] > allowance)
    last = side
  }

  expect last == 40
}
