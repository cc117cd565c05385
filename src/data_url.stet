// Draws a picture as a PNG in a data URL, as large as an allowance of characters permits.

import codec
import ./decoder
import ./format { Shape }
import ./picture { Picture }
import ./png
import ./sweep
import ./triangle { Triangle }

// This is enough for one pixel of any color.
pub const min_allowance = 128

const prefix = "data:image/png;base64,"

// Finds a size that fits, where the next one up doesn't. A larger drawing sometimes compresses
// better, so there can be several. The sizes that are tried mustn't depend on the allowance, except
// through which of them fit, or a larger allowance could end at a smaller picture.
pub fn fitted(picture: Picture, shape: Shape, allowance: Int) -> Text {
  proved require picture.is_valid(), allowance >= min_allowance
  spec all = sweep.triangles(picture.grid, picture.points)
  claim never panics
  claim terminates
  claim result.size <= allowance
  claim any side in 1..=longest_side(shape) {
    result == drawn(picture, all, shape, side)
      and (side == longest_side(shape) or drawn(picture, all, shape, side + 1).size > allowance)
  }

  triangles = sweep.triangles(picture.grid, picture.points)
  var fitting: png.Side = 1, too_large = longest_side(shape) + 1
  var url = drawn(picture, triangles, shape, fitting)
  while too_large - fitting > 1 {
    invariant fitting < too_large <= longest_side(shape) + 1
    invariant url == drawn(picture, triangles, shape, fitting)
    invariant too_large > longest_side(shape)
      or drawn(picture, triangles, shape, too_large).size > allowance

    middle = (fitting + too_large) / 2
    larger = drawn(picture, triangles, shape, middle)
    if larger.size <= allowance {
      fitting = middle
      url = larger
    } else {
      too_large = middle
    }
  }

  url
}

fn longest_side(shape: Shape) -> png.Side { min(max(shape.width, shape.height), png.max_side) }

fn drawn(picture: Picture, triangles: [Triangle], shape: Shape, long_side: png.Side) -> Text {
  proved require picture.is_valid(), decoder.are_its_triangles(picture, triangles)
  claim never panics
  claim terminates
  claim if long_side == 1 { result.size <= min_allowance }

  (width, height) = scaled(shape, long_side)
  pixels = decoder.draw_with(picture, triangles, width, height)
  prefix + codec.base64(png.encode(pixels, width, height))
}

// The short side is rounded to the nearest pixel, with halves going up.
fn scaled(shape: Shape, long_side: png.Side) -> (png.Side, png.Side) {
  spec width = shape.width
  spec height = shape.height
  claim max(result.0, result.1) == long_side
  claim is_rounded(result.0, long_side * width, max(width, height))
  claim is_rounded(result.1, long_side * height, max(width, height))
  claim if long_side <= longest_side(shape) { result.0 <= width and result.1 <= height }

  (long, short) = (max(shape.width, shape.height), min(shape.width, shape.height))
  short_side = max((2 * long_side * short + long) / (2 * long), 1)
  if shape.width >= shape.height { (long_side, short_side) } else { (short_side, long_side) }
}

// The side is the nearest whole number to the quotient, or 1 if that would be 0.
spec fn is_rounded(side: Int, dividend: Int, divisor: Int) -> Bool {
  2 * dividend < (2 * side + 1) * divisor
    and (side == 1 or (2 * side - 1) * divisor <= 2 * dividend)
}
