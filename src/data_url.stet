// Draws a picture as a PNG in a data URL, as large as an allowance of characters permits.

import codec
import ./decoder
import ./format { Shape }
import ./picture { Picture }
import ./png
import ./sweep
import ./triangle { Triangle }

// This is enough for one pixel of any color.
pub const min_allowance = 128

pub const prefix = "data:image/png;base64,"

// Finds a size that fits, where the next one up doesn't. A larger drawing sometimes compresses
// better, so there can be several. The sizes that are tried mustn't depend on the allowance, except
// through which of them fit, or a larger allowance could end at a smaller picture.
pub fn fitted(picture: Picture, shape: Shape, allowance: Int) -> Text {
  proved require picture.is_valid(), allowance >= min_allowance
  claim result.size <= allowance

  triangles = sweep.triangles(picture.grid, picture.points)
  var fitting: png.Side = 1, too_large = longest_side(shape) + 1
  var url = drawn(picture, triangles, shape, fitting)
  while too_large - fitting > 1 {
    middle = (fitting + too_large) / 2
    larger = drawn(picture, triangles, shape, middle)
    if larger.size <= allowance {
      fitting = middle
      url = larger
    } else {
      too_large = middle
    }
  }

  url
}

pub fn longest_side(shape: Shape) -> png.Side { min(max(shape.width, shape.height), png.max_side) }

pub fn drawn(picture: Picture, triangles: [Triangle], shape: Shape, long_side: png.Side) -> Text {
  proved require picture.is_valid(), triangles == sweep.triangles(picture.grid, picture.points)

  (width, height) = scaled(shape, long_side)
  pixels = decoder.draw_with(picture, triangles, width, height)
  prefix + codec.base64(png.encode(pixels, width, height))
}

// The short side is rounded to the nearest pixel, with halves going up.
pub fn scaled(shape: Shape, long_side: png.Side) -> (png.Side, png.Side) {
  (long, short) = (max(shape.width, shape.height), min(shape.width, shape.height))
  short_side = max((2 * long_side * short + long) / (2 * long), 1)
  if shape.width >= shape.height { (long_side, short_side) } else { (short_side, long_side) }
}
