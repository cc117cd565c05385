// Options that the tests in this folder pass, and ways to look at the answers.

import lowpoly { Dimensions, Options }
import ../src/picture { Color }

pub const with_size = Options { keep_size: true }

pub fn keeping(background: Color) -> Options { Options { background, keep_background: true } }

pub fn shape_of(width: Int, height: Int) -> Dimensions { Dimensions { width, height } }

pub fn is_all(pixels: [u8], color: Color) -> Bool {
  pixels.chunks(4).all(pixel => pixel[..3] == color)
}

pub fn has_corners(pixels: [u8], width: Int, color: Color) -> Bool {
  count = pixels.size / 4
  [0, width - 1, count - width, count - 1].all(at => is_all(pixels.chunk(at, 4), color))
}
