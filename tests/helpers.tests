// Options that the tests in this folder pass, and ways to look at the answers.

import lowpoly { Dimensions, Options }
import ../src/picture { Color }

pub type SmallSide = Int where 1 <= it <= 12
pub type ShortLength = Int where 7 <= it <= 40

pub const with_size = Options { keep_size: true }

pub fn keeping(background: Color) -> Options { Options { background, keep_background: true } }

pub fn shape_of(width: Int, height: Int) -> Dimensions { Dimensions { width, height } }

pub fn is_all(pixels: [u8], color: Color) -> Bool {
  pixels.chunks(4).all(pixel => pixel[..3] == color)
}

pub fn has_corners(pixels: [u8], width: Int, color: Color) -> Bool {
  count = pixels.size / 4
  [0, width - 1, count - width, count - 1].all(at => is_all(pixels.chunk(at, 4), color))
}

// How much of the rim of a drawing of 400 by 300 is exactly that color, rounded down.
pub fn rim_percent(drawing: [u8], color: Color) -> Int {
  var rim = List<Bool>()
  for at in 0..400 * 300 {
    if at % 400 is 0 | 399 or at / 400 is 0 | 299 { rim.push(is_all(drawing.chunk(at, 4), color)) }
  }

  100 * rim.count(is_exact => is_exact) / rim.size
}
