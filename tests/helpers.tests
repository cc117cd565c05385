// Arguments that the tests in this folder pass, and ways to look at the answers.

import codec
import lowpoly { Dimensions, Options, draw, inline_picture }
import ../src/picture { Color }
import ../src/plain_png { Image }

pub type SmallSide = Int where 1 <= it <= 12
pub type ShortLength = Int where 7 <= it <= 40
pub type FewPoints = Int where 0 <= it <= 24

pub const alphabet = "ABCDEFGHIJKLMNOPQRSTUVWXYZabcdefghijklmnopqrstuvwxyz0123456789-_"
pub const with_size = Options { keep_size: true }

pub fn keeping(background: Color) -> Options { Options { background, keep_background: true } }

pub fn shape_of(width: Int, height: Int) -> Dimensions { Dimensions { width, height } }

pub fn is_opaque(pixels: [u8]) -> Bool { pixels.chunks(4).all(pixel => pixel[3] == 255) }

pub fn is_all(pixels: [u8], color: Color) -> Bool {
  pixels.chunks(4).all(pixel => pixel[..3] == color)
}

pub fn has_corners(pixels: [u8], width: Int, color: Color) -> Bool {
  count = pixels.size / 4
  [0, width - 1, count - width, count - 1].all(at => is_all(pixels.chunk(at, 4), color))
}

// How much of the rim of a drawing of 400 by 300 is exactly that color, rounded down.
pub fn rim_percent(drawing: [u8], color: Color) -> Int {
  var rim = List<Bool>()
  for at in 0..400 * 300 {
    if at % 400 is 0 | 399 or at / 400 is 0 | 299 { rim.push(is_all(drawing.chunk(at, 4), color)) }
  }

  100 * rim.count(is_exact => is_exact) / rim.size
}

pub fn image_in(url: Str) -> Image {
  encoded = url.strip_prefix("data:image/png;base64,") else panic("it's a data URL")
  plain_png.read(codec.from_base64_exact(encoded, codec.base64_standard) else panic("it's base64"))
}

// The size of an inline picture, which has to fit and to have the pixels that `draw` gives.
pub fn inline_size(text: Str, allowance: Int, shape: Dimensions?) -> (Int, Int) {
  url = inline_picture(text, allowance, shape)
  image = image_in(url)
  expect url.size <= allowance and image.pixels == draw(text, image.width, image.height)
  (image.width, image.height)
}
