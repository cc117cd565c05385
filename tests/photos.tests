// The made-up photos that the tests in this folder encode. Each is built by `photo_of`.

import lowpoly { Options }
import ../src/picture { Color }

pub const white: Color = [255, 255, 255]
pub const black: Color = [0, 0, 0]
pub const dark: Color = [27, 30, 36]
pub const gray: Color = [243, 243, 243]
pub const cream: Color = [250, 247, 240]
pub const teal: Color = [20, 120, 130]

pub data Photo { width: Int, height: Int, pixels: List<u8> }

// `color_at` is given a column and a row, and returns none where the photo is transparent. Only a
// photo with such a pixel has an alpha channel.
pub fn photo_of(width: Int, height: Int, color_at: fn(Int, Int) -> Color?) -> Photo {
  colors = List.filled_by(width * height, at => color_at(at % width, at / width))
  has_alpha = colors.has(none)
  var pixels = List<u8>()
  for color in colors {
    pixels.extend(color else black)
    if has_alpha {
      pixels.push(if color is none { 0 } else { 255 })
    }
  }

  Photo { width, height, pixels }
}

pub fn Photo.encode(self, max_length: Int, options: Options = Options {}) -> Text {
  lowpoly.encode(@pixels, @width, @height, max_length, options)
}

// The photo's placeholder, drawn at the photo's size.
pub fn Photo.redrawn(self, max_length: Int, options: Options = Options {}) -> List<u8> {
  lowpoly.draw(@encode(max_length, options), @width, @height)
}

pub data Area { left: Int, right: Int, top: Int, bottom: Int }

pub fn Area.has(self, column: Int, row: Int) -> Bool {
  @left <= column < @right and @top <= row < @bottom
}

pub fn all_of(color: Color, width: Int, height: Int) -> Photo {
  photo_of(width, height, (_, _) => color)
}

// A red disk with a dark blue square in it, on white.
pub fn disk_color(column: Int, row: Int, width: Int, height: Int) -> Color {
  (x, y) = (200 * column / width - 100, 200 * row / height - 100)
  if 0 < x < 40 and -40 < y < 10 { return [20, 30, 120] }
  if x * x + y * y < 70 * 70 { [220, 40, 30] } else { white }
}

pub fn disk(width: Int, height: Int) -> Photo {
  photo_of(width, height, (column, row) => disk_color(column, row, width, height))
}

// The photos from here on are 400 by 300, and `backdrop_at` gives what's behind their product.

const box_area = Area { left: 120, right: 280, top: 90, bottom: 210 }

// A rectangle of one color.
pub fn box(color: Color, backdrop_at: fn(Int, Int) -> Color?) -> Photo {
  photo_of(400, 300, (column, row) => {
    if box_area.has(column, row) { color } else { backdrop_at(column, row) }
  })
}

pub const small = Area { left: 80, right: 320, top: 60, bottom: 240 }
pub const large = Area { left: 40, right: 360, top: 30, bottom: 270 }
pub const stripes: List<Color> = [[255, 0, 0], [0, 255, 0], [0, 0, 255], [0, 255, 255]]
const print = Area { left: 140, right: 260, top: 105, bottom: 195 }

// A rectangle with a print of upright stripes, each 30 pixels wide.
pub fn printed(product: Area, color: Color, backdrop_at: fn(Int, Int) -> Color?) -> Photo {
  photo_of(400, 300, (column, row) => {
    if not product.has(column, row) { return backdrop_at(column, row) }
    if print.has(column, row) { stripes[(column - print.left) / 30] } else { color }
  })
}
