// A small copy of the photo, which the search compares its picture with.

import ./photo { Photo, Rgb }
import ./picture { Color }
import ./raster { Canvas }
import ./triangle { Triangle }

// The error is summed in 32-bit lanes. One lane sees at most 256 * 256 / lanes pixels of a
// triangle, and each adds less than 2^18.
const lanes = 8
pub type ThumbnailSide = Int where 1 <= it <= 256

// A pixel has red in its lowest byte. Spare pixels at the end let a vector be read from anywhere.
pub type Thumbnail {
  pub readonly width: ThumbnailSide,
  pub readonly height: ThumbnailSide,
  pixels: List<u32>,
}

// Each pixel is the mean of a box of the photo's. What's transparent shows the background.
pub fn Thumbnail.of(
  photo: Photo,
  background: Rgb,
  width: ThumbnailSide,
  height: ThumbnailSide,
) -> Thumbnail {
  var pixels = List.filled(width * height + lanes, u32(0))
  photo.shrink_into(edit pixels[..width * height], width, background)
  Thumbnail { width, height, pixels }
}

pub fn Thumbnail.color_at(self, column: Int, row: Int) -> Rgb {
  require 0 <= column < @width, 0 <= row < @height

  [red, green, blue, _] = @pixels[row * @width + column].le_bytes()
  [red, green, blue]
}

// The sum of squared differences between the pixels that a triangle paints and the thumbnail's.
pub simd fn Thumbnail.error_in(self, canvas: Canvas, triangle: Triangle, palette: [Color]) -> Int {
  require canvas.width == @width, canvas.height == @height

  ramps = canvas.blend(triangle, palette)
  var sums = [u32(0); lanes], offsets = [[u32(0); lanes]; 3]
  for channel in 0..3 {
    for k in 0..lanes { offsets[channel][k] = ramps[channel].per_column *% u32(k) }
  }

  canvas.each_span(triangle, (row, from, to) => {
    var column = from

    // The first vector is read even if the span is empty, which saves a branch that's hard to
    // predict.
    loop {
      wanted = @pixels[row * @width + column..][..lanes]
      left = i32.wrap(to - column)
      var squares = [u32(0); lanes]
      for channel in 0..3 {
        start = ramps[channel].at(row, column)
        for k in 0..lanes {
          miss = ((start +% offsets[channel][k]) >> 24) -% ((wanted[k] >> (8 * channel)) & 255)
          squares[k] = squares[k] +% miss *% miss
        }
      }

      for k in 0..lanes {
        sums[k] = sums[k] +% if i32(k) < left { squares[k] } else { 0 }
      }

      column += lanes
      if column >= to { break }
    }
  })

  var total = 0
  for k in 0..lanes { total += sums[k] }
  total
}
