// A small copy of the photo, which the search compares its picture with.

import ./raster { Canvas, Side }
import ./picture { Color }
import ./triangle { Triangle }

// The error is summed in 32-bit lanes. One lane sees at most 256 * 256 / lanes pixels of a
// triangle, and each adds less than 2^18.
const lanes = 8
pub type ThumbnailSide = Int where 1 <= it <= 256

pub type Rgb = [u8; 3]

// Rows of red, green and blue bytes. If there's a fourth channel it's alpha, not premultiplied.
pub data Photo { pixels: [u8], width: Side, height: Side, channels: Int }
  where 3 <= channels <= 4 and pixels.size == channels * width * height

// A pixel has red in its lowest byte. Spare pixels at the end let a vector be read from anywhere.
pub type Thumbnail {
  pub readonly width: ThumbnailSide,
  pub readonly height: ThumbnailSide,
  pixels: List<u32>,
}

// Each pixel is the mean of a box of the photo's. What's transparent shows the background.
pub fn Thumbnail.of(
  photo: Photo,
  background: Rgb,
  width: ThumbnailSide,
  height: ThumbnailSide,
) -> Thumbnail {
  row_size = photo.width * photo.channels
  var pixels = List<u32>(), sums = List.filled(row_size, u32(0))
  for row in 0..height {
    (top, bottom) = box(row, height, photo.height)
    sums.fill(0)
    for source in top..bottom {
      line = photo.pixels[source * row_size..(source + 1) * row_size]
      if photo.channels == 3 {
        add_opaque(line, edit sums)
      } else {
        add_over(line, background, edit sums)
      }
    }

    for column in 0..width {
      (left, right) = box(column, width, photo.width)
      count = (right - left) * (bottom - top)
      var pixel: u32 = 0
      for channel in 0..3 {
        var total = 0
        for source in left..right { total += sums[source * photo.channels + channel] }
        pixel |= u32((total + count / 2) / count) << (8 * channel)
      }

      pixels.push(pixel)
    }
  }

  pixels.grow_by(lanes, 0)
  Thumbnail { width, height, pixels }
}

// The photo's rows or columns that one of the thumbnail's stands for. A small photo repeats them.
fn box(index: Int, count: ThumbnailSide, photo_count: Side) -> (Int, Int) {
  if photo_count < count {
    nearest = (2 * index + 1) * photo_count / (2 * count)
    return (nearest, nearest + 1)
  }

  (index * photo_count / count, (index + 1) * photo_count / count)
}

// A sum has at most 2^20 bytes in it, so it can't wrap. The operator only spares the guard.
simd fn add_opaque(line: [u8], edit sums: [u32]) {
  require sums.size == line.size

  for at, value in line { sums[at] = sums[at] +% u32(value) }
}

simd fn add_over(line: [u8], background: Rgb, edit sums: [u32]) {
  require sums.size == line.size

  for index in 0..line.size / 4 {
    alpha = u32(line[4 * index + 3])
    for channel in 0..3 {
      mixed = u32(line[4 * index + channel]) * alpha + u32(background[channel]) * (255 - alpha)
      sums[4 * index + channel] = sums[4 * index + channel] +% (mixed + 127) / 255
    }
  }
}

pub fn Thumbnail.color_at(self, column: Int, row: Int) -> Rgb {
  require 0 <= column < @width, 0 <= row < @height

  [red, green, blue, _] = @pixels[row * @width + column].le_bytes()
  [red, green, blue]
}

// The sum of squared differences between the pixels that a triangle paints and the thumbnail's.
pub simd fn Thumbnail.error_in(self, canvas: Canvas, triangle: Triangle, palette: [Color]) -> Int {
  require canvas.width == @width, canvas.height == @height

  ramps = canvas.blend(triangle, palette)
  var sums = [u32(0); lanes], offsets = [[u32(0); lanes]; 3]
  for channel in 0..3 {
    for k in 0..lanes { offsets[channel][k] = ramps[channel].per_column *% u32(k) }
  }

  canvas.each_span(triangle, (row, from, to) => {
    var column = from

    // The first vector is read even if the span is empty, which saves a branch that's hard to
    // predict.
    loop {
      wanted = @pixels[row * @width + column..][..lanes]
      left = i32.wrap(to - column)
      var squares = [u32(0); lanes]
      for channel in 0..3 {
        start = ramps[channel].at(row, column)
        for k in 0..lanes {
          miss = ((start +% offsets[channel][k]) >> 24) -% ((wanted[k] >> (8 * channel)) & 255)
          squares[k] = squares[k] +% miss *% miss
        }
      }

      for k in 0..lanes {
        sums[k] = sums[k] +% if i32(k) < left { squares[k] } else { 0 }
      }

      column += lanes
      if column >= to { break }
    }
  })

  var total = 0
  for k in 0..lanes { total += sums[k] }
  total
}
