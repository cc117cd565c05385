// A small copy of the photo, which the search compares its picture with.

import masks
import ./photo { Photo }
import ./picture { Cells, Color, max_cells }
import ./raster { Canvas, lanes, offsets_of }
import ./triangle { Triangle }

pub type ThumbnailSide = Int where 1 <= it <= 256

pub const pixels_per_cell = 3
const min_side = 32

// The most that `side_for` gives.
pub const largest_side = pixels_per_cell * max_cells

// The size that the search uses for a side of the grid. MomentTable's precision depends on it.
pub fn side_for(cells: Cells) -> ThumbnailSide { max(pixels_per_cell * cells, min_side) }

// A pixel has red in its lowest byte. Spare pixels at the end let a vector be read from anywhere.
pub type Thumbnail {
  pub readonly width: ThumbnailSide,
  pub readonly height: ThumbnailSide,
  pixels: List<u32>,
}
  claim @pixels.size == @width * @height + lanes

// Each pixel is the mean of a box of the photo's. What's transparent shows the background.
pub fn Thumbnail.of(
  photo: Photo,
  background: Color,
  width: ThumbnailSide,
  height: ThumbnailSide,
) -> Thumbnail {
  var pixels = List.filled(width * height + lanes, u32(0))
  photo.shrink_into(edit pixels[..width * height], width, background)
  Thumbnail { width, height, pixels }
}

// Gives a color to each pixel that `matches` accepts.
pub fn Thumbnail.repainted(take self, color: Color, matches: fn(Color) -> Bool) -> Thumbnail {
  for edit pixel in @pixels[..@width * @height] {
    [red, green, blue, _] = pixel.le_bytes()
    if matches([red, green, blue]) {
      pixel = u32(color[0]) | (u32(color[1]) << 8) | (u32(color[2]) << 16)
    }
  }

  self
}

pub fn Thumbnail.color_at(self, column: Int, row: Int) -> Color {
  require 0 <= column < @width, 0 <= row < @height

  [red, green, blue, _] = @pixels[row * @width + column].le_bytes()
  [red, green, blue]
}

// The square's top left pixel is given, and it's cut off at the thumbnail's edges.
pub fn Thumbnail.mean_of_square(self, left: Int, top: Int, side: Int) -> Color {
  require 0 <= left < @width, 0 <= top < @height, side >= 1

  (columns, rows) = (min(side, @width - left), min(side, @height - top))
  var red: u32 = 0, green: u32 = 0, blue: u32 = 0
  for row in top..top + rows {
    for pixel in @pixels[row * @width + left..][..columns] {
      red += pixel & 255
      green += (pixel >> 8) & 255
      blue += (pixel >> 16) & 255
    }
  }

  count = u32(columns * rows)
  [u8((red + count / 2) / count), u8((green + count / 2) / count), u8((blue + count / 2) / count)]
}

// The pixels from this one on. They may run into the next row, or past the last.
pub inline fn Thumbnail.vector_at(self, column: Int, row: Int) -> [u32; lanes] {
  source = @pixels[row * @width + column..][..lanes]
  var vector = [u32(0); lanes]
  for k in 0..lanes { vector[k] = source[k] }
  vector
}

// The sum of squared differences in red, green and blue from a whole drawing of the same size.
pub simd fn Thumbnail.error_of(self, drawing: [u8]) -> Int {
  require drawing.size == 4 * @width * @height

  var total = 0
  for index, wanted in @pixels[..@width * @height] {
    drawn = drawing.load_le32(4 * index)
    for shift in [0, 8, 16] {
      miss = i32((drawn >> shift) & 255) - i32((wanted >> shift) & 255)
      total += miss * miss
    }
  }

  total
}

// The same for just the pixels that a triangle paints.
pub simd fn Thumbnail.error_in(self, canvas: Canvas, triangle: Triangle, palette: [Color]) -> Int {
  require canvas.width == @width, canvas.height == @height

  ramps = canvas.blend(triangle, palette)
  offsets = offsets_of(ramps)

  // A lane sees at most 256 * 256 / lanes pixels, and each adds less than 2^18, so none wraps.
  var sums = [i32(0); lanes]
  canvas.each_band(triangle, 0, @height, band => {
    var starts = band.starts(ramps), firsts = [u32(0); lanes], counts = [i32(0); lanes]
    for k in 0..lanes {
      firsts[k] = (u32(band.top) + u32(k)) * u32(@width) + u32(band.from[k])
      counts[k] = band.to[k] - band.from[k]
    }

    // Each pass takes the next vector of the rows that have pixels left. Most need just one.
    var rows = band.rows()
    loop {
      var waiting = rows
      while waiting != 0 {
        row = waiting.trailing_zeros() % lanes
        waiting &= waiting - 1
        var values = copy offsets
        for channel in 0..3 {
          for edit value in values[channel] { value +%= starts[channel][row] }
        }

        at = Int(firsts[row])
        misses = squared_misses(values, @pixels[at..at + lanes])
        for k in 0..lanes {
          sums[k] = if i32(k) < counts[row] { sums[k] +% misses[k] } else { sums[k] }
        }
      }

      rows &= u32(masks.bitmask_x16(k => counts[k] > lanes))
      if rows == 0 { break }
      for k in 0..lanes {
        counts[k] -= lanes
        firsts[k] += lanes
        for channel in 0..3 { starts[channel][k] +%= ramps[channel].per_column *% lanes }
      }
    }
  })

  var total = 0
  for k in 0..lanes { total += sums[k] }
  total
}

// Works on two 16-bit channels in each lane, which one instruction squares and adds.
inline fn squared_misses(values: [[u32; lanes]; 3], wanted: [u32]) -> [i32; lanes] {
  require wanted.size == lanes

  var red_blue = [u32(0); lanes], green = [u32(0); lanes], pixels = [u32(0); lanes]
  for k in 0..lanes {
    red_blue[k] = (values[0][k] >> 24) | ((values[2][k] >> 8) & 0xff_0000)
    green[k] = values[1][k] >> 24
    pixels[k] = wanted[k]
  }

  var outer = [i16(0); 2 * lanes], inner = [i16(0); 2 * lanes]
  for k in 0..2 * lanes {
    outer[k] = i16.wrap(half(red_blue, k) -% (half(pixels, k) & 255))
    inner[k] = i16.wrap(half(green, k) -% (half(pixels, k) >> 8))
  }

  var misses = [i32(0); lanes]
  for k in 0..lanes { misses[k] = squares(outer, k) +% squares(inner, k) }
  misses
}

inline fn half(words: [u32; lanes], k: Int) -> u16 { u16.wrap(words[k / 2] >> (16 * (k % 2))) }

inline fn squares(halves: [i16; 2 * lanes], k: Int) -> i32 {
  i32(halves[2 * k]) * i32(halves[2 * k]) +% i32(halves[2 * k + 1]) * i32(halves[2 * k + 1])
}
