// The caller's photo, and how it's shrunk.

import parallel
import ./picture { Color }
import ./raster { Offset, Side }

// Rows of red, green and blue bytes. If there's a fourth channel it's alpha, not premultiplied.
pub data Photo { pixels: [u8], width: Side, height: Side, channels: Int }
  where 3 <= channels <= 4 and pixels.size == channels * width * height

// Bytes are summed down the rows in 16 bits, which is room for this many.
const max_summed_rows = 256
const lanes = 32

// Pixels are counted a batch at a time until there are enough, and a batch's blocks on all cores.
const batches = 10
const block_pixels = 32_768

// Each core reads a strip of the photo, as one core alone can't keep the memory busy.
const max_strips = 16
const min_strip_rows = 16

// The color that a pixel shows. They're numbered in reading order.
pub inline fn Photo.color_at(self, index: Size, background: Color) -> Color {
  color_of(@pixels.chunk(index, @channels), background)
}

inline fn color_of(pixel: [u8], background: Color) -> Color {
  if pixel.size == 3 { return [pixel[0], pixel[1], pixel[2]] }
  [
    u8.wrap(mix(pixel[0], pixel[3], background[0])),
    u8.wrap(mix(pixel[1], pixel[3], background[1])),
    u8.wrap(mix(pixel[2], pixel[3], background[2])),
  ]
}

// Whether at least that many pixels show a color that `matches` accepts.
pub fn Photo.has_at_least(
  self,
  count: Size,
  background: Color,
  matches: pure fn(Color) -> Bool,
) -> Bool {
  block_size = block_pixels * @channels
  var found = 0
  for batch in @pixels.chunks((@width * @height).ceil_div(batches) * @channels) {
    if found >= count { break }
    counts = parallel.filled_by(batch.size.ceil_div(block_size), index => {
      count_in(batch[index * block_size..].first_items(block_size), @channels, background, matches)
    })

    found += counts.sum()
  }

  found >= count
}

// The loops are only vectorized if they know a pixel's size. No count wraps, given block_pixels.
simd fn count_in(
  block: [u8],
  channels: Int,
  background: Color,
  matches: pure fn(Color) -> Bool,
) -> u16 {
  var count: u16 = 0
  if channels == 3 {
    for at in 0..block.size / 3 {
      count +%= u16(matches(color_of(block[3 * at..][..3], background)))
    }
  } else {
    for at in 0..block.size / 4 {
      count +%= u16(matches(color_of(block[4 * at..][..4], background)))
    }
  }

  count
}

// Makes each pixel the mean of a box of the photo's, with red in its lowest byte.
pub fn Photo.shrink_into(self, edit pixels: [u32], width: Side, background: Color) {
  height = pixels.size / width
  strips = (@height / min_strip_rows).clamp(1, max_strips)
  boxes = List.filled_by(width, column => box(column, width, @width))
  pixels.parallel_chunks(width * height.ceil_div(strips), (start, edit strip) => {
    // The spare sum lets the last pixel be read as four channels.
    var sums = List.filled(@width * @channels + 1, u16(0))
    var totals = List.filled(width, [0; 4])
    for row in 0..strip.size / width {
      rows = box(start / width + row, height, @height)
      @shrink_row(edit strip.chunk(row, width), rows, boxes, background, edit sums, edit totals)
    }
  })
}

// The slices of the photo's rows or columns that one of the small copy's stands for. Each row or
// column is cut into 2^shift slices.
data Range { from: Offset, to: Offset, shift: Shift }

type Shift = Int where 0 <= it <= 3

// If boxes had just one row or two, a thin product would count for half as much in some places.
const min_slices = 4

// A tiny photo just repeats its rows and columns.
fn box(index: Int, count: Int, photo_count: Side) -> Range {
  if 2 * photo_count <= count {
    nearest = (2 * index + 1) * photo_count / (2 * count)
    return Range { from: nearest, to: nearest + 1, shift: 0 }
  }

  var shift: Shift = 0
  while photo_count << shift < min_slices * count { shift += 1 }
  slices = photo_count << shift
  Range {
    from: (index * slices + count / 2) / count,
    to: ((index + 1) * slices + count / 2) / count,
    shift,
  }
}

simd fn Photo.shrink_row(
  self,
  edit pixels: [u32],
  rows: Range,
  boxes: [Range],
  background: Color,
  edit sums: [u16],
  edit totals: [[Int; 4]],
) {
  row_size = @width * @channels
  totals.fill([0; 4])
  for top in rows.from..rows.to by max_summed_rows {
    sums.fill(0)
    for row in top..min(top + max_summed_rows, rows.to) {
      rest = @pixels[(row >> rows.shift) * row_size..]
      if @channels == 3 {
        add_opaque(rest, edit sums[..row_size])
      } else {
        add_over(rest, background, edit sums[..row_size])
      }
    }

    for column, range in boxes {
      var total = [0; 4]
      for source in range.from..range.to {
        four = sums[(source >> range.shift) * @channels..][..4]
        for channel in 0..4 { total[channel] += Int(four[channel]) }
      }

      for channel in 0..3 { totals[column][channel] += total[channel] }
    }
  }

  for column, range in boxes {
    count = (range.to - range.from) * (rows.to - rows.from)
    var pixel: u32 = 0
    for channel in 0..3 {
      pixel |= u32(u8((totals[column][channel] + count / 2) / count)) << (8 * channel)
    }

    pixels[column] = pixel
  }
}

// How many bytes ahead the photo is fetched. The processor doesn't look past a page by itself.
const lookahead = 2048

// Adds the first of the bytes, one to each sum. No sum can wrap, given max_summed_rows.
inline fn add_opaque(bytes: [u8], edit sums: [u16]) {
  require sums.size <= bytes.size

  var at = 0
  while at + 2 * lanes <= sums.size {
    bytes.prefetch(at + lookahead)
    for k in 0..2 * lanes { sums[at + k] +%= u16(bytes[at + k]) }
    at += 2 * lanes
  }

  for last in at..sums.size { sums[last] +%= u16(bytes[last]) }
}

// The same for a photo with alpha. Its own sums, in the fourth channel, aren't used.
inline fn add_over(bytes: [u8], background: Color, edit sums: [u16]) {
  require sums.size <= bytes.size

  var behind = [u8(0); lanes], at = 0
  for k in 0..lanes {
    behind[k] = if k % 4 < 3 { background[k % 4] } else { 0 }
  }

  while at + lanes <= sums.size {
    bytes.prefetch(at + lookahead)
    var values = [u8(0); lanes]
    for k in 0..lanes { values[k] = bytes[at + k] }
    for k in 0..lanes { sums[at + k] +%= mix(values[k], values[k | 3], behind[k]) }
    at += lanes
  }

  for last in at..sums.size {
    sums[last] +%= mix(bytes[last], bytes[last | 3], behind[last % 4])
  }
}

inline fn mix(value: u8, alpha: u8, behind: u8) -> u16 {
  (u16(value) * u16(alpha) + u16(behind) * u16(255 - alpha) + 127) / 255
}
