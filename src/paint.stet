// Paints a picture's triangles into pixels.

part proofs/paint

import ./picture { Color }
import ./raster {
  Band, BandSize, Canvas, Offset, Ramp, are_offsets, flat, lanes, max_side, offsets_of,
}
import ./triangle { Triangle, turn }

// A smaller drawing mostly fits in one core's cache, and moving it to others costs more than it
// saves.
const min_shared_bytes = 3_000_000
const strips = 16

// How much of a base coat is copied at once.
const run_pixels = 512

pub spec fn can_paint(canvas: Canvas, triangles: [Triangle], palette: [Color]) -> Bool {
  0 < palette.size <= 256
    and every triangle in triangles { is_paintable(canvas, triangle, palette) }
}

// The triangle is clockwise and on the canvas's grid, and the palette has its shades.
spec fn is_paintable(canvas: Canvas, triangle: Triangle, palette: [Color]) -> Bool {
  canvas.can_draw(triangle)
    and max(triangle.a.shade, max(triangle.b.shade, triangle.c.shade)) < palette.size
}

// Whether a triangle has the center of the pixel that one of a drawing's bytes belongs to.
pub spec fn has_byte(canvas: Canvas, triangle: Triangle, at: Int) -> Bool {
  opaque

  canvas.center(at / 4 / canvas.width, at / 4 % canvas.width).is_in(triangle)
}

// One of the triangles that have a byte gives it this value.
pub spec fn shows(
  canvas: Canvas,
  triangles: [Triangle],
  palette: [Color],
  at: Int,
  value: u8,
) -> Bool {
  any triangle in triangles {
    is_paintable(canvas, triangle, palette)
      and has_byte(canvas, triangle, at)
      and value == byte_at(canvas, canvas.blend(triangle, palette), at)
  }
}

spec fn byte_at(canvas: Canvas, ramps: [Ramp; 3], at: Int) -> Int {
  opaque

  channel_at(ramps, at / 4 / canvas.width, at / 4 % canvas.width, at % 4)
}

spec fn channel_at(ramps: [Ramp; 3], row: Int, column: Int, channel: Int) -> Int {
  if 0 <= channel < 3 { ramps[channel].value_at(row, column) >> 24 } else { 255 }
}

// Returns rows of red, green, blue and alpha bytes.
pub fn draw(canvas: Canvas, triangles: [Triangle], palette: [Color]) -> List<u8> {
  proved require can_paint(canvas, triangles, palette), triangles.size < 1 << 16
  claim never panics
  claim terminates
  claim result.size == 4 * canvas.width * canvas.height
  claim every at in 0..result.size {
    if any triangle in triangles { has_byte(canvas, triangle, at) } {
      shows(canvas, triangles, palette, at, result[at])
    }
  }

  row_size = 4 * canvas.width
  if row_size * canvas.height < min_shared_bytes {
    return draw_on_base_coat(canvas, triangles, palette)
  }

  var pixels = List.filled(row_size * canvas.height, u8(0))
  pixels.parallel_chunks(row_size * canvas.height.ceil_div(strips), (start, edit strip) => {
    invariant every at in 0..min(start, pixels.size) {
      is_painted(canvas, triangles, palette, at, 0, pixels[at])
    }

    invariant every at in start..pixels.size { pixels[at] == 0 }

    paint_rows(canvas, edit strip, start / row_size, triangles, palette)
  })

  pixels
}

// The pixels have to start as something, and a base coat of the commonest color costs little more
// than zeros. Then the triangles that are all that color are done, and they're often much of the
// picture.
fn draw_on_base_coat(canvas: Canvas, triangles: [Triangle], palette: [Color]) -> List<u8> {
  proved require can_paint(canvas, triangles, palette), triangles.size < 1 << 16
  proved require canvas.width * canvas.height < min_shared_bytes
  claim never panics
  claim terminates
  claim result.size == 4 * canvas.width * canvas.height
  claim every at in 0..result.size {
    if any triangle in triangles { has_byte(canvas, triangle, at) } {
      shows(canvas, triangles, palette, at, result[at])
    }
  }

  var areas = List.filled(palette.size, 0)
  for triangle in triangles {
    areas[triangle.a.shade] += turn(triangle.a, triangle.b, triangle.c)
      * Int(is_all(triangle, triangle.a.shade))
  }

  base_shade = u8(areas.find_max_by(area => area) else panic("a palette has a color"))
  [red, green, blue] = palette[base_shade]
  pixel = pixel_of(u32(red) << 24, u32(green) << 24, u32(blue) << 24)
  var pixels = filled_with(pixel, canvas.width * canvas.height)
  prove every triangle in triangles {
    every at in 0..pixels.size {
      if is_all(triangle, base_shade) {
        byte_at(canvas, canvas.blend(triangle, palette), at) == pixels[at]
      }
    }
  } by {
    flat_is_even(canvas, canvas.blend(triangle, palette), palette[base_shade], at)
  }

  paint_rows(
    canvas,
    edit pixels,
    0,
    triangles.filter(triangle => not is_all(triangle, base_shade)),
    palette,
  )
  pixels
}

// Copying a short run over and over keeps its source in the nearest cache.
inline fn filled_with(pixel: u32, count: Size) -> List<u8> {
  proved require count < min_shared_bytes
  claim result.size == 4 * count
  claim every at in 0..result.size { result[at] == byte_of(pixel, at % 4) }

  var run = [u8(0); 4 * run_pixels]
  for k in 0..run_pixels {
    invariant every at in 0..4 * k { run[at] == byte_of(pixel, at % 4) }

    put_pixel(edit run, 4 * k, pixel)
  }

  var pixels = List<u8>()
  pixels.reserve_exact(4 * count)
  while pixels.size < 4 * count {
    invariant pixels.size <= 4 * count and pixels.size % 4 == 0
    decreases 4 * count - pixels.size

    pixels.extend(run.first_items(4 * count - pixels.size))
  }

  pixels
}

inline fn is_all(triangle: Triangle, shade: u8) -> Bool {
  (triangle.a.shade == shade) & (triangle.b.shade == shade) & (triangle.c.shade == shade)
}

// Paints whole rows, starting with row `first` of the canvas.
simd fn paint_rows(
  canvas: Canvas,
  edit pixels: [u8],
  first: Offset,
  triangles: [Triangle],
  palette: [Color],
) {
  spec base = row_start(canvas, first)
  proved require can_paint(canvas, triangles, palette), pixels.size % (4 * canvas.width) == 0
  proved require first + pixels.size / (4 * canvas.width) <= canvas.height
  claim never panics
  claim terminates
  claim every at in 0..pixels.size {
    is_painted(canvas, triangles, palette, base + at, (old pixels)[at], pixels[at])
  }

  for done, triangle in triangles {
    invariant every at in 0..pixels.size {
      is_painted(canvas, triangles[..done], palette, base + at, (old pixels)[at], pixels[at])
    }

    paint_triangle(
      canvas,
      edit pixels,
      first,
      first + pixels.size / (4 * canvas.width),
      triangle,
      palette,
    )
  }
}

// The pixels are the rows from `first` up to `end`.
inline fn paint_triangle(
  canvas: Canvas,
  edit pixels: [u8],
  first: Offset,
  end: Offset,
  triangle: Triangle,
  palette: [Color],
) {
  spec base = row_start(canvas, first)
  proved require is_paintable(canvas, triangle, palette),
    base + pixels.size == row_start(canvas, end)
  claim never panics
  claim terminates
  claim has_triangle(
    old pixels,
    pixels,
    base,
    pixels.size,
    canvas,
    triangle,
    canvas.blend(triangle, palette),
  )

  (start, bottom) = canvas.rows_of(triangle, first, end)
  proof has_only_its_rows(canvas, triangle)
  if start >= bottom { return }
  ramps = canvas.blend(triangle, palette)
  offsets = offsets_of(ramps)
  var top = start
  while top < bottom {
    invariant has_triangle(
      old pixels,
      pixels,
      base,
      row_start(canvas, top) - base,
      canvas,
      triangle,
      ramps,
    )

    band = canvas.band(triangle, top, bottom)
    proof mul_monotonic(top + band.size, end, canvas.width)
    paint_band(
      canvas,
      edit pixels[4 * canvas.width * (top - first)..],
      band,
      ramps,
      offsets,
      proof_only(triangle),
    )
    top += band.size
  }
}

// The pixels start with the band's first row.
inline fn paint_band(
  canvas: Canvas,
  edit pixels: [u8],
  band: Band,
  ramps: [Ramp; 3],
  offsets: [[u32; lanes]; 3],
  triangle: ProofOnly<Triangle>,
) {
  spec base = row_start(canvas, band.top)
  proved require row_start(canvas, band.size) <= pixels.size, are_offsets(offsets, ramps)
  proved require every k in 0..band.size {
    canvas.is_span(triangle, band.top + k, band.from[k], band.to[k])
  }

  claim never panics
  claim terminates
  claim has_triangle(
    old pixels,
    pixels,
    base,
    row_start(canvas, band.size),
    canvas,
    triangle,
    ramps,
  )

  starts = band.starts(ramps)
  var firsts = [u32(0); lanes], counts = [i32(0); lanes]
  for k in 0..lanes {
    invariant every j in 0..k {
      firsts[j] == row_start(canvas, j) + 4 * band.from[j]
        and counts[j] == band.to[j] - band.from[j]
    }

    firsts[k] = 4 * (u32(k) * u32(canvas.width) + u32(band.from[k]))
    counts[k] = band.to[k] - band.from[k]
  }

  var rows = band.rows()
  spec var done = 0
  while rows != 0 {
    // The rows are taken from the top down.
    invariant 0 <= done <= band.size and rows == (1 << band.size) - (1 << done)
    invariant has_triangle(
      old pixels,
      pixels,
      base,
      row_start(canvas, done),
      canvas,
      triangle,
      ramps,
    )
    decreases band.size - done

    row = rows.trailing_zeros() % lanes
    proof lowest_row(rows, done, band.size)
    rows &= rows - 1
    spec done += 1
    spec (so_far, from) = (pixels, band.from[row])
    var values = offsets
    add_to(edit values, [starts[0][row], starts[1][row], starts[2][row]])
    prove every channel in 0..3 {
      every k in 0..lanes {
        values[channel][k] == ramps[channel].value_at(band.top + row, from + k)
      }
    } by {
      ramps[channel].steps_along(band.top + row, from, u32(k))
    }

    paint_span(
      edit pixels,
      Int(firsts[row]),
      Int(counts[row]),
      values,
      ramps,
      proof_only(band.top + row),
      proof_only(from),
    )
    proof row_is_painted(
      old pixels,
      so_far,
      pixels,
      canvas,
      triangle,
      ramps,
      band.top,
      row,
      from,
      band.to[row],
    )
  }
}

// Paints `count` pixels from the byte `start`, given the ramps' values at the first few.
inline fn paint_span(
  edit pixels: [u8],
  start: Size,
  count: Int,
  take values: [[u32; lanes]; 3],
  ramps: [Ramp; 3],
  row: ProofOnly<Int>,
  column: ProofOnly<Int>,
) {
  proved require 0 <= column <= max_side, 0 <= count <= max_side, start + 4 * count <= pixels.size
  proved require are_values_at(values, ramps, row, column)
  claim never panics
  claim terminates
  claim has_span(old pixels, pixels, start, start + 4 * count, ramps, row, column)

  var at = start, left = count
  while left > lanes {
    // The span is painted as far as `at`, and the lanes have the values from there on.
    invariant has_span(old pixels, pixels, start, at, ramps, row, column)
      and are_values_at(values, ramps, row, column + count - left)

    spec here = column + count - left
    proof lanes_are_pixels(values, ramps, row, here)
    put_all(edit pixels[at..at + 4 * lanes], values)
    add_to(edit values, [
      ramps[0].per_column *% lanes,
      ramps[1].per_column *% lanes,
      ramps[2].per_column *% lanes,
    ])
    prove every channel in 0..3 {
      every k in 0..lanes {
        values[channel][k] == ramps[channel].value_at(row, here + lanes + k)
      }
    } by {
      ramps[channel].steps_along(row, here + k, lanes)
    }

    at += 4 * lanes
    left -= lanes
  }

  // A whole vector would run past the last pixel.
  if at > pixels.size - 4 * lanes {
    var value = [values[0][0], values[1][0], values[2][0]]
    while left > 0 {
      invariant at + 4 * left == start + 4 * count <= pixels.size and 0 <= left <= count
      invariant every channel in 0..3 {
        value[channel] == ramps[channel].value_at(row, column + count - left)
      }

      invariant has_span(old pixels, pixels, start, at, ramps, row, column)

      put_pixel(edit pixels, at, pixel_of(value[0], value[1], value[2]))
      value = [
        value[0] +% ramps[0].per_column,
        value[1] +% ramps[1].per_column,
        value[2] +% ramps[2].per_column,
      ]

      (at, left) = (at + 4, left - 1)
    }

    return
  }

  proof lanes_are_pixels(values, ramps, row, column + count - left)
  put_first(edit pixels[at..at + 4 * lanes], i32(left), values)
}

// Adds a number to all the lanes of each channel.
inline fn add_to(edit values: [[u32; lanes]; 3], steps: [u32; 3]) {
  claim every channel in 0..3 {
    every k in 0..lanes {
      values[channel][k] == (old values)[channel][k] +% steps[channel]
    }
  }

  for channel in 0..3 {
    for edit value in values[channel] { value +%= steps[channel] }
  }
}

inline fn pixel_at(values: [[u32; lanes]; 3], k: Int) -> u32 {
  require 0 <= k < lanes

  pixel_of(values[0][k], values[1][k], values[2][k])
}

inline fn pixel_of(red: u32, green: u32, blue: u32) -> u32 {
  claim byte_of(result, 0) == red >> 24 and byte_of(result, 1) == green >> 24
  claim byte_of(result, 2) == blue >> 24 and byte_of(result, 3) == 255

  (red >> 24) | ((green >> 16) & 0xff00) | ((blue >> 8) & 0xff_0000) | 0xff00_0000
}

inline fn put_all(edit vector: [u8], values: [[u32; lanes]; 3]) {
  proved require vector.size == 4 * lanes
  claim every at in 0..4 * lanes { vector[at] == byte_of(pixel_at(values, at / 4), at % 4) }

  for k in 0..lanes { put_pixel(edit vector, 4 * k, pixel_at(values, k)) }
}

// The pixels after the first `count` are put back as they were.
inline fn put_first(edit vector: [u8], count: i32, values: [[u32; lanes]; 3]) {
  proved require vector.size == 4 * lanes
  claim every at in 0..4 * lanes {
    vector[at]
      == if at / 4 < count { byte_of(pixel_at(values, at / 4), at % 4) } else { (old vector)[at] }
  }

  var merged = [u32(0); lanes]
  for k in 0..lanes {
    kept = get_pixel(vector, 4 * k)
    painted = pixel_at(values, k)
    merged[k] = if i32(k) < count { painted } else { kept }
  }

  for k in 0..lanes { put_pixel(edit vector, 4 * k, merged[k]) }
}

inline fn put_pixel(edit pixels: [u8], start: Size, pixel: u32) {
  proved require start + 4 <= pixels.size
  claim every at in 0..pixels.size {
    pixels[at]
      == if start <= at < start + 4 { byte_of(pixel, at - start) } else { (old pixels)[at] }
  }

  pixels.store_le32(start, pixel)
}

inline fn get_pixel(pixels: [u8], start: Size) -> u32 {
  proved require start + 4 <= pixels.size
  claim every channel in 0..4 { byte_of(result, channel) == pixels[start + channel] }

  pixels.load_le32(start)
}
