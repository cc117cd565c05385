// Paints a picture's triangles into pixels.

import ./picture { Color, brightness }
import ./raster { Band, BandSize, Canvas, Offset, Ramp, Side, lanes, max_side, offsets_of }
import ./triangle { Triangle, turn }

// A smaller drawing mostly fits in one core's cache, and moving it to others costs more than it
// saves.
const min_shared_bytes = 3_000_000
const strips = 16

// How much of a backdrop is copied at once.
const run_pixels = 512

// A pixel has red in its lowest byte, and alpha in its highest.
const full_alpha: u32 = 0xff00_0000

// The triangles are clockwise and on the canvas's grid, and the palette has their shades.
pub spec fn can_paint(canvas: Canvas, triangles: [Triangle], palette: [Color]) -> Bool {
  0 < palette.size <= 256 and every triangle in triangles {
    canvas.can_draw(triangle)
      and max(triangle.a.shade, max(triangle.b.shade, triangle.c.shade)) < palette.size
  }
}

// Returns rows of red, green, blue and alpha bytes.
pub fn draw(canvas: Canvas, triangles: [Triangle], palette: [Color]) -> List<u8> {
  proved require can_paint(canvas, triangles, palette), triangles.size < 1 << 16
  claim never panics
  claim terminates
  claim result.size == 4 * canvas.width * canvas.height

  row_size = 4 * canvas.width
  if row_size * canvas.height < min_shared_bytes {
    return draw_on_backdrop(canvas, triangles, palette)
  }

  var pixels = List.filled(row_size * canvas.height, u8(0))
  pixels.parallel_chunks(row_size * canvas.height.ceil_div(strips), (start, edit strip) => {
    paint_rows(canvas, edit strip, start / row_size, triangles, palette)
  })

  pixels
}

// The pixels have to start as something, and one color costs little more than zeros. Then the
// triangles that are all that color are done, and behind a product they're much of the picture.
fn draw_on_backdrop(canvas: Canvas, triangles: [Triangle], palette: [Color]) -> List<u8> {
  proved require can_paint(canvas, triangles, palette), triangles.size < 1 << 16
  claim never panics
  claim terminates
  claim result.size == 4 * canvas.width * canvas.height

  var areas = List.filled(palette.size, 0)
  for triangle in triangles {
    areas[triangle.a.shade] += turn(triangle.a, triangle.b, triangle.c)
      * Int(is_all(triangle, triangle.a.shade))
  }

  backdrop = u8(areas.find_max_by(area => area) else panic("a palette has a color"))
  [red, green, blue] = palette[backdrop]
  pixel = u32(brightness(red))
    | (u32(brightness(green)) << 8)
    | (u32(brightness(blue)) << 16)
    | full_alpha

  // Copying a short run over and over keeps its source in the nearest cache.
  size = 4 * canvas.width * canvas.height
  var run = [u8(0); 4 * run_pixels]
  for k in 0..run_pixels { run.store_le32(4 * k, pixel) }
  var pixels = List<u8>()
  pixels.reserve_exact(size)
  while pixels.size < size {
    invariant pixels.size <= size
    decreases size - pixels.size

    pixels.extend(run.first_items(size - pixels.size))
  }

  paint_rows(
    canvas,
    edit pixels,
    0,
    triangles.filter(triangle => not is_all(triangle, backdrop)),
    palette,
  )
  pixels
}

inline fn is_all(triangle: Triangle, shade: u8) -> Bool {
  (triangle.a.shade == shade) & (triangle.b.shade == shade) & (triangle.c.shade == shade)
}

// Paints whole rows, starting with row `first` of the canvas.
simd fn paint_rows(
  canvas: Canvas,
  edit pixels: [u8],
  first: Offset,
  triangles: [Triangle],
  palette: [Color],
) {
  proved require can_paint(canvas, triangles, palette)
  proved require first + pixels.size / (4 * canvas.width) <= canvas.height
  claim never panics
  claim terminates

  end: Offset = first + pixels.size / (4 * canvas.width)
  for triangle in triangles {
    (start, bottom) = canvas.rows_of(triangle, first, end)
    if start >= bottom { continue }
    ramps = canvas.blend(triangle, palette)
    offsets = offsets_of(ramps)
    for top in start..bottom by lanes {
      band = canvas.band(triangle, top, bottom)
      paint_band(
        edit pixels[4 * canvas.width * (top - first)..],
        canvas.width,
        band,
        ramps,
        offsets,
      )
    }
  }
}

// The pixels start with the band's first row.
inline fn paint_band(
  edit pixels: [u8],
  width: Side,
  band: Band,
  ramps: [Ramp; 3],
  offsets: [[u32; lanes]; 3],
) {
  proved require 4 * width * band.size <= pixels.size
  proved require every k in 0..band.size { band.from[k] <= band.to[k] <= width }
  claim never panics
  claim terminates

  starts = band.starts(ramps)
  var firsts = [u32(0); lanes], counts = [i32(0); lanes]
  for k in 0..lanes {
    invariant every j in 0..k {
      firsts[j] == 4 * (j * width + band.from[j]) and counts[j] == band.to[j] - band.from[j]
    }

    firsts[k] = 4 * (u32(k) * u32(width) + u32(band.from[k]))
    counts[k] = band.to[k] - band.from[k]
  }

  var rows = band.rows()
  spec var done = 0
  while rows != 0 {
    invariant 0 <= done <= band.size and rows == (1 << band.size) - (1 << done)
    decreases band.size - done

    row = rows.trailing_zeros() % lanes
    proof lowest_row(rows, done, band.size)
    rows &= rows - 1
    spec done += 1
    var values = offsets
    for channel in 0..3 {
      for edit value in values[channel] { value +%= starts[channel][row] }
    }

    paint_span(edit pixels, Int(firsts[row]), Int(counts[row]), values, ramps)
  }
}

proof fn lowest_row(rows: u32, done: BandSize, size: BandSize) {
  require done <= size, rows == (1 << size) - (1 << done), rows != 0
  claim done < size and rows.trailing_zeros() == done
  claim rows & (rows - 1) == (1 << size) - (1 << (done + 1))

  cases done
}

// Paints `count` pixels from the byte `start`, given the ramps' values at the first few.
inline fn paint_span(
  edit pixels: [u8],
  start: Size,
  count: Int,
  take values: [[u32; lanes]; 3],
  ramps: [Ramp; 3],
) {
  proved require 0 <= count <= max_side, start + 4 * count <= pixels.size
  claim never panics
  claim terminates

  var at = start, left = count
  while left > lanes {
    invariant at + 4 * left == start + 4 * count <= pixels.size and 0 <= left <= count

    edit vector = pixels[at..at + 4 * lanes]
    for k in 0..lanes { vector.store_le32(4 * k, pixel_at(values, k)) }
    for channel in 0..3 {
      for edit value in values[channel] { value +%= ramps[channel].per_column *% lanes }
    }

    at += 4 * lanes
    left -= lanes
  }

  // A whole vector would run past the last pixel.
  if at > pixels.size - 4 * lanes {
    var value = [values[0][0], values[1][0], values[2][0]]
    while left > 0 {
      invariant at + 4 * left == start + 4 * count <= pixels.size and 0 <= left <= count

      pixels.store_le32(at, pixel_of(value[0], value[1], value[2]))
      for channel in 0..3 { value[channel] +%= ramps[channel].per_column }
      (at, left) = (at + 4, left - 1)
    }

    return
  }

  // The pixels past the span's end are put back as they were.
  edit vector = pixels[at..at + 4 * lanes]
  var merged = [u32(0); lanes]
  for k in 0..lanes {
    kept = vector.load_le32(4 * k)
    painted = pixel_at(values, k)
    merged[k] = if i32(k) < i32(left) { painted } else { kept }
  }

  for k in 0..lanes { vector.store_le32(4 * k, merged[k]) }
}

inline fn pixel_at(values: [[u32; lanes]; 3], k: Int) -> u32 {
  pixel_of(values[0][k], values[1][k], values[2][k])
}

inline fn pixel_of(red: u32, green: u32, blue: u32) -> u32 {
  (red >> 24) | ((green >> 16) & 0xff00) | ((blue >> 8) & 0xff_0000) | full_alpha
}
