// Why the vector loops give each pixel of a span its color, and leave the others alone.

part of paint

spec fn byte_of(pixel: u32, channel: Int) -> Int {
  opaque

  match channel {
    0 => pixel & 255
    1 => (pixel >> 8) & 255
    2 => (pixel >> 16) & 255
    else => pixel >> 24
  }
}

spec fn is_pixel(pixel: u32, ramps: [Ramp; 3], row: Int, column: Int) -> Bool {
  every channel in 0..4 {
    byte_of(pixel, channel) == channel_at(ramps, row, column, channel)
  }
}

// Each lane has a ramp's value at one of the pixels from `column` on.
spec fn are_values_at(values: [[u32; lanes]; 3], ramps: [Ramp; 3], row: Int, column: Int) -> Bool {
  every channel in 0..3 {
    every k in 0..lanes {
      values[channel][k] == ramps[channel].value_at(row, column + k)
    }
  }
}

proof fn lanes_are_pixels(values: [[u32; lanes]; 3], ramps: [Ramp; 3], row: Int, column: Int) {
  require are_values_at(values, ramps, row, column)
  claim every k in 0..lanes { is_pixel(pixel_at(values, k), ramps, row, column + k) }
}

// The bytes from `start` up to `end` are a row's from `column` on, and the rest are as before.
spec fn has_span(
  before: [u8],
  after: [u8],
  start: Int,
  end: Int,
  ramps: [Ramp; 3],
  row: Int,
  column: Int,
) -> Bool {
  after.size == before.size and every at in 0..after.size {
    after[at]
      == if start <= at < end {
        channel_at(ramps, row, column + (at - start) / 4, (at - start) % 4)
      } else {
        before[at]
      }
  }
}

// Of the first `count` bytes, those that the triangle has are painted, and the rest are as before.
// These bytes start at `base` in the whole drawing.
spec fn has_triangle(
  before: [u8],
  after: [u8],
  base: Int,
  count: Int,
  canvas: Canvas,
  triangle: Triangle,
  ramps: [Ramp; 3],
) -> Bool {
  after.size == before.size and every at in 0..after.size {
    after[at]
      == if at < count and has_byte(canvas, triangle, base + at) {
        byte_at(canvas, ramps, base + at)
      } else {
        before[at]
      }
  }
}

spec fn row_start(canvas: Canvas, row: Int) -> Int { 4 * (row * canvas.width) }

// Painting a span adds one more row to what's done.
proof fn row_is_painted(
  before: [u8],
  so_far: [u8],
  after: [u8],
  canvas: Canvas,
  triangle: Triangle,
  ramps: [Ramp; 3],
  top: Int,
  k: Int,
  from: Int,
  to: Int,
) {
  spec start = row_start(canvas, k) + 4 * from

  require top >= 0, k >= 0, canvas.is_span(triangle, top + k, from, to)
  require has_triangle(
    before,
    so_far,
    row_start(canvas, top),
    row_start(canvas, k),
    canvas,
    triangle,
    ramps,
  )
  require has_span(so_far, after, start, start + 4 * (to - from), ramps, top + k, from)

  claim has_triangle(
    before,
    after,
    row_start(canvas, top),
    row_start(canvas, k + 1),
    canvas,
    triangle,
    ramps,
  )
}

// A triangle has no pixel above its first row, or below its last.
proof fn has_only_its_rows(canvas: Canvas, triangle: Triangle) {
  require canvas.can_draw(triangle)
  claim every at: Size {
    if has_byte(canvas, triangle, at) {
      row_start(canvas, canvas.first_rows[triangle.a.y]) <= at
        and at < row_start(canvas, canvas.first_rows[max(triangle.b.y, triangle.c.y)])
    }
  } by {
    row = at / 4 / canvas.width
    canvas.is_in_its_rows(triangle, row, at / 4 % canvas.width)
  }
}

// A byte has the color of one of the triangles that have it, or if none does, is as before.
spec fn is_painted(
  canvas: Canvas,
  triangles: [Triangle],
  palette: [Color],
  at: Int,
  before: u8,
  after: u8,
) -> Bool {
  shows(canvas, triangles, palette, at, after)
    or (after == before and every triangle in triangles { not has_byte(canvas, triangle, at) })
}

proof fn flat_is_even(canvas: Canvas, ramps: [Ramp; 3], color: Color, at: Size) {
  require every channel in 0..3 { ramps[channel] == flat(color[channel]) }
  claim byte_at(canvas, ramps, at) == if at % 4 < 3 { color[at % 4] } else { 255 }
}

proof fn lowest_row(rows: u32, done: BandSize, size: BandSize) {
  require done <= size, rows == (1 << size) - (1 << done), rows != 0
  claim done < size and rows.trailing_zeros() == done
  claim rows & (rows - 1) == (1 << size) - (1 << (done + 1))
}

// A triangle whose corners have one shade paints exactly that shade's color.
pub proof fn one_shade_is_exact(
  canvas: Canvas,
  triangles: [Triangle],
  palette: [Color],
  at: Size,
  value: u8,
  shade: u8,
) {
  require shows(canvas, triangles, palette, at, value), at % 4 < 3
  require every triangle in triangles {
    if has_byte(canvas, triangle, at) { triangle.corners().all(corner => corner.shade == shade) }
  }

  claim value == palette[shade][at % 4]
}
