// Says which pixels a triangle paints, and in which colors. Drawing and the search both go through
// here, so the search judges the very pixels that a decoder makes.
//
// The grid is stretched over the whole canvas, and a pixel belongs to the triangle that has its
// center. A center that's on an edge goes to the triangle on the right, or if the edge is level, to
// the one below. That's worked out exactly, so neighbors can't leave a crack or overlap.

part proofs/spans, proofs/rounding

import ./cover { Spot }
import ./picture { Cells, Color, Grid, Point, max_cells }
import ./triangle { Triangle, turn }

// A blend's step is off by at most 2^-24 of a level. Over sides this long that adds up to an eighth
// of a level, so a blend stays between black and white with no clamp.
pub const max_side = 1 << 20

pub type Side = Int where 1 <= it <= max_side
pub type Offset = Int where 0 <= it <= max_side

pub type Canvas {
  pub readonly grid: Grid,
  pub readonly width: Side,
  pub readonly height: Side,
  // The first row of pixels at or below each line of the grid.
  pub readonly first_rows: [Offset; max_cells + 1],
  // In pixels.
  cell_width: F64,
  cell_height: F64,
  cell_shape: F64,   // The width over the height.
  nearly_half: F64,  // See max_float_pixels.
}
  claim every line in 0..=@grid.down { @first_rows[line] == first_row(@height, @grid.down, line) }
  claim identical(@cell_width, ratio(@width, @grid.across))
  claim identical(@cell_height, ratio(@height, @grid.down))
  claim identical(@cell_shape, @cell_width / @cell_height)
  claim identical(@nearly_half, 0.5 - nudge(@height))

pub fn Canvas.new(grid: Grid, width: Side, height: Side) -> Canvas {
  claim result.grid == grid and result.width == width and result.height == height

  var first_rows: [Offset; max_cells + 1] = [0; max_cells + 1]
  for line in 0..grid.down + 1 {
    first_rows[line] = (2 * height * line + grid.down - 1) / (2 * grid.down)
  }

  cell_width = F64(width) / F64(grid.across)
  cell_height = F64(height) / F64(grid.down)
  Canvas {
    grid,
    width,
    height,
    first_rows,
    cell_width,
    cell_height,
    cell_shape: cell_width / cell_height,
    nearly_half: 0.5 - 1.0 / F64(height << 14),
  }
}

// The middle of a pixel, once the grid is stretched over the canvas.
pub spec fn Canvas.center(self, row: Int, column: Int) -> Spot {
  opaque

  Spot {
    x: (2 * column + 1) * @grid.across,
    x_unit: 2 * @width,
    y: (2 * row + 1) * @grid.down,
    y_unit: 2 * @height,
  }
}

pub spec fn Canvas.can_draw(self, triangle: Triangle) -> Bool {
  triangle.is_proper() and @grid.has(triangle.a) and @grid.has(triangle.b) and @grid.has(triangle.c)
}

// These columns are all of a row's pixels whose centers are in the triangle.
pub spec fn Canvas.is_span(self, triangle: Triangle, row: Int, from: Int, to: Int) -> Bool {
  0 <= from <= to <= @width and every column in 0..@width {
    @center(row, column).is_in(triangle) == (from <= column < to)
  }
}

// How many rows or pixels are worked on at once.
pub const lanes = 16

// In row `top + k`, a triangle paints the columns from `from[k]` up to `to[k]`. Only the first
// `size` lanes mean anything.
pub data Band { top: Offset, size: BandSize, from: Columns, to: Columns }

pub type BandSize = Int where 0 <= it <= lanes
pub type Column = i32 where 0 <= it <= max_side
pub type Columns = [Column; lanes]

// A bit for each of its rows. Loop over these, as a counted loop gets unrolled, which is slower.
pub inline fn Band.rows(self) -> u32 { u32((1 << @size) - 1) }

// In a row, the first pixel whose center is on or right of an edge is the whole part of
// start + slope * row.
data Edge { start: F64, slope: F64 }

// An edge's true position in a row is a multiple of 1 / (2 * across * height * drop), which is at
// least 2^-13 / height. Moving it left by half of that settles a center that's right on the edge.
// Rounding moves it by under 8.5e-13 * width, so up to this many pixels it can't change a column.
// proofs/rounding.stet proves that.
const max_float_pixels = 1 << 26

inline fn Canvas.edge(self, top: Point, bottom: Point) -> Edge {
  slope = F64(Int(bottom.x) - top.x) * @cell_shape / F64(Int(bottom.y) - top.y)
  Edge {
    start: F64(top.x) * @cell_width + (0.5 - F64(top.y) * @cell_height) * slope + @nearly_half,
    slope,
  }
}

// The columns of one side of a triangle, which follows `upper` until the row `bend`.
inline fn columns(top: Offset, upper: Edge, bend: Offset, lower: Edge) -> Columns {
  claim every k in 0..lanes {
    result[k] == (if top + k < bend { upper } else { lower }).at(top + k)
  }

  var found: Columns = [0; lanes]
  for k in 0..lanes {
    row = F64(top) + F64(k)
    start = if row < F64(bend) { upper.start } else { lower.start }
    slope = if row < F64(bend) { upper.slope } else { lower.slope }

    // Only the lanes past the triangle's end can be out of range.
    found[k] = i32((start + slope * row).to_int_clamped(0, max_side))
  }

  found
}

// The same columns in whole numbers, for a canvas of any size. The side goes from the triangle's
// top through `corner`, and on to `last` if that's lower.
fn Canvas.exact_columns(self, top: Offset, first: Point, corner: Point, last: Point) -> Columns {
  require @grid.has(first), @grid.has(corner), @grid.has(last), @first_rows[first.y] <= top
  spec end = min(top + lanes, @first_rows[max(corner.y, last.y)])
  claim never panics
  claim every row in top..end { result[row - top] == @side_column(first, corner, last, row) }

  var found: Columns = [0; lanes]
  for row in top..min(top + lanes, @first_rows[max(corner.y, last.y)]) {
    (upper, lower) = if row < @first_rows[corner.y] { (first, corner) } else { (corner, last) }
    proof @column_is_on_canvas(upper, lower, row)
    run = Int(lower.x) - upper.x
    drop = Int(lower.y) - upper.y

    // The edge crosses the middle of the row at x = crossing / (2 * height * drop), in cells.
    crossing = 2 * @height * (upper.x * drop - upper.y * run) + run * (2 * row + 1) * @grid.down
    half = @grid.across * @height * drop
    found[row - top] = i32((@width * crossing + half - 1) / (2 * half))
  }

  found
}

// The rows that a triangle crosses, out of those from `first` up to `end`.
pub inline fn Canvas.rows_of(
  self,
  triangle: Triangle,
  first: Offset,
  end: Offset,
) -> (Offset, Offset) {
  (max(@first_rows[triangle.a.y], first), min(@first_rows[max(triangle.b.y, triangle.c.y)], end))
}

// Calls visit with those rows.
pub inline fn Canvas.each_band(
  self,
  triangle: Triangle,
  first: Offset,
  end: Offset,
  visit: fn(Band),
) {
  (start, bottom) = @rows_of(triangle, first, end)
  for top in start..bottom by lanes { visit(@band(triangle, top, bottom)) }
}

// The next of a triangle's rows, from `top` but not as far as `bottom`.
pub inline fn Canvas.band(self, triangle: Triangle, top: Offset, bottom: Offset) -> Band {
  require @first_rows[triangle.a.y] <= top < bottom
  require @grid.has(triangle.a), @grid.has(triangle.b), @grid.has(triangle.c)
  spec is_in_range =
    @can_draw(triangle) and @crosses(triangle, top) and @crosses(triangle, bottom - 1)
  claim never panics
  claim result.top == top and result.size == min(bottom - top, lanes)
  claim if is_in_range {
    every k in 0..result.size { @is_span(triangle, top + k, result.from[k], result.to[k]) }
  }

  Triangle { a, b, c } = triangle
  base = if b.y < c.y { @edge(b, c) } else { @edge(c, b) }
  var from = columns(top, @edge(a, c), @first_rows[c.y], base)
  var to = columns(top, @edge(a, b), @first_rows[b.y], base)
  if @width * @height > max_float_pixels {
    from = @exact_columns(top, a, c, b)
    to = @exact_columns(top, a, b, c)
  }

  size = min(bottom - top, lanes)
  prove every k in 0..size {
    if is_in_range {
      from[k] == @side_column(a, c, b, top + k) and to[k] == @side_column(a, b, c, top + k)
    }
  } by {
    if @width * @height <= max_float_pixels {
      @floats_find_side(a, c, b, top + k)
      @floats_find_side(a, b, c, top + k)
    }
  }

  prove every k in 0..size {
    if is_in_range { @is_span(triangle, top + k, from[k], to[k]) }
  } by {
    @sides_make_span(triangle, top + k)
  }

  Band { top, size, from, to }
}

// One channel across a triangle, in 2^-24ths of a level. It's meant to wrap: far from a thin
// triangle the plane is way out of range, but inside it the low 32 bits are the whole value.
pub data Ramp { origin: u32, per_column: u32, per_row: u32 }

pub inline fn Ramp.at(self, row: Int, column: Int) -> u32 {
  claim result == @value_at(row, column)

  @origin +% @per_row *% u32.wrap(row) +% @per_column *% u32.wrap(column)
}

// The same, for proofs that don't need its wrapping arithmetic.
pub spec fn Ramp.value_at(self, row: Int, column: Int) -> u32 {
  opaque

  u32((Int(@origin) + Int(@per_row) * row + Int(@per_column) * column).floor_mod(1 << 32))
}

pub proof fn Ramp.steps_along(self, row: Int, column: Int, step: u32) {
  claim @value_at(row, column) +% @per_column *% step == @value_at(row, column + step)
}

// The ramps of red, green and blue. The top byte of a ramp's value is the pixel's.
pub inline fn Canvas.blend(self, triangle: Triangle, palette: [Color]) -> [Ramp; 3] {
  require turn(triangle.a, triangle.b, triangle.c) > 0
  require max(triangle.a.shade, max(triangle.b.shade, triangle.c.shade)) < palette.size
  spec shade = triangle.a.shade
  claim never panics
  claim if triangle.b.shade == shade and triangle.c.shade == shade {
    every channel in 0..3 { result[channel] == flat(palette[shade][channel]) }
  }

  Triangle { a, b, c } = triangle
  area = turn(a, b, c)

  // These have 16 more bits than a ramp, and serve all three channels.
  per_cell = (1 << 40) / area
  per_column = (@grid.across << 40) / (area * @width)
  per_row = (@grid.down << 40) / (area * @height)
  (first, second, third) = (palette[a.shade], palette[b.shade], palette[c.shade])
  scales = Scales { per_cell, per_column, per_row }
  [
    ramp(triangle, scales, first[0], second[0], third[0]),
    ramp(triangle, scales, first[1], second[1], third[1]),
    ramp(triangle, scales, first[2], second[2], third[2]),
  ]
}

pub spec fn flat(value: u8) -> Ramp {
  Ramp { origin: u32((Int(value) << 24) + (1 << 23)), per_column: 0, per_row: 0 }
}

type Scale = Int where 0 <= it <= max_cells << 40
data Scales { per_cell: Int where 0 <= it <= 1 << 40, per_column: Scale, per_row: Scale }

// As a loop over the channels, this would become slow multiplications of 64-bit lanes.
inline fn ramp(triangle: Triangle, scales: Scales, at_a: u8, at_b: u8, at_c: u8) -> Ramp {
  claim if at_b == at_a and at_c == at_a { result == flat(at_a) }

  Triangle { a, b, c } = triangle
  base = Int(at_a)
  rise_b = at_b - base
  rise_c = at_c - base
  slope_x = rise_b * (Int(c.y) - a.y) - rise_c * (Int(b.y) - a.y)
  slope_y = rise_c * (Int(b.x) - a.x) - rise_b * (Int(c.x) - a.x)
  step_x = (slope_x * scales.per_column + (1 << 15)) >> 16
  step_y = (slope_y * scales.per_row + (1 << 15)) >> 16
  at_corner = (base << 24) - (((slope_x * a.x + slope_y * a.y) * scales.per_cell) >> 16)

  // Half a step reaches the first pixel's center, and half a level rounds to the nearest.
  origin = at_corner + ((step_x + step_y) >> 1) + (1 << 23)
  Ramp { origin: u32.wrap(origin), per_column: u32.wrap(step_x), per_row: u32.wrap(step_y) }
}

// What a ramp adds across a vector of pixels.
pub inline fn offsets_of(ramps: [Ramp; 3]) -> [[u32; lanes]; 3] {
  claim are_offsets(result, ramps)

  var offsets = [[u32(0); lanes]; 3]
  for channel in 0..3 {
    for k in 0..lanes { offsets[channel][k] = ramps[channel].per_column *% u32(k) }
  }

  offsets
}

pub spec fn are_offsets(offsets: [[u32; lanes]; 3], ramps: [Ramp; 3]) -> Bool {
  every channel in 0..3 {
    every k in 0..lanes { offsets[channel][k] == ramps[channel].per_column *% u32(k) }
  }
}

// The ramps' values at the first pixel of each row.
pub inline fn Band.starts(self, ramps: [Ramp; 3]) -> [[u32; lanes]; 3] {
  claim every channel in 0..3 {
    every k in 0..lanes {
      result[channel][k] == ramps[channel].value_at(@top + k, @from[k])
    }
  }

  var starts = [[u32(0); lanes]; 3]
  for channel in 0..3 {
    for k in 0..lanes { starts[channel][k] = ramps[channel].at(@top + k, @from[k]) }
  }

  starts
}
