// Says which pixels a triangle paints, and in which colors. Drawing and the search both go through
// here, so the search judges the very pixels that a decoder makes.
//
// The grid is stretched over the whole canvas, and a pixel belongs to the triangle that has its
// center. A center that's on an edge goes to the triangle on the right, or if the edge is level, to
// the one below. That's worked out exactly, so neighbors can't leave a crack or overlap.

import ./picture { Color, Grid, Point, brightness, max_cells }
import ./triangle { Triangle, turn }

// A blend's step is off by at most 2^-24 of a level. Over sides this long that adds up to an eighth
// of a level, so a blend stays between black and white with no clamp.
pub const max_side = 1 << 20

pub type Side = Int where 1 <= it <= max_side
type Offset = Int where 0 <= it <= max_side

pub type Canvas {
  grid: Grid,
  pub readonly width: Side,
  pub readonly height: Side,
  // The first row of pixels at or below each line of the grid.
  first_rows: [Offset; max_cells + 1],
}

pub fn Canvas.new(grid: Grid, width: Side, height: Side) -> Canvas {
  var first_rows: [Offset; max_cells + 1] = [0; max_cells + 1]
  for line in 0..=grid.down {
    first_rows[line] = (2 * height * line + grid.down - 1) / (2 * grid.down)
  }

  Canvas { grid, width, height, first_rows }
}

// Follows an edge down the rows. `column` is the first pixel whose center is on or right of it, and
// is the whole part of a fraction whose remainder is carried, so that no row needs a division.
type Walk { column: Int, remainder: Int, step: Int, remainder_step: Int, divisor: Int }

inline fn Canvas.walk(self, top: Point, bottom: Point, row: Offset) -> Walk {
  run = Int(bottom.x) - top.x
  drop = Int(bottom.y) - top.y

  // The edge crosses the middle of the row at x = crossing / (2 * height * drop), in cells.
  crossing = 2 * @height * (top.x * drop - top.y * run) + run * (2 * row + 1) * @grid.down
  half = @grid.across * @height * drop
  divisor = 2 * half
  start = @width * crossing + half - 1
  slope = 2 * @width * run * @grid.down
  step = slope.floor_div(divisor)
  Walk {
    column: start / divisor,
    remainder: start % divisor,
    step,
    remainder_step: slope - step * divisor,
    divisor,
  }
}

inline fn Walk.advance(edit self) {
  @remainder += @remainder_step
  carry = Int(@remainder >= @divisor)
  @column += @step + carry
  @remainder -= carry * @divisor
}

// Calls visit with each row that a triangle crosses, and the columns from..to that it paints there.
pub inline fn Canvas.each_span(self, triangle: Triangle, visit: fn(Int, Int, Int)) {
  Triangle { a, b, c } = triangle
  top = @first_rows[a.y]
  middle = @first_rows[min(b.y, c.y)]
  bottom = @first_rows[max(b.y, c.y)]
  var left = @walk(a, c, top), right = if b.y > a.y { @walk(a, b, top) } else { @walk(b, c, top) }
  for row in top..bottom {
    if row == middle and b.y > a.y {
      if b.y < c.y { right = @walk(b, c, row) } else { left = @walk(c, b, row) }
    }

    visit(row, left.column, right.column)
    left.advance()
    right.advance()
  }
}

// One channel across a triangle, in 2^-24ths of a level. It's meant to wrap: far from a thin
// triangle the plane is way out of range, but inside it the low 32 bits are the whole value.
pub data Ramp { origin: u32, per_column: u32, per_row: u32 }

pub inline fn Ramp.at(self, row: Int, column: Int) -> u32 {
  @origin +% @per_row *% u32.wrap(row) +% @per_column *% u32.wrap(column)
}

// The ramps of red, green and blue. The top byte of a ramp's value is the pixel's.
pub inline fn Canvas.blend(self, triangle: Triangle, palette: [Color]) -> [Ramp; 3] {
  Triangle { a, b, c } = triangle
  area = turn(a, b, c)

  // These have 16 more bits than a ramp, and serve all three channels.
  per_cell = (1 << 40) / area
  per_column = (@grid.across << 40) / (area * @width)
  per_row = (@grid.down << 40) / (area * @height)
  var ramps = [Ramp { origin: 0, per_column: 0, per_row: 0 }; 3]
  for channel in 0..3 {
    base = Int(brightness(palette[a.shade][channel]))
    rise_b = brightness(palette[b.shade][channel]) - base
    rise_c = brightness(palette[c.shade][channel]) - base
    slope_x = rise_b * (Int(c.y) - a.y) - rise_c * (Int(b.y) - a.y)
    slope_y = rise_c * (Int(b.x) - a.x) - rise_b * (Int(c.x) - a.x)
    step_x = (slope_x * per_column + (1 << 15)) >> 16
    step_y = (slope_y * per_row + (1 << 15)) >> 16
    at_corner = (base << 24) - (((slope_x * a.x + slope_y * a.y) * per_cell) >> 16)

    // Half a step reaches the first pixel's center, and half a level rounds to the nearest.
    origin = at_corner + ((step_x + step_y) >> 1) + (1 << 23)
    ramps[channel] = Ramp {
      origin: u32.wrap(origin),
      per_column: u32.wrap(step_x),
      per_row: u32.wrap(step_y),
    }
  }

  ramps
}

// Returns rows of red, green, blue and alpha bytes.
pub simd fn Canvas.draw(self, triangles: [Triangle], palette: [Color]) -> List<u8> {
  claim result.size == 4 * @width * @height

  var pixels = List.filled(4 * @width * @height, u8(0))
  for triangle in triangles {
    ramps = @blend(triangle, palette)
    @each_span(triangle, (row, from, to) => {
      paint(edit pixels[4 * (row * @width + from)..4 * (row * @width + to)], ramps, row, from)
    })
  }

  pixels
}

inline fn paint(edit span: [u8], ramps: [Ramp; 3], row: Int, from: Int) {
  for index in 0..span.size / 4 {
    red = ramps[0].at(row, from + index) >> 24
    green = ramps[1].at(row, from + index) >> 24
    blue = ramps[2].at(row, from + index) >> 24
    span.store_le32(4 * index, red | (green << 8) | (blue << 16) | 0xff00_0000)
  }
}
