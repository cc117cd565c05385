// Puts bounds on a triangle's error without drawing it.
//
// Before it's rounded, a triangle's color is a plane, so its error is a polynomial in a few sums
// over its pixels: the moments. A table has those sums along each row, which leaves one lookup for
// each row of each edge. Rounding then moves a pixel by at most half a level, and that gives the
// bounds.

import ./corner { Channel, Corner, Face, level_of, x_of, y_of }
import ./picture { Grid, max_cells }
import ./raster { Canvas }
import ./thumbnail { Thumbnail }

// Sums over pixels, where x is the column, y is the row, and t is a channel's value less `middle`.
// They wrap along an edge, but a triangle has little over 2^15 pixels, so its own sums fit.
pub type Moments = [i32; 16]

const count = 0
const sum_x = 1
const sum_y = 2
const sum_xx = 3
const sum_xy = 4
const sum_yy = 5
const sum_t = 6  // This and the next two have one for each channel.
const sum_xt = 9
const sum_yt = 12
const sum_tt = 15  // All three channels together.

const middle = 128

// How many pixels or triangles are worked on at once.
pub const lanes = 16

// An edge is followed in 2^-44ths of a pixel. Its true position in a row is a multiple of more than
// 2^-21, and the steps lose under 2^-23 in all. So starting 2^-22 to the left gives Canvas's
// column.
const fraction_bits = 44
const nearly_half = (1 << (fraction_bits - 1)) - (1 << (fraction_bits - 22))

pub type MomentTable {
  // For each row, the moments of the pixels to the left of each column and of the row's end.
  sums: List<Moments>,
  row_size: RowSize,
  lines: [GridLine; max_cells + 1],
  // A row is this many of the steps that edges are followed in.
  steps_per_row: u8,
  cell_width: F64,
  cell_height: F64,
}

type RowSize = Int where 0 <= it <= 257

// What depends on a number from 0 to max_cells.
data GridLine {
  // As an x: the line's position.
  position: Int where 0 <= it <= 257 << fraction_bits = 0,
  // As a y: the first row at or below the line, and the steps from the line to that row's middle.
  first_row: RowSize = 0,
  steps_to_row: u8 = 0,
  // As an edge's drop: how far a step moves it, for each cell of its run.
  shift: Int where 0 <= it <= 128 << fraction_bits = 0,
}

pub fn MomentTable.new(grid: Grid, thumbnail: Thumbnail) -> MomentTable {
  (width, height) = (thumbnail.width, thumbnail.height)
  canvas = Canvas.new(grid, width, height)
  var lines = [GridLine {}; max_cells + 1]
  for x in 0..=grid.across {
    lines[x].position = ((x * width) << fraction_bits) / grid.across + nearly_half
  }

  for y in 0..=grid.down {
    lines[y].first_row = canvas.first_rows[y]
    lines[y].steps_to_row = u8((2 * canvas.first_rows[y] + 1) * grid.down - 2 * y * height)
    if y > 0 {
      lines[y].shift = (width << fraction_bits) / (2 * grid.across * height * y)
    }
  }

  MomentTable {
    sums: row_sums(thumbnail),
    row_size: width + 1,
    lines,
    steps_per_row: u8(2 * grid.down),
    cell_width: F64(width) / F64(grid.across),
    cell_height: F64(height) / F64(grid.down),
  }
}

simd fn row_sums(thumbnail: Thumbnail) -> List<Moments> {
  var sums = List<Moments>()
  sums.reserve_exact((thumbnail.width + 1) * thumbnail.height + lanes)
  for row in 0..thumbnail.height {
    var total: Moments = [0; 16]
    sums.push(total)
    for first in 0..thumbnail.width by lanes {
      terms = terms_of(thumbnail.vector_at(first, row), u8(first), u8(row))
      var totals: [Moments; lanes] = [[0; 16]; lanes]
      for k in 0..lanes {
        for index in 0..16 { totals[k][index] = terms[index][k] }
      }

      for k in 0..lanes {
        for index in 0..16 { total[index] +%= totals[k][index] }
        totals[k] = total
      }

      sums.extend(totals)
    }

    sums.truncate((thumbnail.width + 1) * (row + 1))
  }

  sums
}

// Each moment of each of a row's pixels, starting at the column `first`.
inline fn terms_of(pixels: [u32; lanes], first: u8, row: u8) -> [[i32; lanes]; 16] {
  var terms = [[i32(0); lanes]; 16]
  for k in 0..lanes {
    (x, y) = (i32(first) + i32(k), i32(row))
    terms[count][k] = 1
    terms[sum_x][k] = x
    terms[sum_y][k] = y
    terms[sum_xx][k] = x * x
    terms[sum_xy][k] = x * y
    terms[sum_yy][k] = y * y
    var squares: i32 = 0
    for channel in 0..3 {
      t = i32((pixels[k] >> (8 * channel)) & 255) - middle
      terms[sum_t + channel][k] = t
      terms[sum_xt + channel][k] = x * t
      terms[sum_yt + channel][k] = y * t
      squares += t * t
    }

    terms[sum_tt][k] = squares
  }

  terms
}

// The moments of the pixels to the left of an edge that goes down, or their negative if it goes up.
// So those of a triangle's edges, taken clockwise, add up to its own.
pub inline fn MomentTable.along(self, from: Corner, to: Corner) -> Moments {
  (top, bottom) = (min(from, to), max(from, to))
  start = @lines[y_of(top)]
  shift = (Int(x_of(bottom)) - x_of(top)) * @lines[Int(y_of(bottom)) - y_of(top)].shift

  // The position's whole part is an index into the sums, so each step also goes down a row.
  step = shift * @steps_per_row + (@row_size << fraction_bits)
  var position = @lines[x_of(top)].position
    + shift * start.steps_to_row
    + ((start.first_row * @row_size) << fraction_bits)
  var total: Moments = [0; 16]
  for _ in start.first_row..@lines[y_of(bottom)].first_row {
    total = plus(total, @sums[position >> fraction_bits])
    position += step
  }

  flip = -i32(from > to)
  for edit sum in total { sum = (sum ^ flip) -% flip }
  total
}

pub inline fn MomentTable.inside(self, face: Face) -> Moments {
  plus(plus(@along(face[0], face[1]), @along(face[1], face[2])), @along(face[2], face[0]))
}

pub inline fn plus(take a: Moments, b: Moments) -> Moments {
  for index in 0..16 { a[index] +%= b[index] }
  a
}

pub inline fn minus(take a: Moments, b: Moments) -> Moments {
  for index in 0..16 { a[index] -%= b[index] }
  a
}

// A drawn channel is within this of the plane: half a level, and a little for the ramps' steps.
const max_rounding = 0.501

// For each pixel and channel, more than the floats can lose, even in the thinnest triangle.
const max_float_loss = 0.125

// Works out the least and the most that each triangle's error can be, as whole numbers. They're
// equal for a triangle of one color, which nothing rounds.
pub simd fn MomentTable.bound_errors(
  self,
  faces: [Face],
  moments: [Moments],
  edit lows: [F64],
  edit highs: [F64],
) {
  require faces.size == lanes, moments.size == lanes, lows.size == lanes, highs.size == lanes

  var sums = [[i32(0); lanes]; 16], corners = [[u32(0); lanes]; 3]
  for index in 0..16 {
    for k in 0..lanes { sums[index][k] = moments[k][index] }
  }

  for index in 0..3 {
    for k in 0..lanes { corners[index][k] = faces[k][index] }
  }

  per_column = 1.0 / @cell_width
  per_row = 1.0 / @cell_height
  var errors = [0.0; lanes], rounded = [0.0; lanes]
  for k in 0..lanes {
    (a, b, c) = (corners[0][k], corners[1][k], corners[2][k])
    (bx, by) = (i32(x_of(b)) - i32(x_of(a)), i32(y_of(b)) - i32(y_of(a)))
    (cx, cy) = (i32(x_of(c)) - i32(x_of(a)), i32(y_of(c)) - i32(y_of(a)))
    per_area = 1.0 / F64(bx * cy - by * cx)

    // Where the first corner is, in pixels from the middle of the top left one.
    origin_x = F64(i32(x_of(a))) * @cell_width - 0.5
    origin_y = F64(i32(y_of(a))) * @cell_height - 0.5
    var error = F64(sums[sum_tt][k]), blended: i32 = 0
    for channel in 0..3 {
      base = brightness_of(a, channel)
      rise_b = brightness_of(b, channel) - base
      rise_c = brightness_of(c, channel) - base
      blended += i32((rise_b | rise_c) != 0)

      // The plane is level + along_x * x + along_y * y.
      along_x = F64(rise_b * cy - rise_c * by) * (per_area * per_column)
      along_y = F64(rise_c * bx - rise_b * cx) * (per_area * per_row)
      level = F64(base - middle) - along_x * origin_x - along_y * origin_y
      cross = along_x * F64(sums[sum_x][k])
        + along_y * F64(sums[sum_y][k])
        - F64(sums[sum_t + channel][k])
      cross_x = along_y * F64(sums[sum_xy][k]) - F64(sums[sum_xt + channel][k])
      error += level * (level * F64(sums[count][k]) + 2.0 * cross)
        + along_x * (along_x * F64(sums[sum_xx][k]) + 2.0 * cross_x)
        + along_y * (along_y * F64(sums[sum_yy][k]) - 2.0 * F64(sums[sum_yt + channel][k]))
    }

    errors[k] = error
    rounded[k] = F64(blended) * F64(sums[count][k])
  }

  // By the triangle inequality, rounding changes the error's root by at most its own length.
  for k in 0..lanes {
    loss = max_float_loss * rounded[k]
    slack = loss + 2.0 * max_rounding * (rounded[k] * (errors[k] + loss)).sqrt()
    lows[k] = if errors[k] > slack { (errors[k] - slack).ceil() } else { 0.0 }
    highs[k] = (errors[k] + slack + max_rounding * max_rounding * rounded[k]).floor()
  }
}

// The same as picture's brightness, in a form that stays in 32-bit lanes.
inline fn brightness_of(corner: Corner, channel: Channel) -> i32 {
  (33 * i32(level_of(corner, channel))) >> 2
}
