// Sums over the pixels of a triangle, from which its error can be bounded without drawing it. A
// table has those sums along each row of the thumbnail, which leaves one lookup for each row of
// each edge.

import ./corner { Edge }
import ./picture { Grid }
import ./thumbnail { Thumbnail, largest_side, side_for }

// Sums over pixels, where x is the column, y is the row, and t is a channel's value. They wrap, and
// their user takes differences that fit.
pub type Moments = [i32; 16]

pub const count = 0
pub const sum_x = 1
pub const sum_y = 2
pub const sum_xx = 3
pub const sum_xy = 4
pub const sum_yy = 5
pub const sum_t = 6  // This and the next two have one for each channel.
pub const sum_xt = 9
pub const sum_yt = 12
pub const sum_tt = 15  // All three channels together.

// How many pixels, rows, edges or triangles are worked on at once.
pub const lanes = 16

// The thumbnail along one of the grid's sides. These are whole numbers.
pub data Axis { cells: F32, pixels: F32 }

pub type MomentTable {
  pub readonly across: Axis,
  pub readonly down: Axis,
  // For each row, the moments of the pixels to the left of each column and of the row's end.
  sums: List<Moments>,
  row_size: u8,
}

pub fn MomentTable.new(grid: Grid, thumbnail: Thumbnail) -> MomentTable {
  require thumbnail.width == side_for(grid.across), thumbnail.height == side_for(grid.down)

  MomentTable {
    across: Axis { cells: F32(grid.across), pixels: F32(thumbnail.width) },
    down: Axis { cells: F32(grid.down), pixels: F32(thumbnail.height) },
    sums: row_sums(thumbnail),
    row_size: u8(thumbnail.width + 1),
  }
}

simd fn row_sums(thumbnail: Thumbnail) -> List<Moments> {
  var sums = List<Moments>()
  sums.reserve_exact((thumbnail.width + 1) * thumbnail.height + lanes)
  for row in 0..thumbnail.height {
    var total: Moments = [0; 16]
    sums.push(total)
    for first in 0..thumbnail.width by lanes {
      terms = terms_of(thumbnail.vector_at(first, row), u8(first), u8(row))
      var totals: [Moments; lanes] = [[0; 16]; lanes]
      for k in 0..lanes {
        for index in 0..16 { totals[k][index] = terms[index][k] }
      }

      for k in 0..lanes {
        for index in 0..16 { total[index] +%= totals[k][index] }
        totals[k] = total
      }

      sums.extend(totals)
    }

    sums.truncate((thumbnail.width + 1) * (row + 1))
  }

  sums
}

// Each moment of each of a row's pixels, starting at the column `first`.
inline fn terms_of(pixels: [u32; lanes], first: u8, row: u8) -> [[i32; lanes]; 16] {
  var terms = [[i32(0); lanes]; 16]
  for k in 0..lanes {
    (x, y) = (i32(first) + i32(k), i32(row))
    terms[count][k] = 1
    terms[sum_x][k] = x
    terms[sum_y][k] = y
    terms[sum_xx][k] = x * x
    terms[sum_xy][k] = x * y
    terms[sum_yy][k] = y * y
    var squares: i32 = 0
    for channel in 0..3 {
      t = i32((pixels[k] >> (8 * channel)) & 255)
      terms[sum_t + channel][k] = t
      terms[sum_xt + channel][k] = x * t
      terms[sum_yt + channel][k] = y * t
      squares += t * t
    }

    terms[sum_tt][k] = squares
  }

  terms
}

// At the sizes that side_for gives, an edge crosses the middle of a row at a multiple of at least
// 1 / 3402 of a pixel, and the floats here are off by less than 2^-13. So a position plus this has
// the column that a Canvas gives as its whole part.
const nearly_half: F32 = 0.5 - 1.0 / 8192.0

// Rows are added up in threes, which is a cell's height in all but the smallest grids.
const step = 3

// How many rows of an edge are listed at once.
const stride = lanes / step * step

// An edge, and where its moments go.
pub data Task { edge: Edge, register: u32 }

// Scratch space for sum_edges.
pub type Walker {
  // The table's entries that a block of edges goes through, one edge after another.
  indexes: List<u32> = [],
  // The total of those entries before each step.
  totals: List<Moments> = [],
}

pub fn Walker.new() -> Walker { Walker {} }

// Finds the moments of the pixels to the left of each edge that goes down, and their negative for
// each that goes up. So those of a triangle's edges, taken clockwise, add up to its own.
//
// Edges have all sorts of lengths, and a loop for each would end at a time that's hard to predict.
// So their entries are listed first, and then added up in one loop.
pub simd fn MomentTable.sum_edges(
  self,
  tasks: [Task],
  edit registers: [Moments],
  edit walker: Walker,
) {
  require tasks.size == lanes

  var edges = [u32(0); lanes]
  for k in 0..lanes { edges[k] = tasks[k].edge }
  paths = @paths_of(edges)
  var row_starts: [Index; lanes] = [0; lanes]
  for k in 0..lanes { row_starts[k] = u32(k) * u32(@row_size) }

  steps = paths.steps.sum()
  if walker.totals.size <= steps {
    walker.totals.grow_to(steps + 1, [0; 16])
    walker.indexes.grow_to(step * steps + lanes, 0)
  }

  // Each edge's steps end where the next one's start.
  var ends = [u32(0); lanes + 1], listed: u32 = 0, edge = 0
  while edge != lanes {
    // A column wraps only in the lanes past the edge's end.
    var rows = paths.rows[edge], at = Int(listed) * step
    var columns = [i32(0); lanes], starts = [u32(0); lanes]
    for k in 0..lanes {
      columns[k] = paths.start[edge] +% paths.slope[edge] *% i32(k)
      starts[k] = paths.first[edge] + row_starts[k]
    }

    loop {
      // The first entry is all zeros, so it pads the last step.
      var indexes = [u32(0); lanes]
      for k in 0..lanes {
        indexes[k] = if i32(k) < rows { starts[k] +% u32.wrap(columns[k] >> 22) } else { 0 }
      }

      walker.indexes[at..at + lanes].copy_from(indexes)
      if rows <= stride { break }
      (rows, at) = (rows - stride, at + stride)
      for k in 0..lanes {
        columns[k] +%= paths.slope[edge] *% stride
        starts[k] += u32(@row_size) * stride
      }
    }

    listed += paths.steps[edge]
    edge += 1
    ends[edge] = listed
  }

  var total: Moments = [0; 16]
  indexes = walker.indexes[..Int(listed) * step]
  edit totals = walker.totals[1..Int(listed) + 1]
  for at in 0..totals.size {
    for k in 0..step { total = plus(total, @sums[indexes[step * at + k]]) }
    totals[at] = total
  }

  for k in 0..lanes {
    goes_up = (edges[k] >> 16) > (edges[k] & 0xffff)
    (from, to) = if goes_up { (ends[k + 1], ends[k]) } else { (ends[k], ends[k + 1]) }
    registers[tasks[k].register] = minus(walker.totals[to], walker.totals[from])
  }
}

type Index = u32 where it < 1 << 16

// Edges from the top down. The columns are in 2^-22ths of a pixel.
data Paths {
  first: [Index; lanes] = [0; lanes],  // Where the first row starts in the table.
  rows: [i32; lanes] = [0; lanes],
  steps: [u32; lanes] = [0; lanes],
  start: [i32; lanes] = [0; lanes],
  slope: [i32; lanes] = [0; lanes],
}

inline fn MomentTable.paths_of(self, edges: [Edge; lanes]) -> Paths {
  cell_width = @across.pixels / @across.cells
  cell_height = @down.pixels / @down.cells
  var paths = Paths {}
  for k in 0..lanes {
    (from, to) = (i32(edges[k] >> 16), i32(edges[k] & 0xffff))
    (top, bottom) = (min(from, to), max(from, to))
    (x, y) = (F32(top & 63), F32(top >> 6))
    run = F32(bottom & 63) - x
    drop = F32(max((bottom >> 6) - (top >> 6), 1))
    first_row = i32((y * cell_height + nearly_half).to_int_clamped(0, largest_side))
    end_row = i32((F32(bottom >> 6) * cell_height + nearly_half).to_int_clamped(0, largest_side))
    slope = run * (cell_width / cell_height) / drop

    // How far the first row's middle is below the line, in rows. The difference is exact.
    below = ((F32(first_row) + 0.5) * @down.cells - y * @down.pixels) * (1.0 / @down.cells)
    paths.first[k] = u32(first_row) * u32(@row_size)
    paths.rows[k] = end_row - first_row
    paths.steps[k] = u32(u16.wrap(end_row - first_row + step - 1) / step)
    paths.start[k] = fixed(x * cell_width + below * slope + nearly_half)
    paths.slope[k] = fixed(slope)
  }

  paths
}

inline fn fixed(pixels: F32) -> i32 {
  i32((pixels * F32(1 << 22)).to_int_clamped(-(1 << 30), 1 << 30))
}

pub inline fn plus(take a: Moments, b: Moments) -> Moments {
  for index in 0..16 { a[index] +%= b[index] }
  a
}

pub inline fn minus(take a: Moments, b: Moments) -> Moments {
  for index in 0..16 { a[index] -%= b[index] }
  a
}
