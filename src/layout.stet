// Places the points that the search starts from.
//
// They're spread evenly, and use most of the string. Starting from the four corners alone is much
// worse: one new point can't improve a large triangle over a busy area, so that area stays a smear.

import ./format
import ./picture { Cells, Grid, Line, Picture, Point, ShadeBits, has_own_grid, max_cells }

// The length of a single color on a grid of one cell.
pub const min_length = 7

// From this length on, the search starts with a point at every place of the largest grid.
const ample_length = 12_500

type Budget = Int where min_length <= it <= ample_length

// A black picture that fits. Coloring it won't change its length.
pub fn blank_picture(max_length: Int, has_background: Bool) -> Picture {
  claim result.is_valid() and format.length_of(result) <= max_length
  claim result.has_background == has_background

  var budget: Budget = min(max_length, ample_length)
  loop {
    picture = lay_out(budget, has_background)
    if format.length_of(picture) <= max_length { return picture }

    // Only the shortest strings get here, where the corners and the colors are most of the length.
    budget -= 1
  }
}

// The numbers here and in the table did best on a set of sample pictures.
//
// The grid is square whatever the photo's shape. A thin product needs as many lines across a short
// side as a long one, and at 200 characters that's all 63.
fn lay_out(budget: Budget, has_background: Bool) -> Picture {
  claim result.is_valid() and result.has_background == has_background

  shade_bits = shade_bits_for(budget)
  most = if has_own_grid(shade_bits, has_background) { max_cells } else { 1 }
  cells = (21 * (budget - min_length)).isqrt().clamp(1, most)

  // A point's place takes about six bits.
  room = (6 * (budget - min_length) - 15 * ((1 << shade_bits) - 1)) / (shade_bits + 6)
  lines = spread(cells, ((room * 9 / 10).isqrt() - 1).clamp(1, cells))
  Picture {
    grid: Grid { across: cells, down: cells },
    shade_bits,
    palette: List.filled(1 << shade_bits, [0, 0, 0]),
    points: lattice(cells, lines),
    has_background,
  }
}

// The lines that cut a side into that many nearly equal parts.
fn spread(cells: Cells, parts: Cells) -> List<Line> {
  proved require parts <= cells
  claim spans(result, cells)

  List.filled_by(parts + 1, part => u8(part * cells / parts))
}

spec fn spans(lines: [Line], cells: Cells) -> Bool {
  lines.size > 1 and lines[0] == 0 and lines[lines.size - 1] == cells and every j in 0..lines.size {
    every i in 0..j { lines[i] < lines[j] }
  }
}

// A point wherever two of the lines cross, on a square grid that has them both across and down.
fn lattice(cells: Cells, lines: [Line]) -> List<Point> {
  spec grid = Grid { across: cells, down: cells }
  proved require spans(lines, cells)
  claim grid.is_spanned_by(result) and every point in result { point.shade == 0 }

  var points = List<Point>()
  for row, y in lines {
    invariant every point in points {
      row > 0 and grid.has(point) and point.shade == 0 and point.y <= lines[row - 1]
    }

    invariant if row > 0 {
      points.size >= lines.size
        and points[0].rank() == 0
        and points[lines.size - 1] == Point { x: u8(cells), y: 0, shade: 0 }
        and points[points.size - lines.size] == Point { x: 0, y: lines[row - 1], shade: 0 }
        and points[points.size - 1] == Point { x: u8(cells), y: lines[row - 1], shade: 0 }
    }

    points.append(lines.map(x => Point { x, y, shade: 0 }))
  }

  points
}

table shade_bits_for(budget: Budget) -> ShadeBits {
  7..=9      => 0
  10..=25    => 1
  26..=129   => 2
  130..=349  => 3
  350..=1499 => 4
  else       => 5
}
