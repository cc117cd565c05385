// Why the pixels between a triangle's two sides are the ones whose centers it has.

part of raster

spec fn first_row(height: Int, down: Int, line: Int) -> Int {
  require down > 0

  (2 * height * line + down - 1) / (2 * down)
}

// The row is one of those that `rows_of` gives.
pub spec fn Canvas.crosses(self, triangle: Triangle, row: Int) -> Bool {
  @first_rows[triangle.a.y] <= row < @first_rows[max(triangle.b.y, triangle.c.y)]
}

// The same for an edge that goes down.
spec fn Canvas.edge_crosses(self, top: Point, bottom: Point, row: Int) -> Bool {
  @grid.has(top) and @grid.has(bottom) and @first_rows[top.y] <= row < @first_rows[bottom.y]
}

// Where an edge crosses the middle of a row, in units of 1 / (2 * height * drop) of a cell.
spec fn Canvas.crossing(self, top: Point, bottom: Point, row: Int) -> Int {
  (run, drop) = (Int(bottom.x) - top.x, Int(bottom.y) - top.y)
  2 * @height * (top.x * drop - top.y * run) + run * (2 * row + 1) * @grid.down
}

// The first pixel in a row whose center is on or right of an edge.
spec fn Canvas.column_of(self, top: Point, bottom: Point, row: Int) -> Int {
  opaque

  half = @grid.across * @height * (Int(bottom.y) - top.y)
  if half > 0 {
    (@width * @crossing(top, bottom, row) + half - 1) / (2 * half)
  } else {
    0
  }
}

spec fn Canvas.side_column(self, first: Point, corner: Point, last: Point, row: Int) -> Int {
  if row < @first_rows[corner.y] {
    @column_of(first, corner, row)
  } else {
    @column_of(corner, last, row)
  }
}

pub proof fn Canvas.center_is_on_grid(self, row: Int, column: Int) {
  require 0 <= row < @height, 0 <= column < @width
  claim @center(row, column).is_on(@grid)
}

proof fn Canvas.rows_above(self, point: Point, row: Int) {
  require @grid.has(point)
  claim (row < @first_rows[point.y]) == ((2 * row + 1) * @grid.down < point.y * (2 * @height))
  claim @first_rows[point.y] <= @height
}

proof fn Canvas.rows_go_down(self, upper: Point, lower: Point) {
  require @grid.has(upper), @grid.has(lower)
  claim if upper.y <= lower.y { @first_rows[upper.y] <= @first_rows[lower.y] }
}

proof fn Canvas.column_is_on_canvas(self, top: Point, bottom: Point, row: Int) {
  require @edge_crosses(top, bottom, row)

  spec drop = Int(bottom.y) - top.y
  spec half = @grid.across * @height * drop
  claim drop > 0 and half > 0 and 0 <= row < @height
  claim 0 <= (2 * row + 1) * @grid.down - 2 * @height * top.y < 2 * @height * drop
  claim 0 <= @crossing(top, bottom, row) <= 2 * half
  claim @column_of(top, bottom, row)
    == (@width * @crossing(top, bottom, row) + half - 1) / (2 * half)
  claim 0 <= @column_of(top, bottom, row) <= @width

  @rows_above(top, row)
  @rows_above(bottom, row)

  // The crossing is a weighted mean of the two ends, so it's on the grid.
  below = (2 * row + 1) * @grid.down - 2 * @height * top.y
  prove @crossing(top, bottom, row) == top.x * (2 * @height * drop - below) + bottom.x * below
  mul_monotonic(@crossing(top, bottom, row), 2 * half, @width)
}

proof fn Canvas.column_divides_row(self, top: Point, bottom: Point, row: Int, column: Int) {
  require @grid.has(top), @grid.has(bottom)
  claim @center(row, column).is_left_of(top, bottom)
    == (@edge_crosses(top, bottom, row) and column < @column_of(top, bottom, row))

  @rows_above(top, row)
  @rows_above(bottom, row)
  if @edge_crosses(top, bottom, row) {
    half = @grid.across * @height * (Int(bottom.y) - top.y)
    position = @width * @crossing(top, bottom, row)
    is_below_quotient(column, position + half - 1, 2 * half)
  }
}

proof fn is_below_quotient(number: Int, dividend: Int, divisor: Int) {
  require dividend >= 0, divisor > 0
  claim (number < dividend / divisor) == ((number + 1) * divisor <= dividend)
}

// Says which pixels of any row are in a triangle.
proof fn Canvas.is_between_sides(self, triangle: Triangle, row: Int, column: Int) {
  require @can_draw(triangle)

  spec (a, b, c) = (triangle.a, triangle.b, triangle.c)
  claim Int(@center(row, column).is_in(triangle))
    == if @crosses(triangle, row) {
      Int(column < @side_column(a, b, c, row)) - Int(column < @side_column(a, c, b, row))
    } else {
      0
    }

  spot = @center(row, column)
  spot.winds_once(triangle)
  @edge_divides_row(a, b, row, column)
  @edge_divides_row(b, c, row, column)
  @edge_divides_row(c, a, row, column)
}

pub proof fn Canvas.is_in_its_rows(self, triangle: Triangle, row: Int, column: Int) {
  require @can_draw(triangle)
  claim if @center(row, column).is_in(triangle) { @crosses(triangle, row) }

  @is_between_sides(triangle, row, column)
}

proof fn Canvas.edge_divides_row(self, from: Point, to: Point, row: Int, column: Int) {
  require @grid.has(from), @grid.has(to)
  claim @center(row, column).crossing(from, to)
    == Int(@edge_crosses(from, to, row) and column < @column_of(from, to, row))
      - Int(@edge_crosses(to, from, row) and column < @column_of(to, from, row))
  claim if from.y <= to.y { @first_rows[from.y] <= @first_rows[to.y] }
  claim if to.y <= from.y { @first_rows[to.y] <= @first_rows[from.y] }

  @column_divides_row(from, to, row, column)
  @rows_go_down(from, to)
}

proof fn Canvas.sides_make_span(self, triangle: Triangle, row: Int) {
  require @can_draw(triangle), @crosses(triangle, row)

  spec (a, b, c) = (triangle.a, triangle.b, triangle.c)
  claim @is_span(triangle, row, @side_column(a, c, b, row), @side_column(a, b, c, row))

  @side_is_on_canvas(a, b, c, row)
  (from, to) = (@side_column(a, c, b, row), @side_column(a, b, c, row))

  // If the sides had crossed, this pixel would be in the triangle -1 times.
  @is_between_sides(triangle, row, to)
  prove every column in 0..@width {
    @center(row, column).is_in(triangle) == (from <= column < to)
  } by {
    @is_between_sides(triangle, row, column)
  }
}

proof fn Canvas.side_is_on_canvas(self, first: Point, corner: Point, last: Point, row: Int) {
  require @grid.has(first), @grid.has(corner), @grid.has(last)
  require @first_rows[first.y] <= row < @first_rows[max(corner.y, last.y)]
  claim 0 <= @side_column(first, corner, last, row) <= @width

  if row < @first_rows[corner.y] {
    @column_is_on_canvas(first, corner, row)
  } else {
    @column_is_on_canvas(corner, last, row)
  }
}

proof fn Canvas.floats_find_side(self, first: Point, corner: Point, last: Point, row: Int) {
  require @grid.has(first), @grid.has(corner), @grid.has(last), @width * @height <= max_float_pixels
  require @first_rows[first.y] <= row < @first_rows[max(corner.y, last.y)]
  claim if row < @first_rows[corner.y] {
    @edge(first, corner).at(row) == @column_of(first, corner, row)
  } else {
    corner.y < last.y and @edge(corner, last).at(row) == @column_of(corner, last, row)
  }

  // Either of the side's edges is found the same way.
  if row < @first_rows[corner.y] {
    @floats_find_column(first, corner, row)
  } else {
    @floats_find_column(corner, last, row)
  }
}
