// Why an edge's floats give the column that whole numbers do. Each lemma takes one step from the
// float that's worked out toward the exact position, and says how far that step can move it.

part of raster

type Run = Int where -max_cells <= it <= max_cells
type Coordinate = Int where 0 <= it <= max_cells
type Units = Int where 1 <= it <= 1 << 33
type Small = Int where -(1 << 35) <= it <= 1 << 35
type Large = Int where -(1 << 53) <= it <= 1 << 53

spec fn ratio(dividend: Large, divisor: Large) -> F64 { F64(dividend) / F64(divisor) }

// How far an edge is moved left.
spec fn nudge(height: Side) -> F64 { 1.0 / F64(height << 14) }

spec fn Edge.at(self, row: Large) -> Int {
  (@start + @slope * F64(row)).to_int_clamped(0, max_side)
}

proof fn Canvas.floats_find_column(self, top: Point, bottom: Point, row: Offset) {
  require @edge_crosses(top, bottom, row), @width * @height <= max_float_pixels
  claim @edge(top, bottom).at(row) == @column_of(top, bottom, row)

  @column_is_on_canvas(top, bottom, row)
  (run, drop) = (Int(bottom.x) - top.x, Int(bottom.y) - top.y)
  crossing = @crossing(top, bottom, row)
  half = @grid.across * @height * drop
  edge = @edge(top, bottom)
  is_near_exact(@width, @height, @grid.across, @grid.down, top.x, top.y, run, drop, row, crossing)
  has_whole_part(
    edge.start + edge.slope * F64(row),
    @width * crossing + half,
    2 * half,
    @width,
    @height,
  )
}

// What `edge` and `columns` work out between them.
spec fn position(
  width: Side,
  height: Side,
  across: Cells,
  down: Cells,
  x: Coordinate,
  y: Coordinate,
  run: Run,
  drop: Cells,
  row: Offset,
) -> F64 {
  (cell_width, cell_height) = (ratio(width, across), ratio(height, down))
  slope = F64(run) * (cell_width / cell_height) / F64(drop)
  F64(x) * cell_width
    + (0.5 - F64(y) * cell_height) * slope
    + (0.5 - nudge(height))
    + slope * F64(row)
}

proof fn is_near_exact(
  width: Side,
  height: Side,
  across: Cells,
  down: Cells,
  x: Coordinate,
  y: Coordinate,
  run: Run,
  drop: Cells,
  row: Offset,
  crossing: Small,
) {
  spec below = (2 * row + 1) * down - 2 * height * y
  spec half = across * height * drop

  require width * height <= max_float_pixels, row < height
  require x <= across, y <= down, -across <= run <= across, 0 <= below < 2 * height * drop
  require crossing == 2 * height * drop * x + run * below, 0 <= crossing <= 2 * half

  spec exact = ratio(width * crossing + half, 2 * half)
  claim position(width, height, across, down, x, y, run, drop, row).abs() <= 1e7
  claim (
    position(width, height, across, down, x, y, run, drop, row) - (exact - nudge(height))
  ).abs() <= F64(width) * 8.5e-13

  (cell_width, cell_height) = (ratio(width, across), ratio(height, down))
  slope = F64(run) * (cell_width / cell_height) / F64(drop)
  (left, line) = (F64(x) * cell_width, F64(y) * cell_height)
  rows_below = F64(row) + 0.5 - line
  shift = rows_below / cell_height * F64(run) / F64(drop)
  in_cells = ratio(crossing, 2 * height * drop)
  sizes(width, height, across, down, x, y, run, drop, row)
  regroup(left, line, slope, 0.5 - nudge(height), row, width, height)
  shift_is_near(height, across, down, x, y, run, drop, row, crossing)
  factor_out(width, across, cell_height, rows_below, x, run, drop)
  scale_up(F64(x) + shift, in_cells, width, across)
  stretch(width, height, across, drop, crossing)
  add_up(
    position(width, height, across, down, x, y, run, drop, row),
    left + rows_below * slope,
    cell_width * (F64(x) + shift),
    cell_width * in_cells,
    exact,
    nudge(height),
    width,
  )
}

proof fn sizes(
  width: Side,
  height: Side,
  across: Cells,
  down: Cells,
  x: Coordinate,
  y: Coordinate,
  run: Run,
  drop: Cells,
  row: Offset,
) {
  require row < height, x <= across, y <= down, -across <= run <= across

  spec (cell_width, cell_height) = (ratio(width, across), ratio(height, down))
  spec slope = F64(run) * (cell_width / cell_height) / F64(drop)
  claim 0.0 <= F64(x) * cell_width <= 1.01 * F64(width)
  claim 0.0 <= F64(y) * cell_height <= 1.01 * F64(height)
  claim slope.abs() <= 1e9 and slope.abs() * F64(height) <= 64.0 * F64(width)
  claim 0.01 <= cell_height <= 2e6 and 0.0 <= nudge(height) <= 0.001
  claim (F64(row) + 0.5 - F64(y) * cell_height).abs() <= 1e9
  claim (F64(row) + 0.5 - F64(y) * cell_height).abs() <= 65.0 * cell_height
}

// The row's two terms nearly cancel, and each is up to 64 widths, so this loses the most.
proof fn regroup(
  left: F64,
  line: F64,
  slope: F64,
  half: F64,
  row: Offset,
  width: Side,
  height: Side,
) {
  require 0.0 <= half <= 0.5, row <= height
  require 0.0 <= left <= 1.01 * F64(width), 0.0 <= line <= 1.01 * F64(height)
  require slope.abs() <= 1e9, slope.abs() * F64(height) <= 64.0 * F64(width)

  spec worked_out = left + (0.5 - line) * slope + half + slope * F64(row)
  claim (worked_out - (left + (F64(row) + 0.5 - line) * slope + half)).abs() <= F64(width) * 2e-13
}

// How many cells the edge has moved sideways by this row.
proof fn shift_is_near(
  height: Side,
  across: Cells,
  down: Cells,
  x: Coordinate,
  y: Coordinate,
  run: Run,
  drop: Cells,
  row: Offset,
  crossing: Small,
) {
  spec below = (2 * row + 1) * down - 2 * height * y
  spec units = 2 * height * drop

  require row < height, x <= across, y <= down, -across <= run <= across, 0 <= below < units
  require crossing == units * x + run * below, 0 <= crossing <= across * units

  spec cells_below = (F64(row) + 0.5 - F64(y) * ratio(height, down)) / ratio(height, down)
  spec shift = cells_below * F64(run) / F64(drop)
  claim shift.abs() <= 100.0 and shift.abs() <= 1.1 * F64(across)
  claim ratio(crossing, units).abs() <= 1.001 * F64(across)
  claim (F64(x) + shift - ratio(crossing, units)).abs() <= F64(across) * 4.8e-13

  depth_is_near(height, down, y, row, below)
  along_slope(cells_below, ratio(below, 2 * height), run, drop)
  multiply(below, height, run, drop, across)

  ratio_is_within(run * below, units, across)
  ratio_is_within(crossing, units, across)
  add_whole(run * below, units, x)
  add_up_shift(
    shift,
    ratio(below, 2 * height) * F64(run) / F64(drop),
    ratio(run * below, units),
    ratio(crossing, units),
    x,
    run.abs(),
    across,
  )
}

// How many cells the row's middle is below the line `y`.
proof fn depth_is_near(height: Side, down: Cells, y: Coordinate, row: Offset, below: Small) {
  require row < height, below == (2 * row + 1) * down - 2 * height * y, 0 <= below <= 126 * height

  spec cells_below = (F64(row) + 0.5 - F64(y) * ratio(height, down)) / ratio(height, down)
  claim cells_below.abs() <= 65.0 and ratio(below, 2 * height).abs() <= 65.0
  claim (cells_below - ratio(below, 2 * height)).abs() <= 3.1e-13
}

proof fn ratio_is_within(dividend: Small, divisor: Units, limit: Cells) {
  require -limit * divisor <= dividend <= limit * divisor
  claim ratio(dividend, divisor).abs() <= 1.001 * F64(limit)
}

proof fn add_whole(dividend: Small, divisor: Units, whole: Coordinate) {
  spec sum = ratio(divisor * whole + dividend, divisor)

  require ratio(dividend, divisor).abs() <= 64.0, sum.abs() <= 64.0

  claim (F64(whole) + ratio(dividend, divisor) - sum).abs() <= 8e-14
}

proof fn along_slope(a: F64, b: F64, run: Run, drop: Cells) {
  require a.abs() <= 65.0, b.abs() <= 65.0, (a - b).abs() <= 3.1e-13
  claim (a * F64(run) / F64(drop) - b * F64(run) / F64(drop)).abs() <= F64(run.abs()) * 3.7e-13

  cases run >= 0
}

proof fn multiply(below: Small, height: Side, run: Run, drop: Cells, across: Cells) {
  require 0 <= below <= 2 * height * drop, -across <= run <= across
  claim (
    ratio(below, 2 * height) * F64(run) / F64(drop) - ratio(run * below, 2 * height * drop)
  ).abs() <= F64(across) * 1e-14
}

proof fn add_up_shift(
  shift: F64,
  near: F64,
  nearer: F64,
  exact: F64,
  x: Coordinate,
  run: Coordinate,
  across: Cells,
) {
  require x <= across, run <= across
  require nearer.abs() <= 1.001 * F64(across), exact.abs() <= 1.001 * F64(across)
  require (shift - near).abs() <= F64(run) * 3.7e-13, (near - nearer).abs() <= F64(across) * 1e-14
  require (F64(x) + nearer - exact).abs() <= 8e-14
  claim shift.abs() <= 100.0 and shift.abs() <= 1.1 * F64(across)
  claim (F64(x) + shift - exact).abs() <= F64(across) * 4.8e-13
}

// From pixels to cells.
proof fn factor_out(
  width: Side,
  across: Cells,
  cell_height: F64,
  below: F64,
  x: Coordinate,
  run: Run,
  drop: Cells,
) {
  spec cell_width = ratio(width, across)
  spec slope = F64(run) * (cell_width / cell_height) / F64(drop)
  spec shift = below / cell_height * F64(run) / F64(drop)

  require 0.01 <= cell_height <= 2e6, below.abs() <= 1e9, below.abs() <= 65.0 * cell_height
  require x <= across,
    -across <= run <= across,
    shift.abs() <= 100.0,
    shift.abs() <= 1.1 * F64(across)

  claim (F64(x) * cell_width + below * slope - cell_width * (F64(x) + shift)).abs()
    <= F64(width) * 1.3e-13

  factor_out_of_shift(cell_width, cell_height, below, run, drop)
  distribute(width, across, x, shift, below * slope)
}

proof fn factor_out_of_shift(cell_width: F64, cell_height: F64, below: F64, run: Run, drop: Cells) {
  require 0.01 <= cell_width <= 2e6, 0.01 <= cell_height <= 2e6
  require below.abs() <= 1e9, below.abs() <= 65.0 * cell_height

  spec slope = F64(run) * (cell_width / cell_height) / F64(drop)
  spec shift = below / cell_height * F64(run) / F64(drop)
  claim (below * slope - cell_width * shift).abs() <= cell_width * F64(run.abs()) * 1e-13

  cases run >= 0
}

proof fn distribute(width: Side, across: Cells, x: Coordinate, shift: F64, in_pixels: F64) {
  spec cell_width = ratio(width, across)

  require x <= across, shift.abs() <= 100.0, shift.abs() <= 1.1 * F64(across)
  require (in_pixels - cell_width * shift).abs() <= F64(width) * 1.1e-13

  claim (F64(x) * cell_width + in_pixels - cell_width * (F64(x) + shift)).abs()
    <= F64(width) * 1.3e-13

  prove (cell_width * shift).abs() <= 1.2 * F64(width) and in_pixels.abs() <= 1.3 * F64(width)
}

proof fn scale_up(cells: F64, exact: F64, width: Side, across: Cells) {
  require exact.abs() <= 1.001 * F64(across), (cells - exact).abs() <= F64(across) * 4.8e-13
  claim (ratio(width, across) * cells - ratio(width, across) * exact).abs() <= F64(width) * 5e-13
}

// From cells back to pixels, and on to the next center.
proof fn stretch(width: Side, height: Side, across: Cells, drop: Cells, crossing: Small) {
  spec half = across * height * drop

  require width * height <= max_float_pixels, 0 <= crossing <= 2 * half

  spec exact = ratio(width * crossing + half, 2 * half)
  claim 0.0 <= exact <= F64(width) + 1.0
  claim (ratio(width, across) * ratio(crossing, 2 * height * drop) + 0.5 - exact).abs()
    <= F64(width) * 1e-14
}

proof fn add_up(found: F64, a: F64, b: F64, c: F64, exact: F64, moved: F64, width: Side) {
  require 0.0 <= moved <= 0.001, 0.0 <= exact <= F64(width) + 1.0
  require (c + 0.5 - exact).abs() <= F64(width) * 1e-14
  require (b - c).abs() <= F64(width) * 5e-13
  require (a - b).abs() <= F64(width) * 1.3e-13
  require (found - (a + (0.5 - moved))).abs() <= F64(width) * 2e-13
  claim found.abs() <= 1e7 and (found - (exact - moved)).abs() <= F64(width) * 8.5e-13

  prove c.abs() <= 3.0 * F64(width) and b.abs() <= 4.0 * F64(width) and a.abs() <= 5.0 * F64(width)
  prove found.abs() <= 6.0 * F64(width)
}

// The error is less than the nudge, and both together are less than one part in the divisor.
proof fn has_whole_part(found: F64, dividend: Large, divisor: Units, width: Side, height: Side) {
  require width * height <= max_float_pixels, divisor <= 2 * max_cells * max_cells * height
  require dividend > 0, (dividend - 1) / divisor <= width, found.abs() <= 1e7
  require (found - (ratio(dividend, divisor) - nudge(height))).abs() <= F64(width) * 8.5e-13
  claim found.to_int_clamped(0, max_side) == (dividend - 1) / divisor

  nudge_is_between(width, height, divisor)
  is_in_column(found, dividend, divisor, (dividend - 1) / divisor, nudge(height))
}

proof fn nudge_is_between(width: Side, height: Side, divisor: Units) {
  require width * height <= max_float_pixels, divisor <= 2 * max_cells * max_cells * height
  claim F64(width) * 8.5e-13 <= 0.95 * nudge(height)
  claim nudge(height) * F64(divisor) <= 0.49 and 5e-11 <= nudge(height) <= 0.5

  prove F64(width * height) <= 67_108_864.0
}

proof fn is_in_column(found: F64, dividend: Large, divisor: Units, column: Offset, moved: F64) {
  require column * divisor < dividend <= column * divisor + divisor, found.abs() <= 1e7
  require 5e-11 <= moved <= 0.5, moved * F64(divisor) <= 0.49, F64(column + 1) * 1e-14 <= moved
  require (found - (ratio(dividend, divisor) - moved)).abs() <= 0.95 * moved
  claim F64(column) <= found < F64(column + 1)
}
