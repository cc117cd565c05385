// Drawing as it was before it was tuned: a row and a pixel at a time, in whole numbers.

import ./mesh { Mesh }
import ./picture { Color, Grid, Picture, Point }
import ./triangle { Triangle, turn }

pub fn first_row(grid: Grid, height: Int, line: Int) -> Int {
  (2 * height * line + grid.down - 1) / (2 * grid.down)
}

pub fn column(grid: Grid, width: Int, height: Int, top: Point, bottom: Point, row: Int) -> Int {
  run = Int(bottom.x) - top.x
  drop = Int(bottom.y) - top.y
  crossing = 2 * height * (top.x * drop - top.y * run) + run * (2 * row + 1) * grid.down
  half = grid.across * height * drop
  (width * crossing + half - 1) / (2 * half)
}

// The columns from..to that a triangle paints in a row that it crosses.
pub fn span(grid: Grid, width: Int, height: Int, triangle: Triangle, row: Int) -> (Int, Int) {
  Triangle { a, b, c } = triangle
  left = if row < first_row(grid, height, c.y) { (a, c) } else { (c, b) }
  right = if row < first_row(grid, height, b.y) { (a, b) } else { (b, c) }
  (
    column(grid, width, height, left.0, left.1, row),
    column(grid, width, height, right.0, right.1, row),
  )
}

// A channel's value at the top left pixel, and what each column and row adds, in 2^-24ths.
fn ramp(
  grid: Grid,
  width: Int,
  height: Int,
  triangle: Triangle,
  level: fn(Point) -> Int,
) -> (Int, Int, Int) {
  Triangle { a, b, c } = triangle
  area = turn(a, b, c)
  rise_b = level(b) - level(a)
  rise_c = level(c) - level(a)
  slope_x = rise_b * (Int(c.y) - a.y) - rise_c * (Int(b.y) - a.y)
  slope_y = rise_c * (Int(b.x) - a.x) - rise_b * (Int(c.x) - a.x)
  step_x = (slope_x * ((grid.across << 40) / (area * width)) + (1 << 15)) >> 16
  step_y = (slope_y * ((grid.down << 40) / (area * height)) + (1 << 15)) >> 16
  at_corner = (level(a) << 24) - (((slope_x * a.x + slope_y * a.y) * ((1 << 40) / area)) >> 16)
  (at_corner + ((step_x + step_y) >> 1) + (1 << 23), step_x, step_y)
}

// Calls visit with a row, a column, a channel and its value.
pub fn each_value(
  grid: Grid,
  width: Int,
  height: Int,
  triangle: Triangle,
  palette: [Color],
  visit: fn(Int, Int, Int, u8),
) {
  bottom = first_row(grid, height, max(triangle.b.y, triangle.c.y))
  for channel in 0..3 {
    (origin, per_column, per_row) =
      ramp(grid, width, height, triangle, corner => Int(palette[corner.shade][channel]))
    for row in first_row(grid, height, triangle.a.y)..bottom {
      (from, to) = span(grid, width, height, triangle, row)
      for at in from..to {
        visit(row, at, channel, u8((origin + per_row * row + per_column * at) >> 24))
      }
    }
  }
}

pub fn draw(picture: Picture, width: Int, height: Int) -> List<u8> {
  var pixels = List.filled(4 * width * height, u8(255))
  for triangle in Mesh.of(picture).triangles {
    each_value(
      picture.grid,
      width,
      height,
      triangle,
      picture.palette,
      (row, at, channel, value) => { pixels[4 * (row * width + at) + channel] = value },
    )
  }

  pixels
}
