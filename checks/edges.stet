// The search finds where an edge crosses each row in 32-bit floats, with little precision to spare.
// This compares every edge of a grid with whole-number arithmetic. It tries the grids with the
// longest edges and the finest fractions, or if it's given an argument, all 3,969 grids.

import parallel
import ../src/moments { MomentTable, Moments, Task, Walker, lanes }
import ../src/photo { Photo }
import ../src/picture { Cells, Grid, Point }
import ../src/thumbnail { Thumbnail, side_for }

fn main() -> u8 {
  sides: List<Cells> = if Env.args().is_empty() {
    [1, 7, 9, 10, 11, 63]
  } else {
    List.filled_by(63, index => index + 1)
  }

  grids = sides.flat_map(across => sides.map(down => Grid { across, down }))
  wrong = parallel.map(grids, grid => first_wrong_edge(grid))
  for index, edge in wrong {
    if edge is some((top, bottom)) { Console.print("{grids[index]}: {top} to {bottom} is wrong") }
  }

  u8(wrong.any(edge => edge is not none))
}

fn first_wrong_edge(grid: Grid) -> (Point, Point)? {
  black = Photo { pixels: [0, 0, 0], width: 1, height: 1, channels: 3 }
  table = MomentTable.new(
    grid,
    Thumbnail.of(black, [0, 0, 0], side_for(grid.across), side_for(grid.down)),
  )
  points = List.filled_by(grid.places(), place => grid.point_at(place, 0))
  var registers: List<Moments> = List.filled(lanes, [0; 16]), walker = Walker.new()
  var tasks = [Task { edge: 0, register: 0 }; lanes]
  for index, top in points {
    for bottoms in points[index..].chunks(lanes) {
      for k, bottom in bottoms {
        tasks[k] = Task { edge: u32((top.rank() << 16) | bottom.rank()), register: u32(k) }
      }

      table.sum_edges(tasks, edit registers, edit walker)
      for k, bottom in bottoms {
        found = (Int(registers[k][moments.count]), Int(registers[k][moments.sum_y]))
        if found != exact_sums(grid, top, bottom) { return (top, bottom) }
      }
    }
  }

  none
}

// How many pixels are left of an edge, and the sum of their rows. A wrong column changes the first,
// and two that cancel out change the second.
fn exact_sums(grid: Grid, top: Point, bottom: Point) -> (Int, Int) {
  (width, height) = (side_for(grid.across), side_for(grid.down))
  (run, drop) = (Int(bottom.x) - top.x, Int(bottom.y) - top.y)
  half = grid.across * height * drop
  var count = 0, rows = 0
  for row in first_row(grid, top)..first_row(grid, bottom) {
    crossing = 2 * height * (top.x * drop - top.y * run) + run * (2 * row + 1) * grid.down
    column = Int(u32(width * crossing + half - 1) / u32(2 * half))
    count += column
    rows += row * column
  }

  (count, rows)
}

fn first_row(grid: Grid, point: Point) -> Int {
  (2 * side_for(grid.down) * point.y + grid.down - 1) / (2 * grid.down)
}
