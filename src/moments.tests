import random
import ./picture { Point }
import ./plain_raster
import ./samples { SmallGrid, noisy_thumbnail }

// Goes over every pixel to the left of an edge.
fn plain_moments(grid: Grid, thumbnail: Thumbnail, from: Point, to: Point) -> List<i32> {
  (top, bottom, sign) = if from.y < to.y { (from, to, 1) } else { (to, from, -1) }
  (width, height) = (thumbnail.width, thumbnail.height)
  var sums = [0; 16]
  for y in plain_raster.first_row(grid, height, top.y)..plain_raster.first_row(
    grid, height, bottom.y,
  ) {
    for x in 0..plain_raster.column(grid, width, height, top, bottom, y) {
      rgb = thumbnail.color_at(x, y)
      (r, g, b) = (Int(rgb[0]), Int(rgb[1]), Int(rgb[2]))
      terms = [1, x, y, x * x, x * y, y * y, r, g, b, x * r, x * g, x * b, y * r, y * g, y * b]
      for index, term in terms { sums[index] += term }
      sums[15] += r * r + g * g + b * b
    }
  }

  sums.map(sum => i32.wrap(sign * sum))
}

fn expect_plain_moments(grid: Grid, seed: u32, any_point: fn(edit random.Rng) -> Point) {
  thumbnail = noisy_thumbnail(grid, seed)
  var rng = random.new(seed), ends = List<(Point, Point)>(), tasks = List<Task>()
  for k in 0..lanes {
    (from, to) = (any_point(edit rng), any_point(edit rng))
    ends.push((from, to))
    tasks.push(Task { edge: u32((from.rank() << 16) | to.rank()), register: u32(lanes - 1 - k) })
  }

  var registers: List<Moments> = List.filled(lanes, [0; 16]), walker = Walker.new()
  MomentTable.new(grid, thumbnail).sum_edges(tasks, edit registers, edit walker)
  for k, (from, to) in ends {
    expect registers[lanes - 1 - k].list() == plain_moments(grid, thumbnail, from, to)
  }
}

test "an edge has the moments of the pixels to its left" (grid: Grid, seed: u32) {
  expect_plain_moments(grid, seed, (edit rng) => grid.point_at(rng.below(grid.places()), 0))
}

// A short side has more than three pixels to a cell, so edges pass closer to their centers.
test "an edge has the moments of the pixels to its left, on a grid with a short side" (
  grid: Grid,
  small: SmallGrid,
  seed: u32,
) {
  for mixed in [Grid { ..grid, across: small.across + 4 }, Grid { ..grid, down: small.down + 4 }] {
    expect_plain_moments(mixed, seed, (edit rng) => mixed.point_at(rng.below(mixed.places()), 0))
  }
}

test "a block of the longest edges fits" {
  var count = 0
  expect_plain_moments(Grid { across: 63, down: 63 }, 1, (edit rng) => {
    count += 1
    Point { x: u8(63 * rng.below(2)), y: u8(63 * (count % 2)), shade: 0 }
  })
}
