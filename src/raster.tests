import ./mesh { Mesh }
import ./paint
import ./picture { Picture, brightness }
import ./plain_raster
import ./samples { Percent, SmallGrid, random_picture }

type SmallSide = Int where 1 <= it <= 40

fn Canvas.each_span(self, triangle: Triangle, visit: fn(Int, Int, Int)) {
  @each_band(triangle, 0, @height, band => {
    for k in 0..band.size { visit(band.top + k, band.from[k], band.to[k]) }
  })
}

fn expect_each_pixel_once(picture: Picture, width: Side, height: Side) {
  canvas = Canvas.new(picture.grid, width, height)
  var coats = List.filled(width * height, 0)
  for triangle in Mesh.of(picture).triangles {
    canvas.each_span(triangle, (row, from, to) => {
      expect 0 <= row < height and 0 <= from <= to <= width
      for column in from..to { coats[row * width + column] += 1 }
    })
  }

  expect coats.all(count => count == 1)
}

// How much each corner counts at a pixel's center, in exact arithmetic. None is negative if the
// triangle has the center.
fn weights(canvas: Canvas, triangle: Triangle, row: Int, column: Int) -> List<Int> {
  Triangle { a, b, c } = triangle
  [(b, c), (c, a), (a, b)].map(((p, q)) => {
    right = (2 * column + 1) * canvas.grid.across - 2 * canvas.width * p.x
    down = (2 * row + 1) * canvas.grid.down - 2 * canvas.height * p.y
    (Int(q.x) - p.x) * down * canvas.width - (Int(q.y) - p.y) * right * canvas.height
  })
}

// Checks both ends of each span, where a pixel is likeliest to be outside or its color out of
// range, and the middle.
fn expect_true_blend(picture: Picture, width: Side, height: Side, tolerance: F64) {
  canvas = Canvas.new(picture.grid, width, height)
  pixels = paint.draw(canvas, Mesh.of(picture).triangles, picture.palette)
  for triangle in Mesh.of(picture).triangles {
    canvas.each_span(triangle, (row, from, to) => {
      if from == to or (height > 1000 and row % 997 != 0) { return }
      for column in [from, (from + to) / 2, to - 1] {
        shares = weights(canvas, triangle, row, column)
        expect shares.all(share => share >= 0)
        expect pixels[4 * (row * width + column) + 3] == 255
        for channel in 0..3 {
          var exact = 0.0
          for index, corner in triangle.corners() {
            level = picture.palette[corner.shade][channel]
            exact += F64(level) * F64(shares[index]) / F64(shares.sum())
          }

          expect (F64(pixels[4 * (row * width + column) + channel]) - exact).abs() <= tolerance
        }
      }
    })
  }
}

test "every pixel is painted once" (
  grid: Grid,
  percent: Percent,
  seed: u32,
  width: SmallSide,
  height: SmallSide,
) {
  expect_each_pixel_once(random_picture(grid, 0, percent / 10, seed), width, height)
}

// Small sizes that divide evenly put many centers right on an edge or a point.
test "every pixel is painted once, at every small size" {
  picture = random_picture(Grid { across: 8, down: 6 }, 0, each(0, 30, 100), 1)
  for width in 1..=24 {
    for height in 1..=18 { expect_each_pixel_once(picture, width, height) }
  }
}

test "every pixel is painted once, at the longest sides" {
  picture = random_picture(Grid { across: 63, down: 63 }, 0, 1, 1)
  expect_each_pixel_once(picture, max_side, 1)
  expect_each_pixel_once(picture, 1, max_side)
}

test "a pixel is the blend of its triangle's corners, rounded" (
  grid: SmallGrid,
  percent: Percent,
  seed: u32,
  width: SmallSide,
  height: SmallSide,
  background: Color?,
) {
  expect_true_blend(random_picture(grid, 3, percent, seed, background), width, height, 0.5001)
}

test "at the longest sides, a blend drifts by at most an eighth of a level" {
  picture = random_picture(Grid { across: 63, down: 63 }, 3, 1, 2)
  expect_true_blend(picture, max_side, 1, 0.625)
  expect_true_blend(picture, 1, max_side, 0.625)
}

// No memory holds this canvas, so this checks that each row's spans meet end to end.
test "the largest canvas has no cracks" {
  picture = random_picture(Grid { across: 63, down: 63 }, 0, 0, 1)
  canvas = Canvas.new(picture.grid, max_side, max_side)
  var reached = List.filled(max_side, 0)
  for triangle in reverse Mesh.of(picture).triangles {
    canvas.each_span(triangle, (row, from, to) => {
      expect from == reached[row]
      reached[row] = to
    })
  }

  expect reached.all(column => column == max_side)
}

test "levels run from black to white" {
  expect brightness(0) == 0 and brightness(16) == 132 and brightness(31) == 255
}

fn expect_plain_spans(picture: Picture, width: Side, height: Side, row: Offset) {
  canvas = Canvas.new(picture.grid, width, height)
  for triangle in Mesh.of(picture).triangles {
    canvas.each_band(triangle, row, min(row + 50, height), band => {
      for k in 0..band.size {
        expect (Int(band.from[k]), Int(band.to[k]))
          == plain_raster.span(picture.grid, width, height, triangle, band.top + k)
      }
    })
  }
}

test "spans are those of whole numbers, at any size" (
  grid: Grid,
  seed: u32,
  width: Side,
  height: Side,
) {
  expect_plain_spans(random_picture(grid, 0, 2, seed), width, height, seed % height)
}

// Sizes that the grid divides put many centers right on an edge.
test "spans are those of whole numbers, on the largest canvases that use floats" (seed: u32) {
  for (width, height) in [(8190, 8190), (63 << 14, 63), (63, 63 << 14), (8191, 8193)] {
    picture = random_picture(Grid { across: 63, down: 63 }, 0, 1, seed)
    expect_plain_spans(picture, width, height, seed % height)
  }
}
