// Compares the bounds on a triangle's error with the error that drawing it gives. The bounds rest
// on an argument about rounding, so this looks for the triangles and photos that strain it most.

import random
import ../src/bounds
import ../src/corner { Corner }
import ../src/decoder
import ../src/format
import ../src/moments { MomentTable, Moments, Task, Walker, lanes, minus, plus }
import ../src/photo { Photo }
import ../src/picture { Color, Grid, Point, brightness }
import ../src/raster { Canvas }
import ../src/thumbnail { Thumbnail, side_for }
import ../src/triangle { Triangle, turn }

type Look = black | white | noise | faint_noise | own_drawing | own_drawing_nudged

fn main() -> u8 {
  var rng = random.new(1)
  for _ in 0..1500 {
    grid = Grid { across: random_side(edit rng), down: random_side(edit rng) }
    var palette = List.filled_by(3, _ => random_color(edit rng))

    // The first color may be a kept background.
    if rng.chance(0.5) {
      for edit value in palette[0] { value = u8(rng.below(256)) }
    }

    triangles = List.filled_by(lanes, _ => random_triangle(grid, edit rng))
    for look in Look.all {
      thumbnail = thumbnail_for(look, grid, triangles[0], palette, edit rng)
      if first_out_of_bounds(grid, thumbnail, triangles, palette) is some(triangle) {
        Console.print("{triangle} in {palette} is out of bounds, on {grid} with {look}")
        return 1
      }
    }
  }

  0
}

fn first_out_of_bounds(
  grid: Grid,
  thumbnail: Thumbnail,
  triangles: [Triangle],
  palette: [Color],
) -> Triangle? {
  table = MomentTable.new(grid, thumbnail)
  var corners: [[Corner; lanes]; 3] = [[0; lanes]; 3], sums = [[i32(0); lanes]; 16]
  var registers: List<Moments> = List.filled(lanes, [0; 16]), walker = Walker.new()
  for side in 0..3 {
    var tasks = List<Task>()
    for k, triangle in triangles {
      face = corner.face_of(triangle, palette)
      corners[side][k] = face[side]
      tasks.push(Task { edge: corner.edge(face[side], face[(side + 1) % 3]), register: u32(k) })
    }

    table.sum_edges(tasks, edit registers, edit walker)
    for k in 0..lanes {
      for index in 0..16 { sums[index][k] +%= registers[k][index] }
    }
  }

  found = bounds.of(table.across, table.down, corners, palette[0], sums)
  canvas = Canvas.new(grid, thumbnail.width, thumbnail.height)
  for k, triangle in triangles {
    error = F64(thumbnail.error_in(canvas, triangle, palette))
    if not (found.lows[k] <= error <= found.highs[k]) { return triangle }
  }

  none
}

// Where the photo is a triangle's own drawing, its error is nothing but rounding, and the low bound
// is tightest. A step to the far side of the exact blend does the same for the high one.
fn thumbnail_for(
  look: Look,
  grid: Grid,
  triangle: Triangle,
  palette: [Color],
  edit rng: random.Rng,
) -> Thumbnail {
  (width, height) = (side_for(grid.across), side_for(grid.down))
  canvas = Canvas.new(grid, width, height)
  ramps = canvas.blend(triangle, palette)
  pixels = List.filled_by(3 * width * height, at => {
    value = ramps[at % 3].at(at / 3 / width, at / 3 % width)
    drawn = Int(value >> 24)
    was_rounded_up = value & (1 << 23) == 0
    u8(match look {
      :black => 0
      :white => 255
      :noise => rng.below(256)
      :faint_noise => (drawn + rng.below(3) - 1).clamp(0, 255)
      :own_drawing => drawn
      :own_drawing_nudged => (drawn + if was_rounded_up { -1 } else { 1 }).clamp(0, 255)
    })
  })

  Thumbnail.of(Photo { pixels, width, height, channels: 3 }, [0, 0, 0], width, height)
}

fn random_side(edit rng: random.Rng) -> Int { (rng.below(80) - 4).clamp(1, 63) }

fn random_color(edit rng: random.Rng) -> Color {
  var color: Color = [0; 3]
  for edit value in color { value = brightness(u8((rng.below(62) - 15).clamp(0, 31))) }
  color
}

// It may be large, tiny or a sliver.
fn random_triangle(grid: Grid, edit rng: random.Rng) -> Triangle {
  loop {
    a = grid.point_at(rng.below(grid.places()), 0)
    b = near(grid, a, [1, 4, 100][rng.below(3)], 1, edit rng)
    middle = Point { x: (a.x + b.x) / 2, y: (a.y + b.y) / 2, shade: 0 }
    c = near(grid, middle, [1, 100][rng.below(2)], u8(rng.below(3)), edit rng)
    if turn(a, b, c) > 0 { return Triangle.of(a, b, c) }
  }
}

fn near(grid: Grid, point: Point, reach: Int, shade: u8, edit rng: random.Rng) -> Point {
  x = (point.x + rng.below(2 * reach + 1) - reach).clamp(0, grid.across)
  y = (point.y + rng.below(2 * reach + 1) - reach).clamp(0, grid.down)
  Point { x: u8(x), y: u8(y), shade }
}
