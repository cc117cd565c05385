// Turns a picture into pixels.

import ./paint { has_byte, shows }
import ./picture { Picture }
import ./raster { Canvas, Side }
import ./sweep
import ./triangle { Triangle }

// Returns rows of red, green, blue and alpha bytes.
pub fn draw(picture: Picture, width: Side, height: Side) -> List<u8> {
  proved require picture.is_valid()
  claim never panics
  claim terminates
  claim result.size == 4 * width * height
  claim is_drawing(result, picture, width, height)

  draw_with(picture, sweep.triangles(picture.grid, picture.points), width, height)
}

// The same, for a caller that draws at several sizes and so finds the triangles just once.
pub fn draw_with(picture: Picture, triangles: [Triangle], width: Side, height: Side) -> List<u8> {
  proved require picture.is_valid(), are_its_triangles(picture, triangles)
  claim never panics
  claim terminates
  claim result.size == 4 * width * height
  claim is_drawing(result, picture, width, height)

  canvas = Canvas.new(picture.grid, width, height)
  prove every at in 0..4 * width * height {
    triangles.count(triangle => has_byte(canvas, triangle, at)) == 1
  } by {
    (row, column) = (at / 4 / width, at / 4 % width)
    canvas.center_is_on_grid(row, column)
    count_same(
      triangles,
      triangle => has_byte(canvas, triangle, at),
      triangle => canvas.center(row, column).is_in(triangle),
    )
  }

  paint.draw(canvas, triangles, picture.palette)
}

pub spec fn are_its_triangles(picture: Picture, triangles: [Triangle]) -> Bool {
  require picture.is_valid()

  sweep.triangles(picture.grid, picture.points) returns _
    and sweep.triangles(picture.grid, picture.points) == triangles
}

// Each pixel's center is in exactly one of the picture's triangles, and it has that one's blend.
pub spec fn is_drawing(pixels: [u8], picture: Picture, width: Side, height: Side) -> Bool {
  require picture.is_valid()

  canvas = Canvas.new(picture.grid, width, height)
  triangles = sweep.triangles(picture.grid, picture.points)
  every at, value in pixels {
    triangles.count(triangle => has_byte(canvas, triangle, at)) == 1
      and shows(canvas, triangles, picture.palette, at, value)
  }
}

// Where a triangle's corners are all the kept background, any drawing has exactly that color.
pub proof fn background_is_exact(picture: Picture, width: Side, height: Side, at: Size) {
  require picture.is_valid(), picture.has_background, at < 4 * width * height, at % 4 < 3

  spec canvas = Canvas.new(picture.grid, width, height)
  spec triangles = sweep.triangles(picture.grid, picture.points)

  require every triangle in triangles {
    if has_byte(canvas, triangle, at) { triangle.corners().all(corner => corner.shade == 0) }
  }

  claim draw(picture, width, height)[at] == picture.palette[0][at % 4]

  paint.one_shade_is_exact(
    canvas,
    triangles,
    picture.palette,
    at,
    draw(picture, width, height)[at],
    0,
  )
}
