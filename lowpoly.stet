// Turns a product photo into a short string of colored triangle corners, and draws that string at
// any size while the real picture loads.

pub module

import ./src/format
import ./src/mesh { Mesh }
import ./src/raster { Canvas, Side }

// The most pixels that a photo or a drawing can have along one side.
export const max_side = raster.max_side

// Why a string couldn't be drawn.
pub type Damaged = format.Damaged

// A width or a height isn't from 1 to max_side.
pub data BadSize { width: Int, height: Int }

BadSize is Shown {
  fn text(self) -> Text {
    "{@width} by {@height} pixels: each side has to be from 1 to {max_side}"
  }
}

// Draws a string, stretched to the size that's given. Returns rows from the top down, with a red,
// green, blue and alpha byte for each pixel, as a canvas's ImageData has. Every pixel is opaque.
export fn draw(text: Str, width: Int, height: Int) -> List<u8> fails Damaged | BadSize {
  claim if succeeds { result.size == 4 * width * height }

  (columns, rows) = sides(width, height)
  picture = format.read(text)
  Canvas.new(picture.grid, columns, rows).draw(Mesh.of(picture).triangles, picture.palette)
}

fn sides(width: Int, height: Int) -> (Side, Side) fails BadSize {
  columns = Side.of(width) else fail BadSize { width, height }
  rows = Side.of(height) else fail BadSize { width, height }
  (columns, rows)
}
