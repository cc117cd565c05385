// Keeps a backdrop exact along the picture's rim, where a tint shows as a box on the page.
//
// A color in the palette isn't enough. With few points, the least error often comes from a triangle
// that blends from the product all the way out to the rim. So the search starts with no such
// triangle, and may not make one.

import ./format
import ./mesh { Mesh }
import ./picture { Color, Grid, Move, Picture, Point }
import ./thumbnail { Thumbnail, pixels_per_cell }
import ./triangle { Triangle }

// What's within this part of the photo's side is next to the product, and may blend.
const reach = 16

// All of a shorter stretch is next to the product.
const min_cells = 2

// The rim is the picture's outer edge, and these are its four straight parts.
table Border | is_level: Bool | is_far: Bool {
  top        | true           | false
  bottom     | true           | true
  left       | false          | false
  right      | false          | true
}

// Puts a width and a height in the order along this border and away from it, or back again.
fn Border.turned(self, x: Int, y: Int) -> (Int, Int) {
  if @is_level { (x, y) } else { (y, x) }
}

// Turns a depth from this border into one of the rows or columns up to `last`, or back again.
fn Border.flipped(self, depth: Int, last: Int) -> Int {
  if @is_far { last - depth } else { depth }
}

// The grid's places from `from` to `to` along a border, where the photo has one backdrop.
pub type Stretch { grid: Grid, border: Border, from: Int, to: Int, shade: u8 }

// The backdrops are the palette's first colors, and the thumbnail is without their noise.
pub fn stretches(grid: Grid, thumbnail: Thumbnail, backdrops: [Color]) -> List<Stretch> {
  var found = List<Stretch>()
  for shade, color in backdrops {
    for border in Border.all {
      (cells, _) = border.turned(grid.across, grid.down)
      var from = 0
      for place in 0..=cells + 1 {
        if place <= cells and is_clear(thumbnail, border, place, cells, color) { continue }
        to = place - 1
        if to - from >= min_cells {
          found.push(Stretch { grid, border, from, to, shade: u8(shade) })
        }

        from = place + 1
      }
    }
  }

  found
}

// Whether the backdrop is at least a cell deep, for half a cell each way from a place. It's not
// clear either if a product there is mostly next to the rim, since a thin one would be lost.
fn is_clear(thumbnail: Thumbnail, border: Border, place: Int, cells: Int, backdrop: Color) -> Bool {
  (length, height) = border.turned(thumbnail.width, thumbnail.height)
  first = max((2 * place - 1) * length / (2 * cells), 0)
  end = min((2 * place + 1) * length / (2 * cells), length)
  band = height / reach
  var lead = 0
  for along in first..end {
    for depth in 0..2 * band {
      (column, row) = border.turned(along, border.flipped(depth, height - 1))
      if thumbnail.color_at(column, row) == backdrop { continue }
      if depth < pixels_per_cell { return false }
      lead += if depth < band { 1 } else { -1 }
    }
  }

  lead <= 0
}

// Whether a triangle would bring another color to the rim.
pub fn is_tinted_by(rim: [Stretch], triangle: Triangle) -> Bool {
  rim.any(stretch => {
    triangle.corners().any(corner => corner.shade != stretch.shade) and stretch.touches(triangle)
  })
}

// Whether a triangle covers any of the outermost cells along the stretch.
fn Stretch.touches(self, triangle: Triangle) -> Bool {
  var is_before_end = false, is_after_start = false
  for corner in triangle.corners() {
    (start, start_depth) = @position_of(corner)
    if start_depth != 0 { continue }
    for other in triangle.corners() {
      // The edge to the other corner leaves those cells at `exit / steps`, or runs along the rim.
      (along, depth) = @position_of(other)
      steps = max(depth, 1)
      exit = start * steps + along - start
      if exit < @to * steps { is_before_end = true }
      if exit > @from * steps { is_after_start = true }
    }
  }

  is_before_end and is_after_start
}

// How far a point is along the border, and in from it.
fn Stretch.position_of(self, point: Point) -> (Int, Int) {
  (_, last) = @border.turned(@grid.across, @grid.down)
  (along, line) = @border.turned(point.x, point.y)
  (along, @border.flipped(line, last))
}

fn Stretch.point(self, along: Int, depth: Int) -> Point {
  (_, last) = @border.turned(@grid.across, @grid.down)
  (x, y) = @border.turned(along, @border.flipped(depth, last))
  Point { x: u8(x), y: u8(y), shade: @shade }
}

// Changes a first picture so that none of its triangles tints the rim.
pub fn framed(take picture: Picture, rim: [Stretch], max_length: Int) -> Picture {
  proved require picture.is_valid(), format.length_of(picture) <= max_length
  claim result.is_valid() and format.length_of(result) <= max_length
  claim result.palette == picture.palette and result.has_background == picture.has_background

  if rim.is_empty() { return picture }

  // A stretch needs no points but its ends, and a few just inside it that keep the product's away.
  for stretch in rim {
    for along in stretch.from + 1..stretch.to {
      attempt(edit picture, :remove(stretch.point(along, 0)), max_length)
    }
  }

  for stretch in rim {
    (from, to) = (stretch.from, stretch.to)
    (cells, _) = stretch.border.turned(picture.grid.across, picture.grid.down)
    for along in [from, to] {
      attempt(edit picture, :add(stretch.point(along, 0)), max_length)
    }

    for along in [max(from, 1), (from + to) / 2, min(to, cells - 1)] {
      attempt(edit picture, :add(stretch.point(along, 1)), max_length)
    }
  }

  // Any that still reach it take its shade, which leaves the triangles as they are.
  for triangle in Mesh.of(picture).triangles {
    for stretch in rim {
      if not stretch.touches(triangle) { continue }
      for corner in triangle.corners() {
        attempt(edit picture, :recolor(Point { ..corner, shade: stretch.shade }), max_length)
      }
    }
  }

  picture
}

// Makes a move if it's allowed, and the string still fits.
fn attempt(edit picture: Picture, move: Move, max_length: Int) {
  proved require picture.is_valid(),
    format.length_of(picture) <= max_length,
    move is not :remix(_, _)
  claim picture.is_valid() and format.length_of(picture) <= max_length
  claim picture.palette == old picture.palette
    and picture.has_background == old picture.has_background

  if not picture.allows(move) { return }
  changed = picture.after(move)
  if format.length_of(changed) <= max_length { picture = changed }
}
