// Places the points that the search starts from.
//
// They're spread evenly, and use most of the string. Starting from the four corners alone is much
// worse: one new point can't improve a large triangle over a busy area, so that area stays a smear.

import ./draft { Draft }
import ./format
import ./palette
import ./photo { Photo, Rgb }
import ./picture { Cells, Grid, Line, Picture, Point, ShadeBits, max_cells }
import ./raster { Side }
import ./thumbnail { Thumbnail, side_for }

// The length of a single color on a grid of one cell.
pub const min_length = 7

// From this length on, the search starts with a point at every place of the largest grid.
const ample_length = 12_500

type Budget = Int where min_length <= it <= ample_length

pub fn first_draft(photo: Photo, background: Rgb, max_length: Int) -> Draft {
  require max_length >= min_length
  claim result.max_length == max_length

  var picture = blank_picture(photo.width, photo.height, max_length)
  thumbnail =
    Thumbnail.of(photo, background, side_for(picture.grid.across), side_for(picture.grid.down))
  picture.palette = palette.choose(thumbnail, picture.palette.size)
  picture.points = picture.points.map(point => matching_point(picture, thumbnail, point.x, point.y))
  Draft.new(picture, thumbnail, max_length)
}

// The point at a place, in the shade that's closest to the photo there.
pub fn matching_point(picture: Picture, thumbnail: Thumbnail, x: Line, y: Line) -> Point {
  column = x * (thumbnail.width - 1) / picture.grid.across
  row = y * (thumbnail.height - 1) / picture.grid.down
  Point { x, y, shade: palette.nearest(picture.palette, thumbnail.color_at(column, row)) }
}

// A black picture that fits. Coloring it won't change its length.
fn blank_picture(width: Side, height: Side, max_length: Int) -> Picture {
  var budget: Budget = min(max_length, ample_length)
  loop {
    picture = lay_out(width, height, budget)
    if format.length_of(picture) <= max_length { return picture }

    // Only the shortest strings get here, where the corners alone are most of the length.
    budget -= 1
  }
}

// The numbers here and in the table did best on a set of sample pictures.
fn lay_out(width: Side, height: Side, budget: Budget) -> Picture {
  (across, down) = divide(width, height, 14 * (budget - min_length), max_cells, max_cells)
  shade_bits = shade_bits_for(budget)

  // A point's place takes about six bits.
  room = (6 * (budget - min_length) - 15 * ((1 << shade_bits) - 1)) / (shade_bits + 6)
  (columns, rows) = divide(width, height, room * 2 / 3, across, down)
  var points = List<Point>()
  for row in 0..=rows {
    for column in 0..=columns {
      points.push(Point { x: u8(column * across / columns), y: u8(row * down / rows), shade: 0 })
    }
  }

  Picture {
    grid: Grid { across, down },
    shade_bits,
    palette: List.filled(1 << shade_bits, [0, 0, 0]),
    points,
  }
}

table shade_bits_for(budget: Budget) -> ShadeBits {
  7..=9      => 0
  10..=25    => 1
  26..=129   => 2
  130..=349  => 3
  350..=1499 => 4
  else       => 5
}

// Cuts the photo into at most that many cells, as square as the limits on each side allow.
fn divide(
  width: Side,
  height: Side,
  count: Size,
  max_across: Cells,
  max_down: Cells,
) -> (Cells, Cells) {
  across = (count * width / height).isqrt().clamp(1, max_across)
  down = (count / across).clamp(1, max_down)
  ((count / down).clamp(1, max_across), down)
}
