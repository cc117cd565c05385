// Places the points that the search starts from.
//
// They're spread evenly, and use most of the string. Starting from the four corners alone is much
// worse: one new point can't improve a large triangle over a busy area, so that area stays a smear.

import ./backdrop
import ./draft { Draft }
import ./format
import ./palette
import ./photo { Photo }
import ./picture {
  Cells, Color, Grid, Line, Picture, Point, ShadeBits, are_storable, has_own_grid,
  is_in_reading_order, max_cells,
}
import ./rim
import ./thumbnail { Thumbnail, side_for }

// The length of a single color on a grid of one cell.
pub const min_length = 7

// From this length on, the search starts with a point at every place of the largest grid.
const ample_length = 12_500

type Budget = Int where min_length <= it <= ample_length

// A background that's to be kept goes into the picture, if the photo shows it. A plain
// backdrop of pure white or black gets a fixed color too, which any string can hold.
pub fn first_draft(
  photo: Photo,
  background: Color,
  max_length: Int,
  keep_background: Bool = false,
) -> Draft {
  require max_length >= min_length
  claim result.max_length == max_length
  claim if result.picture.kept_background() is some(color) {
    keep_background and color == background
  }

  // Whatever else is in the photo, a plain backdrop has a color that the search can't change.
  claim if max_length >= 57 {
    every color in (if keep_background { [background] } else { [[255; 3], [0; 3]] }) {
      if backdrop.is_plain(color, photo, background) {
        result.picture.palette[..result.fixed_shades].has(color)
      }
    }
  }

  is_long = max_length >= backdrop.min_length
  if keep_background and is_long and backdrop.is_plain(background, photo, background) {
    return even_draft(photo, background, max_length, [background], has_background: true)
  }

  var pure = List<Color>()
  for color in [backdrop.white, backdrop.black] {
    if is_long and backdrop.is_plain(color, photo, background) { pure.push(color) }
  }

  if keep_background {
    draft = even_draft(photo, background, max_length, [background] + pure, has_background: true)
    if backdrop.is_shown(draft.picture.palette, draft.scorer.thumbnail)
        and backdrop.appears(background, photo, background) {
      return draft
    }
  }

  even_draft(photo, background, max_length, pure, has_background: false)
}

fn even_draft(
  photo: Photo,
  background: Color,
  max_length: Int,
  fixed: [Color],
  has_background: Bool,
) -> Draft {
  require max_length >= min_length
  proved require are_storable(fixed, has_background), fixed.size >= Int(has_background)
  claim result.max_length == max_length and result.picture.has_background == has_background
  claim result.fixed_shades == fixed.size and fixed.is_prefix_of(result.picture.palette)

  blank = blank_picture(max_length, has_background)
  thumbnail =
    Thumbnail.of(photo, background, side_for(blank.grid.across), side_for(blank.grid.down))
  clean = backdrop.without_noise(thumbnail, fixed)

  // A shorter string has no points to spare for its rim.
  stretches = if max_length >= backdrop.min_length {
    rim.stretches(blank.grid, clean, fixed)
  } else {
    []
  }

  picture = rim.framed(colored(blank, clean, fixed), stretches, max_length)
  Draft.new(picture, thumbnail, max_length, fixed.size, stretches)
}

// Gives a picture its palette, and each point the shade that the photo has there.
fn colored(blank: Picture, thumbnail: Thumbnail, fixed: [Color]) -> Picture {
  proved require blank.is_valid(), are_storable(fixed, blank.has_background)
  claim result.is_valid() and format.length_of(result) == format.length_of(blank)
  claim result.has_background == blank.has_background and fixed.is_prefix_of(result.palette)

  var picture = copy blank
  picture.palette = palette.choose(thumbnail, picture.palette.size, fixed)
  picture.points = picture.points.map(point => matching_point(picture, thumbnail, point.x, point.y))

  proof format.same_places_same_length(picture, blank)
  picture
}

// The point at a place, in the shade that's closest to the photo there.
pub fn matching_point(picture: Picture, thumbnail: Thumbnail, x: Line, y: Line) -> Point {
  claim result.x == x and result.y == y and result.shade < picture.palette.size

  column = x * (thumbnail.width - 1) / picture.grid.across
  row = y * (thumbnail.height - 1) / picture.grid.down
  Point { x, y, shade: palette.nearest(picture.palette, thumbnail.color_at(column, row)) }
}

// A black picture that fits. Coloring it won't change its length.
fn blank_picture(max_length: Int, has_background: Bool) -> Picture {
  claim result.is_valid() and format.length_of(result) <= max_length
  claim result.has_background == has_background

  var budget: Budget = min(max_length, ample_length)
  loop {
    picture = lay_out(budget, has_background)
    if format.length_of(picture) <= max_length { return picture }

    // Only the shortest strings get here, where the corners and the colors are most of the length.
    budget -= 1
  }
}

// The numbers here and in the table did best on a set of sample pictures.
//
// The grid is square whatever the photo's shape. A thin product needs as many lines across a short
// side as a long one, and at 200 characters that's all 63.
fn lay_out(budget: Budget, has_background: Bool) -> Picture {
  claim result.is_valid() and result.has_background == has_background

  shade_bits = shade_bits_for(budget)
  most = if has_own_grid(shade_bits, has_background) { max_cells } else { 1 }
  cells = (21 * (budget - min_length)).isqrt().clamp(1, most)

  // A point's place takes about six bits.
  room = (6 * (budget - min_length) - 15 * ((1 << shade_bits) - 1)) / (shade_bits + 6)
  lines = spread(cells, ((room * 9 / 10).isqrt() - 1).clamp(1, cells))
  grid = Grid { across: cells, down: cells }
  Picture {
    grid,
    shade_bits,
    palette: List.filled(1 << shade_bits, [0, 0, 0]),
    points: lattice(grid, lines, lines),
    has_background,
  }
}

// The lines that cut a side into that many nearly equal parts.
fn spread(cells: Cells, parts: Cells) -> List<Line> {
  proved require parts <= cells
  claim spans(result, cells)

  List.filled_by(parts + 1, part => u8(part * cells / parts))
}

spec fn spans(lines: [Line], cells: Cells) -> Bool {
  lines.size > 1 and lines[0] == 0 and lines[lines.size - 1] == cells and every j in 0..lines.size {
    every i in 0..j { lines[i] < lines[j] }
  }
}

// A point wherever two of the lines cross.
fn lattice(grid: Grid, columns: [Line], rows: [Line]) -> List<Point> {
  proved require spans(columns, grid.across), spans(rows, grid.down)
  claim grid.is_spanned_by(result) and every point in result { point.shade == 0 }

  var points = List<Point>()
  for row, y in rows {
    invariant every point in points {
      row > 0 and grid.has(point) and point.shade == 0 and point.y <= rows[row - 1]
    }

    invariant if row > 0 {
      points.size >= columns.size
        and points[0].rank() == 0
        and points[columns.size - 1] == Point { x: u8(grid.across), y: 0, shade: 0 }
        and points[points.size - columns.size] == Point { x: 0, y: rows[row - 1], shade: 0 }
        and points[points.size - 1] == Point { x: u8(grid.across), y: rows[row - 1], shade: 0 }
    }

    points.append(columns.map(x => Point { x, y, shade: 0 }))
  }

  points
}

table shade_bits_for(budget: Budget) -> ShadeBits {
  7..=9      => 0
  10..=25    => 1
  26..=129   => 2
  130..=349  => 3
  350..=1499 => 4
  else       => 5
}
