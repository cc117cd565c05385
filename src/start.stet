// Makes the draft that the search starts from. src/exact.stet chooses its colors, src/layout.stet
// places its points, and this gives each point its shade.

import ./backdrop
import ./draft { Draft }
import ./exact { Sketch }
import ./format
import ./layout
import ./palette
import ./photo { Photo }
import ./picture { Color, Line, Picture, Point }
import ./rim
import ./thumbnail { Thumbnail }

pub fn first_draft(
  photo: Photo,
  background: Color,
  max_length: Int,
  keep_background: Bool = false,
) -> Draft {
  require max_length >= layout.min_length
  claim result.max_length == max_length
  claim if result.picture.kept_background() is some(color) {
    keep_background and color == background
  }

  // Whatever else is in the photo, a plain backdrop has a color that the search can't change. That
  // holds from 64 characters, even if some of them go to the photo's size.
  claim if max_length >= 64 - format.size_length {
    every color in (if keep_background { [background] } else { [[255; 3], [0; 3]] }) {
      if backdrop.is_plain(color, photo, background) { result.exact.colors.has(color) }
    }
  }

  Sketch { blank, goal } = exact.choose(photo, background, max_length, keep_background)
  picture = rim.framed(shaded(blank, goal.clean), goal.stretches, max_length)
  Draft.new(picture, goal, max_length)
}

// Gives each point the shade that the photo has there.
fn shaded(blank: Picture, thumbnail: Thumbnail) -> Picture {
  proved require blank.is_valid()
  claim result.is_valid() and format.length_of(result) == format.length_of(blank)
  claim result.has_background == blank.has_background and result.palette == blank.palette

  points = blank.points.map(point => matching_point(blank, thumbnail, point.x, point.y))
  picture = Picture { ..blank, points }

  proof format.same_places_same_length(picture, blank)
  picture
}

// The point at a place, in the shade that's closest to the photo there.
pub fn matching_point(picture: Picture, thumbnail: Thumbnail, x: Line, y: Line) -> Point {
  claim result.x == x and result.y == y and result.shade < picture.palette.size

  column = x * (thumbnail.width - 1) / picture.grid.across
  row = y * (thumbnail.height - 1) / picture.grid.down
  Point { x, y, shade: palette.nearest(picture.palette, thumbnail.color_at(column, row)) }
}
