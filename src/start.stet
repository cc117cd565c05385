// Makes the draft that the search starts from.

import ./backdrop
import ./draft { Draft }
import ./format
import ./layout { blank_picture, min_length }
import ./palette
import ./photo { Photo }
import ./picture { Color, Line, Picture, Point, are_storable }
import ./rim
import ./thumbnail { Thumbnail, side_for }

// A background that's to be kept goes into the picture, if the photo shows it. A plain
// backdrop of pure white or black gets a fixed color too, which any string can hold.
pub fn first_draft(
  photo: Photo,
  background: Color,
  max_length: Int,
  keep_background: Bool = false,
) -> Draft {
  require max_length >= min_length
  claim result.max_length == max_length
  claim if result.picture.kept_background() is some(color) {
    keep_background and color == background
  }

  // Whatever else is in the photo, a plain backdrop has a color that the search can't change.
  claim if max_length >= 57 {
    every color in (if keep_background { [background] } else { [[255; 3], [0; 3]] }) {
      if backdrop.is_plain(color, photo, background) {
        result.picture.palette[..result.fixed_shades].has(color)
      }
    }
  }

  is_long = max_length >= backdrop.min_length
  if keep_background and is_long and backdrop.is_plain(background, photo, background) {
    return even_draft(photo, background, max_length, [background], has_background: true)
  }

  var pure = List<Color>()
  for color in [backdrop.white, backdrop.black] {
    if is_long and backdrop.is_plain(color, photo, background) { pure.push(color) }
  }

  if keep_background {
    draft = even_draft(photo, background, max_length, [background] + pure, has_background: true)
    if backdrop.is_shown(draft.picture.palette, draft.scorer.thumbnail)
        and backdrop.appears(background, photo, background) {
      return draft
    }
  }

  even_draft(photo, background, max_length, pure, has_background: false)
}

fn even_draft(
  photo: Photo,
  background: Color,
  max_length: Int,
  fixed: [Color],
  has_background: Bool,
) -> Draft {
  require max_length >= min_length
  proved require are_storable(fixed, has_background), fixed.size >= Int(has_background)
  claim result.max_length == max_length and result.picture.has_background == has_background
  claim result.fixed_shades == fixed.size and fixed.is_prefix_of(result.picture.palette)

  blank = blank_picture(max_length, has_background)
  thumbnail =
    Thumbnail.of(photo, background, side_for(blank.grid.across), side_for(blank.grid.down))
  clean = backdrop.without_noise(thumbnail, fixed)

  // A shorter string has no points to spare for its rim.
  stretches = if max_length >= backdrop.min_length {
    rim.stretches(blank.grid, clean, fixed)
  } else {
    []
  }

  picture = rim.framed(colored(blank, clean, fixed), stretches, max_length)
  Draft.new(picture, thumbnail, max_length, fixed.size, stretches)
}

// Gives a picture its palette, and each point the shade that the photo has there.
fn colored(blank: Picture, thumbnail: Thumbnail, fixed: [Color]) -> Picture {
  proved require blank.is_valid(), are_storable(fixed, blank.has_background)
  claim result.is_valid() and format.length_of(result) == format.length_of(blank)
  claim result.has_background == blank.has_background and fixed.is_prefix_of(result.palette)

  var picture = copy blank
  picture.palette = palette.choose(thumbnail, picture.palette.size, fixed)
  picture.points = picture.points.map(point => matching_point(picture, thumbnail, point.x, point.y))

  proof format.same_places_same_length(picture, blank)
  picture
}

// The point at a place, in the shade that's closest to the photo there.
pub fn matching_point(picture: Picture, thumbnail: Thumbnail, x: Line, y: Line) -> Point {
  claim result.x == x and result.y == y and result.shade < picture.palette.size

  column = x * (thumbnail.width - 1) / picture.grid.across
  row = y * (thumbnail.height - 1) / picture.grid.down
  Point { x, y, shade: palette.nearest(picture.palette, thumbnail.color_at(column, row)) }
}
