// Decides which of a picture's colors are exact, and what follows from that.
//
// A backdrop that's off by a few levels shows as a tinted box on the page, and a search for the
// least error would gladly trade it for a closer product. So a backdrop's color can be made exact:
// it comes first in the palette, the search can't change it, and its noise is ignored.

import ./backdrop
import ./format
import ./layout
import ./palette
import ./photo { Photo }
import ./picture { Color, Grid, Picture, are_storable, is_coarse }
import ./rim { Stretch }
import ./thumbnail { Thumbnail, side_for }

// From this length on, a plain backdrop is exact. It's what a string of 64 has beside the size.
const long_length: Int = 64 - format.size_length

// Five bits a channel can hold these, so any string can have them.
const pure_colors: [Color; 2] = [[255, 255, 255], [0, 0, 0]]

// A value that's this close to a kept background's may just be the nearest that five bits can hold.
const max_rounding = 4

pub type ExactColors {
  pub readonly colors: List<Color>,
  // Whether the first is the shop's background, which the string then keeps in full.
  pub readonly has_background: Bool,
  // Whether the rim stays in these colors wherever the photo's has them.
  guards_rim: Bool,
}
  claim are_storable(@colors, @has_background) and @colors.size >= Int(@has_background)

pub fn ExactColors.new(
  background: Color?,
  pure: [Color] = [],
  guards_rim: Bool = false,
) -> ExactColors {
  proved require every color in pure { is_coarse(color) }
  claim result.has_background == (background is not none)
  claim result.colors == if background is some(color) { [color] + pure } else { pure }

  colors = if background is some(color) { [color] + pure } else { copy pure }
  ExactColors { colors, has_background: background is not none, guards_rim }
}

pub spec fn ExactColors.are_in(self, picture: Picture) -> Bool {
  @colors.is_prefix_of(picture.palette) and @has_background == picture.has_background
}

// Whether a shade may get another color at all. The draft enforces this.
pub fn ExactColors.can_change(self, shade: Int) -> Bool { shade >= @colors.size }

// Whether the search may step a changeable color this way. It would use one that's just beside a
// kept background, or beyond it, to shape a product's edge, and leave a halo. Pure white and black
// have no such colors.
pub fn ExactColors.allows_step(self, from: Color, to: Color) -> Bool {
  if not @has_background { return true }
  background = @colors[0]
  not backdrop.is_within(max_rounding, to, background)
    and not [0, 1, 2].any(channel => overshoots(from[channel], to[channel], background[channel]))
}

// The step ends beyond the background's value, and didn't start plainly beyond it.
fn overshoots(from: Int, to: Int, background: Int) -> Bool {
  direction = (to - from).sign()
  (to - background) * direction > 0 and (from - background) * direction <= max_rounding
}

// What the search aims at. It's given the exact colors and the thumbnail, and the rest follows.
pub type Goal {
  pub readonly exact: ExactColors,
  pub readonly thumbnail: Thumbnail,
  // The thumbnail without the exact colors' noise.
  pub readonly clean: Thumbnail,
  // Where no triangle may tint the rim.
  pub readonly stretches: List<Stretch>,
}

pub fn Goal.new(grid: Grid, take thumbnail: Thumbnail, take exact: ExactColors) -> Goal {
  clean = backdrop.without_noise(thumbnail, exact.colors)
  stretches = if exact.guards_rim { rim.stretches(grid, clean, exact.colors) } else { [] }
  Goal { exact, thumbnail, clean, stretches }
}

// A goal, and a picture for it that has its palette, but all its points still in shade 0.
pub data Sketch { blank: Picture, goal: Goal }

spec fn Sketch.fits(self, max_length: Int) -> Bool {
  @blank.is_valid() and format.length_of(@blank) <= max_length and @goal.exact.are_in(@blank)
}

// This is the decision. It returns a whole sketch, because telling whether a photo shows the
// background takes one, and the photo shouldn't then be shrunk a second time.
pub fn choose(photo: Photo, background: Color, max_length: Int, keep_background: Bool) -> Sketch {
  require max_length >= layout.min_length
  claim result.fits(max_length)
  claim if result.blank.kept_background() is some(color) { keep_background and color == background }
  claim if max_length >= long_length {
    every color in (if keep_background { [background] } else { pure_colors }) {
      if backdrop.is_plain(color, photo, background) { result.goal.exact.colors.has(color) }
    }
  }

  // A shorter string has no colors to spare for a plain backdrop, and no points for its rim.
  is_long = max_length >= long_length

  // Plain white or black is exact without being asked for, unless the kept background is plain.
  is_kept_plain = is_long and keep_background and backdrop.is_plain(background, photo, background)
  pure = if is_long and not is_kept_plain { plain_pure_colors(photo, background) } else { [] }

  // A background that isn't plain is kept only if the photo shows it. Otherwise it would tint the
  // photo, or take the place of a color that the photo needs.
  if keep_background {
    kept = sketch(photo, background, max_length, ExactColors.new(background, pure, is_long))
    if is_kept_plain or kept.shows_background(photo) { return kept }
  }

  sketch(photo, background, max_length, ExactColors.new(none, pure, is_long))
}

fn plain_pure_colors(photo: Photo, background: Color) -> List<Color> {
  claim every color in result { is_coarse(color) }
  claim every color in pure_colors {
    if backdrop.is_plain(color, photo, background) { result.has(color) }
  }

  var plain = List<Color>()
  for color in pure_colors {
    if backdrop.is_plain(color, photo, background) { plain.push(color) }
  }

  plain
}

// A thumbnail can mix two other colors into the background, so one of the photo's own pixels has to
// have it too.
fn Sketch.shows_background(self, photo: Photo) -> Bool {
  background = @blank.palette[0]
  backdrop.is_shown(@blank.palette, @goal.thumbnail)
    and backdrop.appears(background, photo, background)
}

fn sketch(photo: Photo, background: Color, max_length: Int, take exact: ExactColors) -> Sketch {
  require max_length >= layout.min_length
  claim result.fits(max_length) and result.goal.exact == exact

  var blank = layout.blank_picture(max_length, exact.has_background)
  spec black = blank
  grid = blank.grid
  thumbnail = Thumbnail.of(photo, background, side_for(grid.across), side_for(grid.down))
  goal = Goal.new(grid, thumbnail, exact)
  blank.palette = palette.choose(goal.clean, blank.palette.size, goal.exact.colors)

  proof format.same_places_same_length(blank, black)
  Sketch { blank, goal }
}
