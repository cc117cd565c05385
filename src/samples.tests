// Pictures, photos and plain versions for the other tests.

import random
import ./decoder
import ./draft { Draft }
import ./exact { ExactColors, Goal }
import ./format
import ./photo { Photo }
import ./picture { Color, Grid, Picture, ShadeBits, brightness, has_own_grid, one_cell }
import ./thumbnail { Thumbnail, side_for }
import ./triangle { Triangle }

pub type Percent = Int where 0 <= it <= 100
pub type SmallGrid = Grid where it.across <= 6 and it.down <= 6

// Each place has a point with a chance of `percent` in 100, so ties on a circle are common.
pub fn random_picture(
  wanted: Grid,
  shade_bits: ShadeBits,
  percent: Percent,
  seed: u32,
  background: Color? = none,
) -> Picture {
  var rng = random.new(seed)
  has_background = background is not none
  grid = if has_own_grid(shade_bits, has_background) { wanted } else { one_cell }
  var picture = Picture { grid, shade_bits, palette: [], points: [], has_background }
  for _ in 0..1 << shade_bits {
    var color: Color = [0; 3]

    // Half of the levels are extremes, where a blend is likeliest to overflow.
    for edit value in color { value = brightness(u8((rng.below(62) - 15).clamp(0, 31))) }
    picture.palette.push(color)
  }

  if background is some(color) { picture.palette[0] = color }
  for place in 0..grid.places() {
    point = grid.point_at(place, u8(rng.below(1 << shade_bits)))
    if grid.is_corner(point) or rng.below(100) < percent { picture.points.push(point) }
  }

  picture
}

// A draft whose only exact color is the picture's kept background, if it has one.
pub fn draft_of(picture: Picture, thumbnail: Thumbnail, max_length: Int) -> Draft {
  background: Color? = if picture.has_background { picture.palette[0] } else { none }
  Draft.new(picture, Goal.new(picture.grid, thumbnail, ExactColors.new(background)), max_length)
}

pub fn in_order(triangles: [Triangle]) -> List<Triangle> {
  triangles.sorted_by(t => (t.a.y, t.a.x, t.b.y, t.b.x, t.c.y, t.c.x))
}

pub fn noise(size: Size, seed: u32) -> List<u8> {
  var rng = random.new(seed), bytes = List<u8>()
  for _ in 0..size { bytes.push(u8(rng.below(256))) }
  bytes
}

// Patches of color, at the size that the search uses for this grid.
pub fn noisy_thumbnail(grid: Grid, seed: u32) -> Thumbnail {
  photo = Photo { pixels: noise(3 * 19 * 17, seed), width: 19, height: 17, channels: 3 }
  Thumbnail.of(photo, [0, 0, 0], side_for(grid.across), side_for(grid.down))
}

// The error of a whole drawing, worked out a pixel at a time.
pub fn plain_error(drawing: [u8], thumbnail: Thumbnail) -> Int {
  var total = 0
  for index in 0..drawing.size / 4 {
    for channel, wanted in thumbnail.color_at(index % thumbnail.width, index / thumbnail.width) {
      total += (Int(drawing[4 * index + channel]) - wanted).pow(2)
    }
  }

  total
}

// Goes the whole way round: to a string, back to a picture, and to every pixel.
pub fn decoded_error(picture: Picture, thumbnail: Thumbnail) -> Int {
  decoded = format.read(format.write(picture)).picture
  plain_error(decoder.draw(decoded, thumbnail.width, thumbnail.height), thumbnail)
}
