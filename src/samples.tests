// Pictures for the other tests.

import random
import ./picture { Color, Grid, Picture, ShadeBits }

pub type Percent = Int where 0 <= it <= 100
pub type SmallGrid = Grid where it.across <= 6 and it.down <= 6

// Each place has a point with a chance of `percent` in 100, so ties on a circle are common.
pub fn random_picture(grid: Grid, shade_bits: ShadeBits, percent: Percent, seed: u32) -> Picture {
  var rng = random.new(seed)
  var picture = Picture { grid, shade_bits, palette: [], points: [] }
  for _ in 0..1 << shade_bits {
    var color: Color = [0; 3]

    // Half of the levels are extremes, where a blend is likeliest to overflow.
    for edit level in color { level = u8((rng.below(62) - 15).clamp(0, 31)) }
    picture.palette.push(color)
  }

  for place in 0..grid.places() {
    point = grid.point_at(place, u8(rng.below(1 << shade_bits)))
    if grid.is_corner(point) or rng.below(100) < percent { picture.points.push(point) }
  }

  picture
}
