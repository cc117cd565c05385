// What the tests share with the programs in checks/, which can't import a .tests file.

import random
import ../src/picture { Color, Move, Picture, Point, coarse_color }

// Stored fingerprints depend on this, and test/hosts.sh has the same sum in JavaScript.
pub fn fingerprint(bytes: [u8]) -> u32 {
  var hash: u32 = 0
  for value in bytes { hash = hash *% 31 +% u32(value) }
  hash
}

pub fn any_color(edit rng: random.Rng) -> Color {
  [u8(rng.below(256)), u8(rng.below(256)), u8(rng.below(256))]
}

// With `is_blind`, the point that's to be removed or recolored may not be there.
pub fn random_move(picture: Picture, edit rng: random.Rng, is_blind: Bool = false) -> Move {
  grid = picture.grid
  shade = u8(rng.below(picture.palette.size))
  existing = picture.points[rng.below(picture.points.size)]
  var place = grid.point_at(rng.below(grid.places()), shade)

  // Places on or next to the rim make the thinnest triangles and the largest circles.
  if rng.below(4) == 0 { place.y = u8(rng.below(2)) }
  subject = if is_blind { place } else { existing }
  match rng.below(6) {
    0 => :add(place)
    1 => :remove(subject)
    2 => :recolor(Point { ..subject, shade })
    3 => :remix(shade, coarse_color([u8(rng.below(32)), u8(rng.below(32)), u8(rng.below(32))]))
    else => :relocate(existing, place)
  }
}
