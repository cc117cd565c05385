// Any string is refused, or draws the whole picture that src/version_0.tests says it has.

import lowpoly { Damaged, draw }
import ../src/format
import ../src/picture { Color, Grid }
import ../src/samples { random_picture }
import ../src/version_0
import ./helpers { FewPoints, alphabet, is_opaque }
import ./photos { cream }

type DrawnSide = Int where 1 <= it <= 40

// The second decoder also expects each pixel's center to be in exactly one triangle.
test "a string draws what version 0 says" (
  grid: Grid,
  point_count: FewPoints,
  seed: u32,
  width: DrawnSide,
  height: DrawnSide,
) {
  text = version_0.random_string(grid.across, grid.down, point_count, seed)
  expect version_0.draw(text, width, height) == draw(text, width, height)
}

// A full grid has ties on every circle, and small sizes put centers right on edges and points.
test "a string draws what version 0 says at every small size" {
  text = version_0.random_string(4, 3, each(0, 8, 20), 2)
  for width in 1..=12 {
    for height in 1..=9 {
      expect version_0.draw(text, width, height) == draw(text, width, height)
    }
  }
}

test "a string with a changed character is refused or drawn just as version 0 says" {
  text = version_0.random_string(5, 4, 6, 3)
  for at in 0..text.size {
    for c in "ABCEIQg_".chars {
      changed = "{text[..at]}{c}{text[at + 1..]}"
      drawn: List<u8>? = draw(changed, 5, 3) catch Damaged(_) { none }
      expect drawn == version_0.draw(changed, 5, 3)
    }
  }
}

test "a string with any one character changed is refused, or draws a whole picture" {
  background: Color? = each(none, cream)
  text = format.write(random_picture(Grid { across: 9, down: 7 }, 2, 25, 1, background))
  var drawn = 0
  for at in 0..text.size {
    for c in alphabet.chars {
      pixels = draw("{text[..at]}{c}{text[at + 1..]}", 11, 9) catch Damaged(_) { continue }
      expect is_opaque(pixels)
      drawn += 1
    }
  }

  expect text.size < drawn < 64 * text.size
}
