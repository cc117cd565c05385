// What the encoder does for a backdrop: the shop's background, which is to draw as exactly that.

import ./palette
import ./picture { Color }
import ./thumbnail { Thumbnail }

// How far off each channel of an opaque photo's backdrop may be.
const max_noise = 2

fn is_like(color: Color, backdrop: Color) -> Bool {
  [0, 1, 2].all(channel => (Int(color[channel]) - backdrop[channel]).abs() <= max_noise)
}

// Whether most of the pixels that a palette would give its first color really have it. If not, a
// backdrop there would tint the photo, or take the place of a color that it needs.
pub fn is_shown(colors: [Color], thumbnail: Thumbnail) -> Bool {
  var lead = 0
  for row in 0..thumbnail.height {
    for column in 0..thumbnail.width {
      rgb = thumbnail.color_at(column, row)
      if is_like(rgb, colors[0]) {
        lead += 1
      } else if palette.nearest(colors, rgb) == 0 {
        lead -= 1
      }
    }
  }

  lead > 0
}
