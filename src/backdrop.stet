// What the encoder does for a backdrop: the shop's background, which is to draw as exactly that.

import ./palette
import ./picture { Color }
import ./thumbnail { Thumbnail }

// How far off each channel of an opaque photo's backdrop may be.
const max_noise = 2

// A value that's this close to the backdrop's may just be the nearest that five bits can hold.
const max_rounding = 4

fn is_within(levels: Int, color: Color, backdrop: Color) -> Bool {
  [0, 1, 2].all(channel => (Int(color[channel]) - backdrop[channel]).abs() <= levels)
}

// A JPEG's noise comes in patches, which shrinking doesn't even out, and the search would draw
// them.
pub fn without_noise(take thumbnail: Thumbnail, backdrop: Color) -> Thumbnail {
  thumbnail.repainted(backdrop, rgb => is_within(max_noise, rgb, backdrop))
}

// Whether most of the pixels that a palette would give its first color really have it. If not, a
// backdrop there would tint the photo, or take the place of a color that it needs.
pub fn is_shown(colors: [Color], thumbnail: Thumbnail) -> Bool {
  var lead = 0
  for row in 0..thumbnail.height {
    for column in 0..thumbnail.width {
      rgb = thumbnail.color_at(column, row)
      if is_within(max_noise, rgb, colors[0]) {
        lead += 1
      } else if palette.nearest(colors, rgb) == 0 {
        lead -= 1
      }
    }
  }

  lead > 0
}

// Whether the search may step another color this way. It would use one that's just beside the
// backdrop's, or beyond it, to shape a product's edge, and leave a halo. White has no such colors.
pub fn allows_step(from: Color, to: Color, backdrop: Color) -> Bool {
  not is_within(max_rounding, to, backdrop)
    and not [0, 1, 2].any(channel => overshoots(from[channel], to[channel], backdrop[channel]))
}

// The step ends beyond the backdrop's value, and didn't start plainly beyond it.
fn overshoots(from: Int, to: Int, backdrop: Int) -> Bool {
  direction = (to - from).sign()
  (to - backdrop) * direction > 0 and (from - backdrop) * direction <= max_rounding
}
