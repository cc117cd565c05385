// Tells whether a photo has a backdrop of some color. src/exact.stet decides what to do about it.

import ./palette
import ./photo { Photo }
import ./picture { Color }
import ./thumbnail { Thumbnail }

// How far off each channel of an opaque photo's backdrop may be.
const max_noise = 2

// A value that's this close to the backdrop's may just be the nearest that five bits can hold.
const max_rounding = 4

inline fn is_within(levels: u8, color: Color, backdrop: Color) -> Bool {
  var furthest: u8 = 0
  for k in 0..3 {
    furthest = max(furthest, max(color[k], backdrop[k]) - min(color[k], backdrop[k]))
  }

  furthest <= levels
}

// Whether a color fills at least half of the photo's rim and a quarter of its area. A thumbnail
// can't tell, since it blends a narrow margin with the product.
pub fn is_plain(color: Color, photo: Photo, background: Color) -> Bool {
  var lead = 0
  for row in 0..photo.height {
    step = if row == 0 or row == photo.height - 1 { 1 } else { max(photo.width - 1, 1) }
    for column in 0..photo.width by step {
      rgb = photo.color_at(row * photo.width + column, background)
      lead += if is_within(max_noise, rgb, color) { 1 } else { -1 }
    }
  }

  quarter = (photo.width * photo.height).ceil_div(4)
  lead >= 0 and photo.has_at_least(quarter, background, rgb => is_within(max_noise, rgb, color))
}

// Whether any pixel has a color.
pub fn appears(color: Color, photo: Photo, background: Color) -> Bool {
  photo.has_at_least(1, background, rgb => is_within(max_noise, rgb, color))
}

// A JPEG's noise comes in patches, which shrinking doesn't even out, and the search would draw
// them.
pub fn without_noise(take thumbnail: Thumbnail, backdrops: [Color]) -> Thumbnail {
  for backdrop in backdrops {
    thumbnail = thumbnail.repainted(backdrop, rgb => is_within(max_noise, rgb, backdrop))
  }

  thumbnail
}

// Whether most of the pixels that a palette would give its first color really have it.
pub fn is_shown(colors: [Color], thumbnail: Thumbnail) -> Bool {
  var lead = 0
  for row in 0..thumbnail.height {
    for column in 0..thumbnail.width {
      rgb = thumbnail.color_at(column, row)
      if is_within(max_noise, rgb, colors[0]) {
        lead += 1
      } else if palette.nearest(colors, rgb) == 0 {
        lead -= 1
      }
    }
  }

  lead > 0
}

// Whether the search may step another color this way. It would use one that's just beside the
// backdrop's, or beyond it, to shape a product's edge, and leave a halo. White has no such colors.
pub fn allows_step(from: Color, to: Color, backdrop: Color) -> Bool {
  not is_within(max_rounding, to, backdrop)
    and not [0, 1, 2].any(channel => overshoots(from[channel], to[channel], backdrop[channel]))
}

// The step ends beyond the backdrop's value, and didn't start plainly beyond it.
fn overshoots(from: Int, to: Int, backdrop: Int) -> Bool {
  direction = (to - from).sign()
  (to - backdrop) * direction > 0 and (from - backdrop) * direction <= max_rounding
}
