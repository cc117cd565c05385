// Tells whether a photo has a backdrop of some color. src/exact.stet decides what to do about it.

import ./palette
import ./photo { Photo }
import ./picture { Color }
import ./thumbnail { Thumbnail }

// How far off each channel of an opaque photo's backdrop may be.
const max_noise = 2

// Whether no channel is off by more than that many levels.
pub inline fn is_within(levels: u8, color: Color, backdrop: Color) -> Bool {
  var furthest: u8 = 0
  for k in 0..3 {
    furthest = max(furthest, max(color[k], backdrop[k]) - min(color[k], backdrop[k]))
  }

  furthest <= levels
}

// Whether a color fills at least half of the photo's rim and a quarter of its area. A thumbnail
// can't tell, since it blends a narrow margin with the product.
pub fn is_plain(color: Color, photo: Photo, background: Color) -> Bool {
  var lead = 0
  for row in 0..photo.height {
    step = if row == 0 or row == photo.height - 1 { 1 } else { max(photo.width - 1, 1) }
    for column in 0..photo.width by step {
      rgb = photo.color_at(row * photo.width + column, background)
      lead += if is_within(max_noise, rgb, color) { 1 } else { -1 }
    }
  }

  quarter = (photo.width * photo.height).ceil_div(4)
  lead >= 0 and photo.has_at_least(quarter, background, rgb => is_within(max_noise, rgb, color))
}

// Whether any pixel has a color.
pub fn appears(color: Color, photo: Photo, background: Color) -> Bool {
  photo.has_at_least(1, background, rgb => is_within(max_noise, rgb, color))
}

// A JPEG's noise comes in patches, which shrinking doesn't even out, and the search would draw
// them.
pub fn without_noise(take thumbnail: Thumbnail, backdrops: [Color]) -> Thumbnail {
  for backdrop in backdrops {
    thumbnail = thumbnail.repainted(backdrop, rgb => is_within(max_noise, rgb, backdrop))
  }

  thumbnail
}

// Whether most of the pixels that a palette would give its first color really have it.
pub fn is_shown(colors: [Color], thumbnail: Thumbnail) -> Bool {
  var lead = 0
  for row in 0..thumbnail.height {
    for column in 0..thumbnail.width {
      rgb = thumbnail.color_at(column, row)
      if is_within(max_noise, rgb, colors[0]) {
        lead += 1
      } else if palette.nearest(colors, rgb) == 0 {
        lead -= 1
      }
    }
  }

  lead > 0
}
