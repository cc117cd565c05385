// Chooses the palette that the search starts from.

import ./picture { Color, brightness, is_coarse, max_level }
import ./thumbnail { Thumbnail }

const max_samples = 2000
const refining_passes = 4
const lanes = 16

// Groups the photo's colors by k-means. Each new group starts at the worst pixel of the worst one.
// The exact colors come first, and stay as they are.
pub fn choose(thumbnail: Thumbnail, size: Size, exact: [Color] = []) -> List<Color> {
  require size >= max(exact.size, 1)
  claim result.size == size
  claim every shade, color in result {
    if shade < exact.size { color == exact[shade] } else { is_coarse(color) }
  }

  samples = sample(thumbnail)
  var palette = copy exact
  if palette.is_empty() { palette.push(quantize(thumbnail.color_at(0, 0))) }
  var groups = refine(edit palette, samples, exact.size)
  while palette.size < size {
    // Splitting several groups at a time keeps a large palette quick.
    groups.sort_by(group => -group.error)
    for group in groups.first_items(min(palette.size / 4 + 1, size - palette.size)) {
      palette.push(quantize(group.worst))
    }

    for _ in 0..refining_passes {
      before = copy palette
      groups = refine(edit palette, samples, exact.size)

      // Another pass would find the same groups.
      if palette == before { break }
    }
  }

  palette
}

// Each block has a row for each channel. The last may not be full.
type Samples { count: Size = 0, blocks: List<[[u8; lanes]; 3]> = [] }

// A sample is the mean of a square, so that a thin product can't fall between two. That also gives
// it paler colors, which the search needs: among large triangles, a first point in its full color
// would tint too much of the backdrop to be kept.
fn sample(thumbnail: Thumbnail) -> Samples {
  step = (thumbnail.width * thumbnail.height / max_samples).isqrt() + 1
  var samples = Samples {}
  for row in 0..thumbnail.height by step {
    for column in 0..thumbnail.width by step {
      if samples.count % lanes == 0 { samples.blocks.push([[0; lanes]; 3]) }
      edit block = samples.blocks[samples.count / lanes]
      for channel, value in thumbnail.mean_of_square(column, row, step) {
        block[channel][samples.count % lanes] = value
      }

      samples.count += 1
    }
  }

  samples
}

// The samples that are nearest to one of the palette's colors.
data Group {
  count: Int = 0,
  sums: [Int; 3] = [0; 3],
  error: Int = 0,
  worst: Color = [0; 3],
  worst_error: Int = -1,
}

// Moves each color but the exact ones to the mean of its group.
simd fn refine(edit palette: [Color], samples: Samples, exact_shades: Size) -> List<Group> {
  claim every shade, color in palette {
    color == (old palette)[shade] or (shade >= exact_shades and is_coarse(color))
  }

  var groups = List.filled(palette.size, Group {})
  for index, block in samples.blocks {
    var best = [u32.max_value(); lanes]
    for shade, color in palette {
      for k in 0..lanes {
        best[k] = min(best[k], ranking(color, u8(shade), [block[0][k], block[1][k], block[2][k]]))
      }
    }

    for k in 0..min(lanes, samples.count - index * lanes) {
      rgb = [block[0][k], block[1][k], block[2][k]]
      error = Int(best[k] >> 8)
      edit group = groups[best[k] & 255]
      group.count += 1
      group.error += error
      for channel in 0..3 { group.sums[channel] += rgb[channel] }
      if error > group.worst_error { (group.worst, group.worst_error) = (rgb, error) }
    }
  }

  for shade, group in groups {
    if group.count == 0 or shade < exact_shades { continue }
    [red, green, blue] = group.sums
    palette[shade] =
      quantize([u8(red / group.count), u8(green / group.count), u8(blue / group.count)])
  }

  groups
}

fn quantize(rgb: Color) -> Color {
  claim is_coarse(result)

  var color: Color = [0; 3]
  for channel, value in rgb {
    color[channel] = brightness(u8((Int(value) * max_level + 127) / 255))
  }

  color
}

pub inline fn distance(color: Color, rgb: Color) -> u32 {
  square(color[0], rgb[0]) + square(color[1], rgb[1]) + square(color[2], rgb[2])
}

inline fn square(a: u8, b: u8) -> u32 {
  miss = u16(max(a, b) - min(a, b))
  u32(miss * miss)
}

// The distance, and then the shade in the low byte. The least is the first of the nearest shades.
inline fn ranking(color: Color, shade: u8, rgb: Color) -> u32 {
  (distance(color, rgb) << 8) | u32(shade)
}

pub fn nearest(palette: [Color], rgb: Color) -> u8 {
  require palette.size >= 1

  var best = u32.max_value()
  for shade, color in palette { best = min(best, ranking(color, u8(shade), rgb)) }
  u8(best & 255)
}
