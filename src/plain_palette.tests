// Choosing a palette without the tuning, a sample at a time.

import ./picture { Color, brightness, max_level }
import ./thumbnail { Thumbnail }

const max_samples = 2000
const refining_passes = 4

// Groups the photo's colors by k-means. Each new group starts at the worst pixel of the worst one.
pub fn choose(thumbnail: Thumbnail, size: Size, exact: [Color] = []) -> List<Color> {
  require size >= 1

  samples = sample(thumbnail)
  var palette = copy exact
  if palette.is_empty() { palette.push(quantize(thumbnail.color_at(0, 0))) }
  var groups = refine(edit palette, samples, exact)
  while palette.size < size {
    // Splitting several groups at a time keeps a large palette quick.
    groups.sort_by(group => -group.error)
    for group in groups.first_items(min(palette.size / 4 + 1, size - palette.size)) {
      palette.push(quantize(group.worst))
    }

    for _ in 0..refining_passes { groups = refine(edit palette, samples, exact) }
  }

  palette
}

fn sample(thumbnail: Thumbnail) -> List<Color> {
  step = (thumbnail.width * thumbnail.height / max_samples).isqrt() + 1
  var squares = Map<(Int, Int), List<Color>>()
  for row in 0..thumbnail.height {
    for column in 0..thumbnail.width {
      squares.get_or_insert((row / step, column / step), []).push(thumbnail.color_at(column, row))
    }
  }

  squares.map((_, square) => [mean(square, 0), mean(square, 1), mean(square, 2)])
}

fn mean(pixels: [Color], channel: Int) -> u8 {
  u8((pixels.sum(rgb => Int(rgb[channel])) + pixels.size / 2) / pixels.size)
}

// The samples that are nearest to one of the palette's colors.
data Group {
  count: Int = 0,
  sums: [Int; 3] = [0; 3],
  error: Int = 0,
  worst: Color = [0; 3],
  worst_error: Int = -1,
}

// Moves each color to the mean of its group, and then puts the exact ones back.
fn refine(edit palette: [Color], samples: [Color], exact: [Color]) -> List<Group> {
  var groups = List.filled(palette.size, Group {})
  for rgb in samples {
    shade = nearest(palette, rgb)
    error = distance(palette[shade], rgb)
    edit group = groups[shade]
    group.count += 1
    group.error += error
    for channel in 0..3 { group.sums[channel] += rgb[channel] }
    if error > group.worst_error { (group.worst, group.worst_error) = (rgb, error) }
  }

  for shade, group in groups {
    if group.count == 0 { continue }
    [red, green, blue] = group.sums
    palette[shade] =
      quantize([u8(red / group.count), u8(green / group.count), u8(blue / group.count)])
  }

  for shade, color in exact { palette[shade] = color }
  groups
}

fn quantize(rgb: Color) -> Color {
  var color: Color = [0; 3]
  for channel, value in rgb {
    color[channel] = brightness(u8((Int(value) * max_level + 127) / 255))
  }

  color
}

pub fn distance(color: Color, rgb: Color) -> Int {
  var total = 0
  for channel in 0..3 {
    miss = Int(color[channel]) - rgb[channel]
    total += miss * miss
  }

  total
}

pub fn nearest(palette: [Color], rgb: Color) -> u8 {
  u8(palette.find_min_by(color => distance(color, rgb)) else panic("a palette has a color"))
}
