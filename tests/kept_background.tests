// With `keep_background`, the background draws exactly where a photo shows it, and changes nothing
// where it doesn't.

import lowpoly { Options, draw, encode, min_length, min_length_with_size, size_of }
import ../src/picture { Color }
import ../src/samples { noise }
import ./helpers { ShortLength, SmallSide, has_corners, is_all, keeping, rim_percent, shape_of }
import ./photos {
  Area, Photo, all_of, box, cream, dark, disk, disk_color, gray, photo_of, teal, white,
}

type SearchLength = Int where 7 <= it <= 80

// Moves each channel by up to two levels, as three random bytes say.
fn with_noise(take color: Color, bytes: [u8]) -> Color {
  for channel in 0..3 { color[channel] = color[channel] - 2 + bytes[channel] % 5 }
  color
}

fn expect_teal_box_on(photo: Photo, background: Color) {
  drawing = photo.redrawn(200, keeping(background))
  expect has_corners(drawing, 400, background)
  expect rim_percent(drawing, background) >= 95
  middle = drawing.chunk(150 * 400 + 200, 4)
  for channel, wanted in teal { expect (Int(middle[channel]) - wanted).abs() <= 12 }
}

// A photo that's all the background.

test "a photo that's all the kept background draws as exactly that, at any size" {
  color: Color = each(gray, cream, [1, 2, 254])
  text = all_of(color, 400, 300).encode(200, keeping(color))
  for (width, height) in [(1, 1), (400, 300), (50, 700)] {
    expect is_all(draw(text, width, height), color)
  }
}

test "a photo that's all the kept background is exact in any color and shape, however transparent" (
  color: Color,
  width: SmallSide,
  height: SmallSide,
  length: ShortLength,
  seed: u32,
) {
  var pixels = List<u8>()
  for alpha in noise(width * height, seed) {
    pixels.extend(if alpha < 99 { [alpha, 0, 9, 0] } else { [color[0], color[1], color[2], alpha] })
  }

  expect is_all(draw(encode(pixels, width, height, length, keeping(color)), 9, 7), color)
}

test "a photo that's all the kept background is exact at every short length, sized or not" {
  (keep_size, shortest) = each((false, min_length), (true, min_length_with_size))
  options = Options { ..keeping(cream), keep_size }
  for length in shortest..shortest + 30 {
    text = all_of(cream, 4, 3).encode(length, options)
    expect text.size <= length and not text.starts_with("-")
    expect is_all(draw(text, 9, 7), cream)
    expect (size_of(text) == shape_of(4, 3)) == keep_size
  }
}

// A product on the background.

test "a kept background is exact around a product" {
  expect_teal_box_on(box(teal, (_, _) => gray), gray)
}

test "a kept background is exact with two levels of noise in each pixel" {
  bytes = noise(3 * 400 * 300, each(1, 2, 3))
  photo = box(teal, (column, row) => with_noise(gray, bytes.chunk(400 * row + column, 3)))
  expect_teal_box_on(photo, gray)
}

// Shrinking doesn't even these out.
test "a kept background is exact where its noise is in patches, or all one way" {
  (background, patch) = each((gray, 16), (cream, 16), ([246, 246, 246], 16), (cream, 400))
  bytes = if patch == 400 { List.filled(3, u8(0)) } else { noise(3 * 25 * 19, 1) }
  photo = box(teal, (column, row) => {
    with_noise(background, bytes.chunk(row / patch * 25 + column / patch, 3))
  })

  expect_teal_box_on(photo, background)
}

test "a kept background is exact behind a transparent photo" {
  expect_teal_box_on(box(teal, (_, _) => none), each(cream, dark))
}

// A photo that doesn't show the background.

test "a photo that doesn't show the kept background isn't tinted" {
  text = all_of([255, 0, 0], 400, 300).encode(each(7, 12, 200), keeping(gray))
  expect is_all(draw(text, 400, 300), [255, 0, 0])
}

test "keeping a background that a photo lacks leaves its string alone, even three levels off" {
  photo = each(disk(40, 30), all_of([246, 243, 243], 40, 30))
  length = each(7, 20, 64)
  expect photo.encode(length, keeping(gray)) == photo.encode(length)
}

// The palette has no room for both the gray and the white.
test "a shadow in the kept background's color doesn't tint a white backdrop" {
  photo = photo_of(40, 30, (column, row) => {
    if 26 <= row < 28 { gray } else { disk_color(column, row, 40, 30) }
  })

  expect photo.encode(20, keeping(gray)) == photo.encode(20)
}

// At some of these lengths, the thumbnail blends the product's edge into the color that's kept.
test "keeping a color that's only between two of a photo's leaves its string alone" {
  product = Area { left: 147, right: 253, top: 90, bottom: 210 }
  photo = photo_of(400, 300, (column, row) => {
    if product.has(column, row) { [242, 33, 6] } else { [121, 66, 189] }
  })

  length = each(64, 128, 200)
  expect photo.encode(length, keeping([181, 49, 97])) == photo.encode(length)
}

// Shrinking mixes rows of the two colors into the one that's kept. White or black may be plain.
test "keeping any color that no pixel is within two levels of leaves a photo's string alone" (
  colors: [Color; 2],
  mixed_rows: SmallSide,
  length: SearchLength,
) {
  first: Color = each(colors[0], white)
  var between = first
  for channel in 0..3 {
    between[channel] = u8((Int(first[channel]) + colors[1][channel] + 1) / 2)
  }

  for color in [first, colors[1]] {
    if [0, 1, 2].all(channel => (Int(color[channel]) - between[channel]).abs() <= 2) { return }
  }

  photo = photo_of(2, 2000, (_, row) => {
    if row < 150 * mixed_rows and row % 2 == 1 { colors[1] } else { first }
  })

  expect photo.encode(length, Options { ..keeping(between), rounds: 0 })
    == photo.encode(length, Options { rounds: 0 })
}
