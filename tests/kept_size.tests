// With `keep_size`, a string also holds its photo's width and height.

import lowpoly { Damaged, Dimensions, Options, draw, encode, inline_picture, max_side, size_of }
import ../src/format
import ../src/samples { noise }
import ../src/version_0
import ./helpers {
  ShortLength, SmallSide, alphabet, has_corners, image_in, inline_size, is_opaque, keeping,
  shape_of, with_size,
}
import ./photos { box, cream, disk, teal, white }
import ./pinned { mug }

test "a string that keeps its size gives it back, and draws at any other" {
  text = disk(1200, 900).encode(200, with_size)
  expect text.size <= 200 and text.bytes.all(c => alphabet.has(c))
  expect size_of(text) == Dimensions { width: 1200, height: 900 }
  expect is_opaque(draw(text, 400, 300)) and is_opaque(draw(text, 50, 700))
  expect inline_size(text, 1_000_000, none) == (128, 96)
  expect inline_size(text, 1_000_000, shape_of(500, 500)) == (128, 128)

  cut = text[..text.size - 1]
  expect inline_picture(cut, 2000) fails Damaged.truncated
  expect size_of(cut) fails Damaged.truncated
  expect draw(cut, 400, 300) fails Damaged.truncated
}

test "a kept size is exact up to the longest side, and fits in 14 characters" {
  side = each(1, 256, 257, 65_536, 65_537, max_side - 1, max_side)
  (width, height) = each((side, 1), (1, side))
  text = encode(List.filled(3 * side, u8(90)), width, height, 14, with_size)
  expect text.size <= 14 and not text.starts_with("-")
  expect size_of(text) == Dimensions { width, height }
  expect inline_size(text, 1_000_000, none) == (min(width, 128), min(height, 128))
}

test "size_of gives none for a string without a size, and refuses a damaged one" {
  expect size_of(mug) is none
  expect size_of(mug[..mug.size - 1]) fails Damaged.truncated
  expect size_of("{mug}\n") fails Damaged.bad_character(64)
}

test "keeping the size takes just 7 characters from the picture" (
  width: SmallSide,
  height: SmallSide,
  length: ShortLength,
  seed: u32,
) {
  pixels = noise(3 * width * height, seed)
  plain = encode(pixels, width, height, length, Options { rounds: 1 })
  sized = encode(pixels, width, height, length + 7, Options { rounds: 1, keep_size: true })
  expect sized.size <= length + 7 and sized.bytes.all(c => alphabet.has(c))
  expect size_of(sized) == Dimensions { width, height }
  expect version_0.draw(plain, 9, 7) == draw(sized, 9, 7)
}

test "keeping the size takes just 7 characters from a picture with a kept background" {
  (photo, length) = (disk(40, 30), each(7, 13, 14, 64))
  options = keeping(white)
  plain = photo.encode(length, options)
  sized = photo.encode(length + 7, Options { ..options, keep_size: true })
  expect format.read(sized).picture == format.read(plain).picture
  expect format.read(sized).picture.has_background
}

test "a string keeps its size and its background together" {
  options = Options { ..keeping(cream), keep_size: true }
  text = box(teal, (_, _) => cream).encode(200, options)
  expect text.size <= 200 and size_of(text) == shape_of(400, 300)
  image = image_in(inline_picture(text, 2000))
  expect has_corners(image.pixels, image.width, cream)
  expect image.pixels == draw(text, image.width, image.height)

  cut = text[..text.size - 1]
  expect draw(cut, 400, 300) fails Damaged.truncated
  expect size_of(cut) fails Damaged.truncated
  expect inline_picture(cut, 2000) fails Damaged.truncated
}
