import codec
import ./src/photo { Rgb }
import ./src/picture { Grid }
import ./src/plain_png { Image }
import ./src/samples { noise, random_picture }
import ./src/version_0
import ./tests/helpers { ShortLength, SmallSide, has_corners, keeping, shape_of, with_size }
import ./tests/photos { box, cream, teal, white }
import ./tests/pinned { corners, flat, mug, sized_corners, sized_on_cream }

const alphabet = "ABCDEFGHIJKLMNOPQRSTUVWXYZabcdefghijklmnopqrstuvwxyz0123456789-_"

fn is_opaque(pixels: [u8]) -> Bool { pixels.chunks(4).all(pixel => pixel[3] == 255) }

test "a size that's out of range is refused" {
  bad = each(0, -1, max_side + 1, Int.max_value())
  expect draw(corners, bad, 1) fails BadSize { .. }
  expect draw(corners, 1, bad) fails BadSize { .. }
}

test "a string with any one character changed is refused, or draws a whole picture" {
  backdrop: Rgb? = each(none, cream)
  text = format.write(random_picture(Grid { across: 9, down: 7 }, 2, 25, 1, backdrop))
  var drawn = 0
  for at in 0..text.size {
    for c in alphabet.chars {
      pixels = draw("{text[..at]}{c}{text[at + 1..]}", 11, 9) catch Damaged(_) { continue }
      expect is_opaque(pixels)
      drawn += 1
    }
  }

  expect text.size < drawn < 64 * text.size
}

type FewPoints = Int where 0 <= it <= 24
type DrawnSide = Int where 1 <= it <= 40

// The second decoder also expects each pixel's center to be in exactly one triangle.
test "a string draws what version 0 says" (
  grid: Grid,
  point_count: FewPoints,
  seed: u32,
  width: DrawnSide,
  height: DrawnSide,
) {
  text = version_0.random_string(grid.across, grid.down, point_count, seed)
  expect version_0.draw(text, width, height) == draw(text, width, height)
}

// A full grid has ties on every circle, and small sizes put centers right on edges and points.
test "it does at every small size" {
  text = version_0.random_string(4, 3, each(0, 8, 20), 2)
  for width in 1..=12 {
    for height in 1..=9 {
      expect version_0.draw(text, width, height) == draw(text, width, height)
    }
  }
}

test "a string with a changed character is refused or drawn just as version 0 says" {
  text = version_0.random_string(5, 4, 6, 3)
  for at in 0..text.size {
    for c in "ABCEIQg_".chars {
      changed = "{text[..at]}{c}{text[at + 1..]}"
      drawn: List<u8>? = draw(changed, 5, 3) catch Damaged(_) { none }
      expect drawn == version_0.draw(changed, 5, 3)
    }
  }
}

// A red disk with a dark blue square in it, on white.
fn product(width: Int, height: Int) -> List<u8> {
  var pixels = List<u8>()
  for row in 0..height {
    for column in 0..width {
      x = 200 * column / width - 100
      y = 200 * row / height - 100
      if 0 < x < 40 and -40 < y < 10 {
        pixels.extend([20, 30, 120])
      } else if x * x + y * y < 70 * 70 {
        pixels.extend([220, 40, 30])
      } else {
        pixels.extend([255, 255, 255])
      }
    }
  }

  pixels
}

// The root of the mean squared difference in a channel, at the photo's own size.
fn typical_miss(text: Str, photo: [u8], width: Int, height: Int) -> Int {
  drawing = draw(text, width, height)
  var total = 0
  for at, wanted in photo { total += (Int(drawing[at / 3 * 4 + at % 3]) - wanted).pow(2) }
  (total / photo.size).isqrt()
}

test "any photo gets a safe string that fits and draws" (
  width: SmallSide,
  height: SmallSide,
  has_alpha: Bool,
  max_length: ShortLength,
  seed: u32,
  background: Rgb,
  keep_background: Bool,
) {
  pixels = noise((3 + Int(has_alpha)) * width * height, seed)
  text =
    encode(pixels, width, height, max_length, Options { background, rounds: 1, keep_background })
  expect text.size <= max_length and text.bytes.all(c => alphabet.has(c))
  expect is_opaque(draw(text, 7, 5))
}

test "a longer string is closer to the photo, and is used up" {
  photo = product(120, 90)
  var misses = List<Int>()
  for max_length in [7, 30, 80, 200] {
    text = encode(photo, 120, 90, max_length, Options { rounds: 3 })
    expect max_length - 2 <= text.size <= max_length
    misses.push(typical_miss(text, photo, 120, 90))
  }

  expect misses[0] > misses[1] > misses[2] > misses[3]
  expect misses[2] <= 22 and misses[3] <= 16
}

test "more rounds get closer to the photo" {
  photo = product(120, 90)
  misses = [0, 1, 4].map(
    rounds => typical_miss(
      encode(photo, 120, 90, 80, Options { rounds: u16(rounds) }),
      photo,
      120,
      90,
    )
  )
  expect misses[0] > misses[1] > misses[2]
}

// Neither pencil is under one of the points that the search starts from.
test "a red pencil on a plain backdrop shows" {
  (backdrop, left, right) = each((255, 100, 103), (245, 101, 103))
  photo = List.filled_by(3 * 200 * 200, at => {
    is_pencil = left <= at / 3 % 200 < right and 20 <= at / 3 / 200 < 180
    u8(if is_pencil { [220, 30, 30][at % 3] } else { backdrop })
  })

  middle = draw(encode(photo, 200, 200, 200), 200, 200).chunk(100 * 200 + 102, 4)
  expect Int(middle[0]) - middle[1] >= 40
}

test "the same photo gets the same string, with or without an alpha channel" {
  photo = product(30, 20)
  with_alpha = List.filled_by(4 * 30 * 20, at => if at % 4 == 3 {
    u8(255)
  } else {
    photo[at / 4 * 3 + at % 4]
  })

  expect encode(photo, 30, 20, 40) == encode(with_alpha, 30, 20, 40)
}

test "a transparent photo shows the background, which is white unless it's chosen" {
  expect draw(encode([9, 9, 9, 0], 1, 1, 20), 1, 1) == [255, 255, 255, 255]
  on_blue = encode([9, 9, 9, 0], 1, 1, 20, Options { background: [0, 0, 255] })
  expect draw(on_blue, 1, 1) == [0, 0, 255, 255]
}

test "there's no limit on the length that can be asked for" {
  text = encode(product(16, 16), 16, 16, Int.max_value(), Options { rounds: 0 })
  expect is_opaque(draw(text, 70, 70))
}

test "a request that makes no sense is refused" {
  expect encode([1, 2, 3], 1, 1, 6) fails BadRequest.length_too_short(6)
  expect encode([1, 2, 3], 1, 1, -1) fails BadRequest.length_too_short(-1)
  expect encode([1, 2, 3, 4, 5, 6, 7], 2, 1, 20) fails BadRequest.wrong_byte_count(7)
  expect encode([], 0, 0, 20) fails BadSize { width: 0, height: 0 }
  expect encode([1, 2, 3], -1, -1, 20) fails BadSize { width: -1, height: -1 }
}

test "a string that keeps its size gives it back, and draws at any other" {
  text = encode(product(1200, 900), 1200, 900, 200, with_size)
  expect text.size <= 200 and text.bytes.all(c => alphabet.has(c))
  expect size_of(text) == Dimensions { width: 1200, height: 900 }
  expect is_opaque(draw(text, 400, 300)) and is_opaque(draw(text, 50, 700))
  expect inline_size(text, 1_000_000, none) == (128, 96)
  expect inline_size(text, 1_000_000, shape_of(500, 500)) == (128, 128)

  cut = text[..text.size - 1]
  expect inline_picture(cut, 2000) fails Damaged.truncated
  expect size_of(cut) fails Damaged.truncated
  expect draw(cut, 400, 300) fails Damaged.truncated
}

test "the size is exact, and fits in the shortest length" {
  side = each(1, 256, 257, 65_536, 65_537, max_side - 1, max_side)
  (width, height) = each((side, 1), (1, side))
  text = encode(List.filled(3 * side, u8(90)), width, height, 14, with_size)
  expect text.size <= 14 and not text.starts_with("-")
  expect size_of(text) == Dimensions { width, height }
  expect inline_size(text, 1_000_000, none) == (min(width, 128), min(height, 128))
}

test "keeping the size needs 14 characters, whatever the photo" {
  width = each(1, max_side)
  photo = List.filled(3 * width, u8(90))
  expect encode(photo, width, 1, 13, with_size) fails BadRequest.no_room_for_size(13)
  expect encode(photo, width, 1, Int.min_value(), with_size) fails BadRequest.no_room_for_size(_)
  expect size_of(encode(photo, width, 1, 7)) is none
}

test "keeping the size takes just 7 characters from the picture" (
  width: SmallSide,
  height: SmallSide,
  length: ShortLength,
  seed: u32,
) {
  pixels = noise(3 * width * height, seed)
  plain = encode(pixels, width, height, length, Options { rounds: 1 })
  sized = encode(pixels, width, height, length + 7, Options { rounds: 1, keep_size: true })
  expect sized.size <= length + 7 and sized.bytes.all(c => alphabet.has(c))
  expect size_of(sized) == Dimensions { width, height }
  expect version_0.draw(plain, 9, 7) == draw(sized, 9, 7)
}

test "a string without a size says so, and a damaged one is refused" {
  expect size_of(mug) is none
  expect size_of(mug[..mug.size - 1]) fails Damaged.truncated
  expect size_of("{mug}\n") fails Damaged.bad_character(64)
}

fn damage(call: fn() fails Damaged | BadSize | BadInlineRequest) -> Damaged? {
  call() catch Damaged(reason) { return reason }
  none
}

test "every call refuses just the strings that drawing does, and for the same reason" {
  text = each(sized_corners, sized_on_cream)
  for at in 0..=text.size {
    for c in "{alphabet} ".chars {
      changed = "{text[..at]}{c}{text[min(at + 1, text.size)..]}"
      reason = damage(() => { _ = draw(changed, 3, 2) })
      expect damage(() => { _ = size_of(changed) }) == reason
      expect damage(() => { _ = inline_picture(changed, 128, shape_of(3, 2)) }) == reason
    }
  }
}

fn image_in(url: Str) -> Image {
  encoded = url.strip_prefix("data:image/png;base64,") else panic("it's a data URL")
  plain_png.read(codec.from_base64_exact(encoded, codec.base64_standard) else panic("it's base64"))
}

// The size of an inline picture, which has to fit and to have the pixels that `draw` gives.
fn inline_size(text: Str, allowance: Int, shape: Dimensions?) -> (Int, Int) {
  url = inline_picture(text, allowance, shape)
  image = image_in(url)
  expect url.size <= allowance and image.pixels == draw(text, image.width, image.height)
  (image.width, image.height)
}

test "an inline picture is compressed" { expect inline_size(mug, 2000, shape_of(400, 300)).0 >= 44 }

test "an inline picture has the shape's proportions, and isn't larger than it or 128" {
  (shape, expected) = each(
    (shape_of(300, 400), (96, 128)),
    (shape_of(40, 30), (40, 30)),
    (shape_of(256, 3), (128, 2)),
    (shape_of(3, 257), (1, 128)),
    (shape_of(1000, 1), (128, 1)),
    (shape_of(max_side, max_side), (128, 128)),
  )
  expect inline_size(mug, each(1_000_000, Int.max_value()), shape) == expected
}

test "the smallest allowance has room for a pixel" {
  expect image_in(inline_picture(flat, 128, shape_of(1, 1)))
    == Image { width: 1, height: 1, pixels: [99, 107, 123, 255] }
  expect inline_picture(flat, 127, shape_of(1, 1)) fails BadInlineRequest.allowance_too_small(127)
  expect inline_picture(sized_corners, Int.min_value()) fails BadInlineRequest.allowance_too_small(
    _
  )
}

test "an inline picture needs a shape that's in range" {
  expect inline_picture(mug, 2000) fails BadInlineRequest.no_shape

  // A bad shape is refused even if there's a size to fall back on.
  text = each(mug, sized_corners)
  bad = each(0, -1, max_side + 1, Int.max_value())
  expect inline_picture(text, 2000, shape_of(bad, 300)) fails BadSize { height: 300, .. }
  expect inline_picture(text, 2000, shape_of(300, bad)) fails BadSize { width: 300, .. }
}

test "a damaged string gets no inline picture, with or without a shape" {
  shape: Dimensions? = each(none, shape_of(400, 300))
  expect inline_picture(mug[..mug.size - 1], 2000, shape) fails Damaged.truncated
  expect inline_picture("{mug}\n", 2000, shape) fails Damaged.bad_character(64)
}

type SmallAllowance = Int where 128 <= it <= 600

test "any string gets an inline picture in any shape" (
  grid: Grid,
  point_count: FewPoints,
  seed: u32,
  allowance: SmallAllowance,
  width: Side,
  height: Side,
) {
  text = version_0.random_string(grid.across, grid.down, point_count, seed)
  (columns, rows) = inline_size(text, allowance, shape_of(width, height))
  expect columns <= width and rows <= height
}

// In a square shape of that side, an ample allowance gives the picture of just that size.
test "one more pixel wouldn't fit, and a larger allowance never gives a smaller picture" {
  // Some of this string's drawings compress better than smaller ones.
  text = "BHGa1JjCJvws"
  lengths = List.filled_by(40, at => inline_picture(text, 1_000_000, shape_of(at + 1, at + 1)).size)
  expect not lengths.is_sorted()

  // The answer can only change at one of those lengths.
  var last = 1
  for allowance in lengths.flat_map(length => [length - 1, length]).sorted() {
    if allowance < min_allowance { continue }
    side = inline_size(text, allowance, shape_of(40, 40)).0
    expect side >= last and (side == 40 or lengths[side] > allowance)
    last = side
  }

  expect last == 40
}

test "a string keeps its size and its background together" {
  options = Options { ..keeping(cream), keep_size: true }
  text = box(teal, (_, _) => cream).encode(200, options)
  expect text.size <= 200 and size_of(text) == shape_of(400, 300)
  image = image_in(inline_picture(text, 2000))
  expect has_corners(image.pixels, image.width, cream)
  expect image.pixels == draw(text, image.width, image.height)

  cut = text[..text.size - 1]
  expect draw(cut, 400, 300) fails Damaged.truncated
  expect size_of(cut) fails Damaged.truncated
  expect inline_picture(cut, 2000) fails Damaged.truncated
}

test "the size then still takes just 7 characters from the picture" {
  (photo, length) = (product(40, 30), each(7, 13, 14, 64))
  options = keeping([255, 255, 255])
  plain = encode(photo, 40, 30, length, options)
  sized = encode(photo, 40, 30, length + 7, Options { ..options, keep_size: true })
  expect format.read(sized).picture == format.read(plain).picture
  expect format.read(sized).picture.has_backdrop
}

data Area { left: Int, right: Int, top: Int, bottom: Int }

fn Area.has(self, column: Int, row: Int) -> Bool {
  @left <= column < @right and @top <= row < @bottom
}

fn photo_of(width: Int, height: Int, color_at: fn(Int, Int) -> Rgb) -> List<u8> {
  var pixels = List<u8>()
  for at in 0..width * height { pixels.extend(color_at(at % width, at / width)) }
  pixels
}

test "a rod shows in a wide photo, and in a tall one" {
  (width, height, rod) = each(
    (1200, 200, Area { left: 240, right: 960, top: 70, bottom: 74 }),
    (200, 1200, Area { left: 70, right: 74, top: 240, bottom: 960 }),
  )
  photo = photo_of(width, height, (column, row) => if rod.has(column, row) { teal } else { white })
  drawing = draw(encode(photo, width, height, 200), width, height)
  var error = 0, bare_error = 0
  for at in 0..width * height {
    if not rod.has(at % width, at / width) { continue }
    for channel, wanted in teal {
      error += (Int(drawing[4 * at + channel]) - wanted).pow(2)
      bare_error += (255 - Int(wanted)).pow(2)
    }
  }

  expect 2 * error <= bare_error
}
