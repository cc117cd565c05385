import ./src/photo { Rgb }
import ./src/picture { Grid }
import ./src/samples { noise, random_picture }
import ./src/version_0
import ./tests/helpers { FewPoints, ShortLength, SmallSide, alphabet, is_opaque }
import ./tests/photos { cream, teal, white }

test "a string with any one character changed is refused, or draws a whole picture" {
  backdrop: Rgb? = each(none, cream)
  text = format.write(random_picture(Grid { across: 9, down: 7 }, 2, 25, 1, backdrop))
  var drawn = 0
  for at in 0..text.size {
    for c in alphabet.chars {
      pixels = draw("{text[..at]}{c}{text[at + 1..]}", 11, 9) catch Damaged(_) { continue }
      expect is_opaque(pixels)
      drawn += 1
    }
  }

  expect text.size < drawn < 64 * text.size
}

type DrawnSide = Int where 1 <= it <= 40

// The second decoder also expects each pixel's center to be in exactly one triangle.
test "a string draws what version 0 says" (
  grid: Grid,
  point_count: FewPoints,
  seed: u32,
  width: DrawnSide,
  height: DrawnSide,
) {
  text = version_0.random_string(grid.across, grid.down, point_count, seed)
  expect version_0.draw(text, width, height) == draw(text, width, height)
}

// A full grid has ties on every circle, and small sizes put centers right on edges and points.
test "it does at every small size" {
  text = version_0.random_string(4, 3, each(0, 8, 20), 2)
  for width in 1..=12 {
    for height in 1..=9 {
      expect version_0.draw(text, width, height) == draw(text, width, height)
    }
  }
}

test "a string with a changed character is refused or drawn just as version 0 says" {
  text = version_0.random_string(5, 4, 6, 3)
  for at in 0..text.size {
    for c in "ABCEIQg_".chars {
      changed = "{text[..at]}{c}{text[at + 1..]}"
      drawn: List<u8>? = draw(changed, 5, 3) catch Damaged(_) { none }
      expect drawn == version_0.draw(changed, 5, 3)
    }
  }
}

// A red disk with a dark blue square in it, on white.
fn product(width: Int, height: Int) -> List<u8> {
  var pixels = List<u8>()
  for row in 0..height {
    for column in 0..width {
      x = 200 * column / width - 100
      y = 200 * row / height - 100
      if 0 < x < 40 and -40 < y < 10 {
        pixels.extend([20, 30, 120])
      } else if x * x + y * y < 70 * 70 {
        pixels.extend([220, 40, 30])
      } else {
        pixels.extend([255, 255, 255])
      }
    }
  }

  pixels
}

// The root of the mean squared difference in a channel, at the photo's own size.
fn typical_miss(text: Str, photo: [u8], width: Int, height: Int) -> Int {
  drawing = draw(text, width, height)
  var total = 0
  for at, wanted in photo { total += (Int(drawing[at / 3 * 4 + at % 3]) - wanted).pow(2) }
  (total / photo.size).isqrt()
}

test "any photo gets a safe string that fits and draws" (
  width: SmallSide,
  height: SmallSide,
  has_alpha: Bool,
  max_length: ShortLength,
  seed: u32,
  background: Rgb,
  keep_background: Bool,
) {
  pixels = noise((3 + Int(has_alpha)) * width * height, seed)
  text =
    encode(pixels, width, height, max_length, Options { background, rounds: 1, keep_background })
  expect text.size <= max_length and text.bytes.all(c => alphabet.has(c))
  expect is_opaque(draw(text, 7, 5))
}

test "a longer string is closer to the photo, and is used up" {
  photo = product(120, 90)
  var misses = List<Int>()
  for max_length in [7, 30, 80, 200] {
    text = encode(photo, 120, 90, max_length, Options { rounds: 3 })
    expect max_length - 2 <= text.size <= max_length
    misses.push(typical_miss(text, photo, 120, 90))
  }

  expect misses[0] > misses[1] > misses[2] > misses[3]
  expect misses[2] <= 22 and misses[3] <= 16
}

test "more rounds get closer to the photo" {
  photo = product(120, 90)
  misses = [0, 1, 4].map(
    rounds => typical_miss(
      encode(photo, 120, 90, 80, Options { rounds: u16(rounds) }),
      photo,
      120,
      90,
    )
  )
  expect misses[0] > misses[1] > misses[2]
}

// Neither pencil is under one of the points that the search starts from.
test "a red pencil on a plain backdrop shows" {
  (backdrop, left, right) = each((255, 100, 103), (245, 101, 103))
  photo = List.filled_by(3 * 200 * 200, at => {
    is_pencil = left <= at / 3 % 200 < right and 20 <= at / 3 / 200 < 180
    u8(if is_pencil { [220, 30, 30][at % 3] } else { backdrop })
  })

  middle = draw(encode(photo, 200, 200, 200), 200, 200).chunk(100 * 200 + 102, 4)
  expect Int(middle[0]) - middle[1] >= 40
}

test "the same photo gets the same string, with or without an alpha channel" {
  photo = product(30, 20)
  with_alpha = List.filled_by(4 * 30 * 20, at => if at % 4 == 3 {
    u8(255)
  } else {
    photo[at / 4 * 3 + at % 4]
  })

  expect encode(photo, 30, 20, 40) == encode(with_alpha, 30, 20, 40)
}

test "a transparent photo shows the background, which is white unless it's chosen" {
  expect draw(encode([9, 9, 9, 0], 1, 1, 20), 1, 1) == [255, 255, 255, 255]
  on_blue = encode([9, 9, 9, 0], 1, 1, 20, Options { background: [0, 0, 255] })
  expect draw(on_blue, 1, 1) == [0, 0, 255, 255]
}

test "there's no limit on the length that can be asked for" {
  text = encode(product(16, 16), 16, 16, Int.max_value(), Options { rounds: 0 })
  expect is_opaque(draw(text, 70, 70))
}

data Area { left: Int, right: Int, top: Int, bottom: Int }

fn Area.has(self, column: Int, row: Int) -> Bool {
  @left <= column < @right and @top <= row < @bottom
}

fn photo_of(width: Int, height: Int, color_at: fn(Int, Int) -> Rgb) -> List<u8> {
  var pixels = List<u8>()
  for at in 0..width * height { pixels.extend(color_at(at % width, at / width)) }
  pixels
}

test "a rod shows in a wide photo, and in a tall one" {
  (width, height, rod) = each(
    (1200, 200, Area { left: 240, right: 960, top: 70, bottom: 74 }),
    (200, 1200, Area { left: 70, right: 74, top: 240, bottom: 960 }),
  )
  photo = photo_of(width, height, (column, row) => if rod.has(column, row) { teal } else { white })
  drawing = draw(encode(photo, width, height, 200), width, height)
  var error = 0, bare_error = 0
  for at in 0..width * height {
    if not rod.has(at % width, at / width) { continue }
    for channel, wanted in teal {
      error += (Int(drawing[4 * at + channel]) - wanted).pow(2)
      bare_error += (255 - Int(wanted)).pow(2)
    }
  }

  expect 2 * error <= bare_error
}
