// With the usual options, a photo gets a safe string that fits and looks like it.

import lowpoly { Options, draw, encode }
import ../src/picture { Color }
import ../src/samples { noise }
import ./helpers { ShortLength, SmallSide, alphabet, is_opaque }
import ./photos { Area, Photo, disk, photo_of, teal, white }

// The root of the mean squared difference in a channel, for an opaque photo at its own size.
fn typical_miss(text: Str, photo: Photo) -> Int {
  drawing = draw(text, photo.width, photo.height)
  var total = 0
  for at, wanted in photo.pixels { total += (Int(drawing[at / 3 * 4 + at % 3]) - wanted).pow(2) }
  (total / photo.pixels.size).isqrt()
}

test "any photo gets a safe string that fits and draws" (
  width: SmallSide,
  height: SmallSide,
  has_alpha: Bool,
  max_length: ShortLength,
  seed: u32,
  background: Color,
  keep_background: Bool,
) {
  pixels = noise((3 + Int(has_alpha)) * width * height, seed)
  text =
    encode(pixels, width, height, max_length, Options { background, rounds: 1, keep_background })
  expect text.size <= max_length and text.bytes.all(c => alphabet.has(c))
  expect is_opaque(draw(text, 7, 5))
}

test "there's no limit on the length that can be asked for" {
  text = disk(16, 16).encode(Int.max_value(), Options { rounds: 0 })
  expect is_opaque(draw(text, 70, 70))
}

test "a longer string is closer to the photo, and is used up" {
  photo = disk(120, 90)
  var misses = List<Int>()
  for max_length in [7, 30, 80, 200] {
    text = photo.encode(max_length, Options { rounds: 3 })
    expect max_length - 2 <= text.size <= max_length
    misses.push(typical_miss(text, photo))
  }

  expect misses[0] > misses[1] > misses[2] > misses[3]
  expect misses[2] <= 22 and misses[3] <= 16
}

test "more rounds of search get closer to the photo" {
  photo = disk(120, 90)
  texts = [0, 1, 4].map(rounds => photo.encode(80, Options { rounds: u16(rounds) }))
  misses = texts.map(text => typical_miss(text, photo))
  expect misses[0] > misses[1] > misses[2]
}

test "the same photo gets the same string, with or without an alpha channel" {
  photo = disk(30, 20)
  with_alpha = List.filled_by(4 * 30 * 20, at => if at % 4 == 3 {
    u8(255)
  } else {
    photo.pixels[at / 4 * 3 + at % 4]
  })

  expect photo.encode(40) == encode(with_alpha, 30, 20, 40)
}

test "a transparent photo shows the background, which is white unless it's chosen" {
  expect draw(encode([9, 9, 9, 0], 1, 1, 20), 1, 1) == [255, 255, 255, 255]
  on_blue = encode([9, 9, 9, 0], 1, 1, 20, Options { background: [0, 0, 255] })
  expect draw(on_blue, 1, 1) == [0, 0, 255, 255]
}

// Neither pencil is under one of the points that the search starts from.
test "a red pencil on a plain backdrop shows" {
  (backdrop, left) = each((white, 100), ([245, 245, 245], 101))
  pencil = Area { left, right: 103, top: 20, bottom: 180 }
  photo = photo_of(200, 200, (column, row) => {
    if pencil.has(column, row) { [220, 30, 30] } else { backdrop }
  })

  middle = photo.redrawn(200).chunk(100 * 200 + 102, 4)
  expect Int(middle[0]) - middle[1] >= 40
}

test "a rod shows in a wide photo, and in a tall one" {
  (width, height, rod) = each(
    (1200, 200, Area { left: 240, right: 960, top: 70, bottom: 74 }),
    (200, 1200, Area { left: 70, right: 74, top: 240, bottom: 960 }),
  )
  photo = photo_of(width, height, (column, row) => if rod.has(column, row) { teal } else { white })
  drawing = photo.redrawn(200)
  var error = 0, bare_error = 0
  for at in 0..width * height {
    if not rod.has(at % width, at / width) { continue }
    for channel, wanted in teal {
      error += (Int(drawing[4 * at + channel]) - wanted).pow(2)
      bare_error += (255 - Int(wanted)).pow(2)
    }
  }

  expect 2 * error <= bare_error
}
