import ./photo { Photo }
import ./plain_palette
import ./samples { noise }
import ./thumbnail { ThumbnailSide }

fn thumbnail_of(pixels: [u8]) -> Thumbnail {
  Thumbnail.of(
    Photo { pixels, width: pixels.size / 3, height: 1, channels: 3 },
    [0, 0, 0],
    pixels.size / 3,
    1,
  )
}

test "one color is the photo's mean" {
  expect choose(thumbnail_of([0, 255, 0, 255, 255, 0]), 1) == [[123, 255, 0]]
}

test "a small product on a white background gets its own colors" {
  pixels = List.filled(3 * 97, u8(255)) + [255, 0, 0, 0, 0, 255, 0, 0, 0]
  expect choose(thumbnail_of(pixels), 4).sorted()
    == [[0, 0, 0], [0, 0, 255], [255, 0, 0], [255, 255, 255]]
}

// With only two colors, both can go to the backdrop if the odd pixel is the first.
test "no pixel is overlooked, wherever it is in a thumbnail of any size" (
  width: ThumbnailSide,
  height: ThumbnailSide,
  place: u32,
) {
  var pixels = List.filled(3 * width * height, u8(255))
  pixels[3 * (place % (width * height)) + 1] = 0
  thumbnail = Thumbnail.of(Photo { pixels, width, height, channels: 3 }, [0, 0, 0], width, height)
  expect choose(thumbnail, 4).any(color => color[1] < color[0])
}

test "a palette can be larger than the photo needs" {
  expect choose(thumbnail_of([255, 0, 0]), 128).has([255, 0, 0])
}

test "every color survives being quantized again" {
  for level in 0..=max_level {
    value = brightness(u8(level))
    expect quantize([value; 3]) == [value; 3]
  }
}

type SmallSide = Int where 1 <= it <= 20

// Few levels make samples tie.
test "the palette is the plain version's" (
  width: SmallSide,
  height: SmallSide,
  size: SmallSide,
  has_few_levels: Bool,
  seed: u32,
  backdrops: List<Color>,
) {
  pixels =
    noise(3 * width * height, seed).map(value => if has_few_levels { value & 0xc0 } else { value })
  thumbnail = Thumbnail.of(Photo { pixels, width, height, channels: 3 }, [0, 0, 0], width, height)
  exact = backdrops.first_items(min(size, 3))
  palette = choose(thumbnail, size, exact)
  expect palette == plain_palette.choose(thumbnail, size, exact)
  rgb = thumbnail.color_at(0, 0)
  expect nearest(palette, rgb) == plain_palette.nearest(palette, rgb)
}

test "the palette is the plain version's for a thumbnail that has more pixels than samples" {
  (width, height) = each((45, 45), (32, 189), (153, 156), (189, 189))
  photo = Photo { pixels: noise(3 * 40 * 50, 1), width: 40, height: 50, channels: 3 }
  thumbnail = Thumbnail.of(photo, [0, 0, 0], width, height)
  expect choose(thumbnail, 8) == plain_palette.choose(thumbnail, 8)
}
