import ./samples { noise }

type SmallSide = Int where 1 <= it <= 50

fn plain_box(index: Int, count: Int, photo_count: Int) -> (Int, Int) {
  nearest = (2 * index + 1) * photo_count / (2 * count)
  if photo_count < count { return (nearest, nearest + 1) }
  (index * photo_count / count, (index + 1) * photo_count / count)
}

fn plain_mean(
  photo: Photo,
  rows: (Int, Int),
  columns: (Int, Int),
  channel: Int,
  behind: u8,
) -> Int {
  var total = 0, count = 0
  for row in rows.0..rows.1 {
    for column in columns.0..columns.1 {
      pixel = photo.pixels.chunk(row * photo.width + column, photo.channels)
      alpha = Int(pixel.get(3) else 255)
      total += (pixel[channel] * alpha + behind * (255 - alpha) + 127) / 255
      count += 1
    }
  }

  (total + count / 2) / count
}

fn expect_plain_means(photo: Photo, width: Side, height: Side, background: Rgb) {
  var pixels = List.filled(width * height, u32(0))
  photo.shrink_into(edit pixels, width, background)
  for index, pixel in pixels {
    rows = plain_box(index / width, height, photo.height)
    columns = plain_box(index % width, width, photo.width)
    expect pixel >> 24 == 0
    for channel, behind in background {
      expect pixel.le_bytes()[channel] == plain_mean(photo, rows, columns, channel, behind)
    }
  }
}

test "a photo shrinks or stretches to the plain means" (
  sides: [SmallSide; 4],
  has_alpha: Bool,
  background: Rgb,
  seed: u32,
) {
  channels = 3 + Int(has_alpha)
  pixels = noise(channels * sides[0] * sides[1], seed)
  photo = Photo { pixels, width: sides[0], height: sides[1], channels }
  expect_plain_means(photo, sides[2], sides[3], background)
}

test "a tall box of white doesn't wrap its sums" {
  channels = each(3, 4)
  height = each(256, 257, 258, 600)
  pixels = List.filled(channels * 23 * height, u8(255))
  expect_plain_means(Photo { pixels, width: 23, height, channels }, 2, 1, [0, 0, 0])
}
