import ./samples { noise }

type SmallSide = Int where 1 <= it <= 50

// The photo's row or column for each of a box's slices.
fn plain_box(index: Int, count: Int, photo_count: Int) -> List<Int> {
  if 2 * photo_count <= count { return [(2 * index + 1) * photo_count / (2 * count)] }
  var cuts = 1
  while cuts * photo_count < 4 * count { cuts *= 2 }
  edges = [index, index + 1].map(edge => (2 * edge * cuts * photo_count + count) / (2 * count))
  List.filled_by(edges[1] - edges[0], slice => (edges[0] + slice) / cuts)
}

fn plain_mean(photo: Photo, rows: [Int], columns: [Int], channel: Int, behind: u8) -> Int {
  var total = 0, count = 0
  for row in rows {
    for column in columns {
      pixel = photo.pixels.chunk(row * photo.width + column, photo.channels)
      alpha = Int(pixel.get(3) else 255)
      total += (pixel[channel] * alpha + behind * (255 - alpha) + 127) / 255
      count += 1
    }
  }

  (total + count / 2) / count
}

fn expect_plain_means(photo: Photo, width: Side, height: Side, background: Color) {
  var pixels = List.filled(width * height, u32(0))
  photo.shrink_into(edit pixels, width, background)
  for index, pixel in pixels {
    rows = plain_box(index / width, height, photo.height)
    columns = plain_box(index % width, width, photo.width)
    expect pixel >> 24 == 0
    for channel, behind in background {
      expect pixel.le_bytes()[channel] == plain_mean(photo, rows, columns, channel, behind)
    }
  }
}

test "a photo shrinks or stretches to the plain means" (
  sides: [SmallSide; 4],
  has_alpha: Bool,
  background: Color,
  seed: u32,
) {
  channels = 3 + Int(has_alpha)
  pixels = noise(channels * sides[0] * sides[1], seed)
  photo = Photo { pixels, width: sides[0], height: sides[1], channels }
  expect_plain_means(photo, sides[2], sides[3], background)
}

test "a tall box of white doesn't wrap its sums" {
  channels = each(3, 4)
  height = each(256, 257, 258, 600)
  pixels = List.filled(channels * 23 * height, u8(255))
  expect_plain_means(Photo { pixels, width: 23, height, channels }, 2, 1, [0, 0, 0])
}

test "a thin line counts for about as much wherever it is" {
  height = each(100, 200, 300)
  for line in 0..height {
    pixels = List.filled_by(3 * height, at => if at / 3 == line { u8(255) } else { 0 })
    var small = List.filled(189, u32(0))
    Photo { pixels, width: 1, height, channels: 3 }.shrink_into(edit small, 1, [0, 0, 0])
    percent = 100 * small.sum(pixel => Int(pixel & 255)) * height / (255 * 189)
    expect 80 <= percent <= 120
  }
}

test "pixels are counted by the color that they show" (
  width: SmallSide,
  has_alpha: Bool,
  background: Color,
  seed: u32,
) {
  channels = 3 + Int(has_alpha)
  photo = Photo { pixels: noise(channels * width, seed), width, height: 1, channels }
  var count = 0
  for column in 0..width {
    shown = [0, 1, 2].map(channel => plain_mean(photo, [0], [column], channel, background[channel]))
    count += Int(shown.is_sorted())
  }

  expect photo.has_at_least(count, background, rgb => rgb.is_sorted())
  expect not photo.has_at_least(count + 1, background, rgb => rgb.is_sorted())
}

test "pixels are counted in a photo whose batches have several blocks" {
  (width, channels) = (batches * block_pixels + 999, each(3, 4))
  photo = Photo { pixels: List.filled(channels * width, u8(255)), width, height: 1, channels }
  expect photo.has_at_least(width, [0; 3], rgb => rgb == [255; 3])
  expect not photo.has_at_least(width + 1, [0; 3], rgb => rgb == [255; 3])
}
