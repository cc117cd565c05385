const shapes = [(1, 1), (4, 3), (2, 3), (20, 1), (1, 20), (1 << 20, 1), (1, 1 << 20)]

fn expect_start_fits(width: Side, height: Side, max_length: Size) {
  for has_backdrop in [false, true] {
    picture = blank_picture(width, height, max_length, has_backdrop)
    text = format.write(picture)
    expect text.size <= max_length
    expect format.read(text).picture == picture
  }
}

test "every short length has a start that fits, whatever the photo's shape" {
  for (width, height) in shapes {
    for max_length in min_length..=400 { expect_start_fits(width, height, max_length) }
  }
}

test "so does any other length" (width: Side, height: Side, extra: u16) {
  expect_start_fits(width, height, min_length + extra)
}

test "the grid has the photo's shape" {
  expect blank_picture(800, 800, 200, false).grid == Grid { across: 51, down: 52 }
  expect blank_picture(1200, 600, 100, false).grid == Grid { across: 52, down: 25 }
}

test "an ample length has a point at every place" {
  expect blank_picture(800, 800, ample_length, false).points.size == 64 * 64
}

test "each point starts in the photo's color" {
  pixels: List<u8> = [255, 0, 0, 0, 0, 255]
  picture = first_draft(Photo { pixels, width: 2, height: 1, channels: 3 }, [0, 0, 0], 20).picture
  for point in picture.points {
    if point.x == 0 { expect picture.palette[point.shade] == [255, 0, 0] }
    if point.x == picture.grid.across { expect picture.palette[point.shade] == [0, 0, 255] }
  }
}
