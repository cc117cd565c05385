fn expect_start_fits(max_length: Size) {
  for has_background in [false, true] {
    picture = blank_picture(max_length, has_background)
    text = format.write(picture)
    expect text.size <= max_length
    expect format.read(text).picture == picture
  }
}

test "every short length has a start that fits" {
  for max_length in min_length..=400 { expect_start_fits(max_length) }
}

test "any length has a start that fits" (extra: u16) { expect_start_fits(min_length + extra) }

test "the grid gets finer with the length, and is finest by 200" {
  expect blank_picture(64, false).grid == Grid { across: 34, down: 34 }
  expect blank_picture(200, false).grid == Grid { across: 63, down: 63 }
}

test "an ample length has a point at every place" {
  expect blank_picture(ample_length, false).points.size == 64 * 64
}
