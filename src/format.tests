import ./picture { ShadeBits }
import ./samples { Percent, SmallGrid, random_picture }

test "the format, worked by hand" {
  corners = [(0, 0, 0), (2, 0, 1), (0, 1, 1), (2, 1, 0)]
  picture = Picture {
    grid: Grid { across: 2, down: 1 },
    shade_bits: 1,
    palette: [[255, 0, 0], [0, 0, 8]],
    points: corners.map(((x, y, shade)) => Point { x: u8(x), y: u8(y), shade: u8(shade) }),
  }

  // Header   000 001 000010 000001 000
  // Palette  11111 00000 00000, 00000 00000 00001
  // Points   0, 10 1, 0 1, 10 0
  expect write(picture) == "BCBHwAAAKs"
  expect read("BCBHwAAAKs") == Contents { picture, photo_size: none }

  // Version  001
  // Size     00000000010010101111 00000000001110000011, and then the rest as above
  photo_size = Shape { width: 1200, height: 900 }
  expect write(picture, photo_size) == "IAleAHBkIEfAAAAqw"
  expect read("IAleAHBkIEfAAAAqw") == Contents { picture, photo_size }

  // Header   010 001 000010 000001 000, or 011 and then the size
  // Palette  11111010 11110111 11110000, 00000 00000 00001
  on_cream = Picture { ..picture, palette: [[250, 247, 240], [0, 0, 8]], has_background: true }
  expect write(on_cream) == "RCBH17-AABVg"
  expect read("RCBH17-AABVg") == Contents { picture: on_cream, photo_size: none }
  expect write(on_cream, photo_size) == "YAleAHBkIEfXv4AAFWA"
  expect read("YAleAHBkIEfXv4AAFWA") == Contents { picture: on_cream, photo_size }
}

// Header   010 000 000
// Palette  11111010 11110111 11110000
// Points   0, 0, 0
test "a kept background by itself has no grid" {
  picture = random_picture(one_cell, 0, 0, 1, [250, 247, 240])
  expect write(picture) == "QH17-A"
  expect read("QH17-A") == Contents { picture, photo_size: none }
}

test "a picture reads back as it was written" (
  grid: Grid,
  shade_bits: ShadeBits,
  percent: Percent,
  seed: u32,
  photo_size: Shape?,
  background: Color?,
) {
  picture = random_picture(grid, shade_bits, percent, seed, background)
  expect write(picture).size == length_of(picture)
  expect read(write(picture, photo_size)) == Contents { picture, photo_size }
}

test "the largest grid reads back, both empty and full" {
  picture = random_picture(Grid { across: 63, down: 63 }, 7, each(0, 100), 1)
  expect read(write(picture)) == Contents { picture, photo_size: none }
}

test "a string that's cut short anywhere is refused" {
  photo_size: Shape? = each(none, Shape { width: 1200, height: 900 })
  background: Color? = each(none, some([250, 247, 240]))
  text =
    write(random_picture(Grid { across: 12, down: 9 }, each(0, 3), 20, 1, background), photo_size)
  for size in 0..text.size { expect read(text[..size]) fails :truncated }
}

test "a refusal says what's wrong" {
  expect read("BCB HwAAAKs") fails :bad_character(3)
  expect read("{each("h", "p", "x", "5")}CBHwAAAKs") fails :unknown_version  // 4 to 7.
  expect read("BCBHwAAAKsA") fails :trailing_data
  expect read("BABHwAAAKs") fails :bad_grid  // There are no cells across.
  expect read("BCBHwAAAL_") fails :bad_grid  // The first gap runs past the end.
  expect read("BCBHwAAALQ") fails :bad_grid  // It skips the top right corner.
  expect read("BCBHwAAALw") fails :bad_grid  // It skips two corners.
}

test "padding has to be zeros" {
  expect read("ABBAAAA") succeeds
  expect read("ABBAAAB") fails :trailing_data
}

test "a string that's said to be full has no room for a point anywhere" (
  grid: SmallGrid,
  shade_bits: ShadeBits,
  percent: Percent,
  seed: u32,
  background: Color?,
) {
  picture = random_picture(grid, shade_bits, percent, seed, background)
  for place in 0..picture.grid.places() {
    point = picture.grid.point_at(place, 0)
    if picture.is_free(point) {
      expect may_fit_another(picture, write(picture.after(:add(point))).size)
    }
  }

  expect not may_fit_another(picture, length_of(picture) - 1)
}
