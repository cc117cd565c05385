const gray: Color = [243, 243, 243]

// Each character is a pixel: gray, gray with the most noise or just more than that, or a product.
fn is_plain_in(rows: [Str], channels: Int) -> Bool {
  var pixels = List<u8>()
  for row in rows {
    for c in row.bytes {
      pixel: [u8; 4] = match c {
        '.' => if channels == 4 { [9, 9, 9, 0] } else { [243, 243, 243, 255] }
        '2' => [241, 245, 241, 255]
        '3' => [243, 243, 246, 255]
        else => [20, 120, 130, 255]
      }

      pixels.extend(pixel[..channels])
    }
  }

  is_plain(gray, Photo { pixels, width: rows[0].size, height: rows.size, channels }, gray)
}

test "a plain backdrop fills half of the rim, give or take two levels" {
  channels = each(3, 4)
  expect is_plain_in(["....", ".##2", "####", "####"], channels)
  expect not is_plain_in(["....", "...3", "#..#", "####"], channels)
  expect is_plain_in([".#"], channels) and is_plain_in([".", "#"], channels)
  expect not is_plain_in(["#.#"], channels) and not is_plain_in(["#", ".", "#"], channels)
}

test "a plain backdrop fills a quarter of the area" {
  channels = each(3, 4)
  var rows: List<Str> = ["........", ".######.", ".######.", ".######."]
  rows.grow_to(8, "########")
  expect not is_plain_in(rows, channels)
  rows[4] = "###.####"
  expect not is_plain_in(rows, channels)
  rows[4] = "###..###"
  expect is_plain_in(rows, channels)
}
