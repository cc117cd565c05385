import ./src/picture { Grid }
import ./src/samples { random_picture }

const alphabet = "ABCDEFGHIJKLMNOPQRSTUVWXYZabcdefghijklmnopqrstuvwxyz0123456789-_"

fn is_opaque(pixels: [u8]) -> Bool { pixels.chunks(4).all(pixel => pixel[3] == 255) }

// The top left and bottom right corners are red (255, 0, 0), and the others nearly black (0, 0, 8).
test "a drawing, worked by hand" {
  expect draw("BCBHwAAAKs", 1, 1) == [255, 0, 0, 255]
  expect draw("BCBHwAAAKs", 2, 1) == [191, 0, 2, 255, 191, 0, 2, 255]
}

test "a size that's out of range is refused" {
  bad = each(0, -1, max_side + 1, Int.max_value())
  expect draw("BCBHwAAAKs", bad, 1) fails BadSize { .. }
  expect draw("BCBHwAAAKs", 1, bad) fails BadSize { .. }
}

test "a string with any one character changed is refused, or draws a whole picture" {
  text = format.write(random_picture(Grid { across: 9, down: 7 }, 2, 25, 1))
  var drawn = 0
  for at in 0..text.size {
    for c in alphabet.chars {
      pixels = draw("{text[..at]}{c}{text[at + 1..]}", 11, 9) catch Damaged(_) { continue }
      expect is_opaque(pixels)
      drawn += 1
    }
  }

  expect text.size < drawn < 64 * text.size
}
