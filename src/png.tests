import codec
import ./plain_png { Image }
import ./samples { noise }

// With few values, the neighbors often tie.
fn opaque_noise(width: Side, height: Side, values: Int, seed: u32) -> List<u8> {
  var pixels = noise(4 * width * height, seed).map(byte => u8(byte % values))
  for pixel in 0..width * height { pixels[4 * pixel + 3] = 255 }
  pixels
}

// Python's zlib gave the stream and the checksums.
test "a file of one pixel, worked by hand" {
  expect codec.hex(encode([99, 107, 123, 255], 1, 1))
    == "89504e470d0a1a0a"
      + "0000000d4948445200000001000000010802000000907753de"
      + "0000000c49444154789c6349ceae0600028e014e942ac545"
      + "0000000049454e44ae426082"
}

type SmallSide = Int where 1 <= it <= 12

test "the pixels read back as they were" (width: SmallSide, height: SmallSide, seed: u32) {
  pixels = opaque_noise(width, height, each(4, 256), seed)
  expect plain_png.read(encode(pixels, width, height)) == Image { width, height, pixels }
}

test "the pixels read back at the longest sides" {
  (width, height) = each((1, max_side), (max_side, 1), (max_side, max_side))
  pixels = opaque_noise(width, height, each(1, 4, 256), 1)
  expect plain_png.read(encode(pixels, width, height)) == Image { width, height, pixels }
}
