// Writes BMP, the simplest picture file that browsers show.

import ./ppm { Image }

const header_size = 54

pub fn encode(image: Image) -> List<u8> {
  row_size = (3 * image.width).round_up(4)
  var file = concat(["BM"])
  for number in [
    header_size + row_size * image.height,
    0,
    header_size,
    40,
    image.width,
    image.height,
  ] {
    file.put_le32(u32(number))
  }

  // There's one plane, with 24 bits a pixel. The rest of the header can be zeros.
  file.put_le16(1)
  file.put_le16(24)
  file.grow_to(header_size, 0)

  // The rows go from the bottom up, with blue first.
  for row in reverse 0..image.height {
    for rgb in image.pixels.chunk(row, 3 * image.width).chunks(3) {
      file.extend([rgb[2], rgb[1], rgb[0]])
    }

    file.grow_by(row_size - 3 * image.width, 0)
  }

  file
}
