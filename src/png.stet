// Writes a small drawing as a PNG file, with eight bits each of red, green and blue.

import ./zlib

pub const max_side = 128

pub type Side = Int where 1 <= it <= max_side

const signature: [u8; 8] = [0x89, 'P', 'N', 'G', '\r', '\n', 0x1a, '\n']
const paeth_filter = 4

// The pixels are as `draw` gives them. They're all opaque, so their alpha is left out.
pub fn encode(pixels: [u8], width: Side, height: Side) -> List<u8> {
  require pixels.size == 4 * width * height
  claim never panics
  claim terminates
  claim result.size <= 68 + height * (1 + 3 * width)

  var header = List<u8>()
  header.put_be32(u32(width))
  header.put_be32(u32(height))

  // Eight bits a channel, RGB, the only methods of compressing and filtering, and no interlacing.
  header.extend([8, 2, 0, 0, 0])

  var file = List<u8>()
  file.extend(signature)
  put_chunk(edit file, "IHDR", header)
  put_chunk(edit file, "IDAT", zlib.compress(filtered(pixels, width, height)))
  put_chunk(edit file, "IEND", [])
  file
}

fn put_chunk(edit file: List<u8>, kind: [u8], contents: [u8]) {
  require file.size <= 1 << 20, kind.size == 4, contents.size <= 1 << 20
  claim file.size == old file.size + 12 + contents.size

  file.put_be32(u32(contents.size))
  file.extend(kind)
  file.extend(contents)
  file.put_be32(crc32(file.last_items(kind.size + contents.size)))
}

// std's is faster, but its tables would add 23 KB to the module that pages load.
fn crc32(bytes: [u8]) -> u32 {
  var crc: u32 = 0xffff_ffff
  for byte in bytes { crc = (crc >> 8) ^ crc_table[u8.wrap(crc) ^ byte] }
  ~crc
}

const crc_table = List.filled_by(256, byte => {
  var crc = u32(byte)
  for _ in 0..8 {
    crc = if crc & 1 == 1 { (crc >> 1) ^ 0xedb8_8320 } else { crc >> 1 }
  }

  crc
})

// Replaces each byte with its difference from a guess, which is small and regular inside a blend.
// Choosing among PNG's five filters for each row would save only about 1% more.
fn filtered(pixels: [u8], width: Side, height: Side) -> List<u8> {
  require pixels.size == 4 * width * height
  claim result.size == height * (1 + 3 * width)

  var rows = List<u8>()
  for row in 0..height {
    rows.push(paeth_filter)
    for column in 0..width {
      invariant rows.size == row * (1 + 3 * width) + 1 + 3 * column

      for channel in 0..3 {
        at = 4 * (row * width + column) + channel
        left = if column > 0 { pixels[at - 4] } else { 0 }
        above = if row > 0 { pixels[at - 4 * width] } else { 0 }
        corner = if row > 0 and column > 0 { pixels[at - 4 * width - 4] } else { 0 }
        rows.push(pixels[at] -% paeth(left, above, corner))
      }
    }
  }

  rows
}

// The neighbor that's closest to the plane through all three. Readers break ties in this order.
fn paeth(left: u8, above: u8, corner: u8) -> u8 {
  plane = Int(left) + above - corner
  (to_left, to_above, to_corner) =
    ((plane - left).abs(), (plane - above).abs(), (plane - corner).abs())
  if to_left <= min(to_above, to_corner) { return left }
  if to_above <= to_corner { above } else { corner }
}
