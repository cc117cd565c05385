// A plain reader of opaque PNG files, from the standard. It shares no code with the package.

import ./plain_inflate { inflate }

// The pixels have a red, a green, a blue and an alpha byte, as `draw` gives them.
pub data Image { width: Int, height: Int, pixels: List<u8> }

fn number(bytes: [u8]) -> Int { Int(bytes.be32(0) else panic("the file is cut short")) }

fn checksum(bytes: [u8]) -> Int {
  var crc: u32 = 0xffff_ffff
  for byte in bytes {
    crc ^= u32(byte)
    for _ in 0..8 { crc = (crc >> 1) ^ ((crc & 1) * 0xedb8_8320) }
  }

  ~crc
}

fn chunk(file: [u8], edit at: Int, kind: Str) -> List<u8> {
  checked = file[at + 4..][..4 + number(file[at..])]
  at += 8 + checked.size
  expect checked.starts_with(kind) and number(file[at - 4..]) == checksum(checked)
  checked[4..]
}

// Fails the test if the file isn't valid.
pub fn read(file: [u8]) -> Image {
  expect file[..8] == [137, 80, 78, 71, 13, 10, 26, 10]
  var at = 8
  header = chunk(file, edit at, "IHDR")
  rows = inflate(chunk(file, edit at, "IDAT"))
  end = chunk(file, edit at, "IEND")
  expect end.is_empty() and at == file.size

  (width, height) = (number(header), number(header[4..]))
  expect header[8..] == [8, 2, 0, 0, 0] and width > 0 and height > 0
  expect rows.size == height * (1 + 3 * width)
  var pixels = List<u8>(), above = List.filled(3 + 3 * width, 0)
  for row in rows.chunks(1 + 3 * width) {
    var line: List<Int> = [0, 0, 0]
    for index, byte in row[1..] {
      line.push((byte + guess(row[0], line[index], above[index + 3], above[index])) % 256)
      pixels.push(u8(line[index + 3]))
      if index % 3 == 2 { pixels.push(255) }
    }

    above = line
  }

  Image { width, height, pixels }
}

fn guess(filter: u8, a: Int, b: Int, c: Int) -> Int {
  (pa, pb, pc) = ((b - c).abs(), (a - c).abs(), (a + b - 2 * c).abs())
  nearest = if pa <= pb and pa <= pc { a } else if pb <= pc { b } else { c }
  [0, a, b, (a + b) / 2, nearest][filter]
}
