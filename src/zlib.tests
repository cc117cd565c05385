import codec
import ./plain_inflate { inflate }
import ./samples { noise }

fn block_kind(stream: [u8]) -> Int { (stream[2] >> 1) & 3 }

test "short inputs get the streams that zlib gives them" {
  expect codec.hex(compress("")) == "789c030000000001"
  expect codec.hex(compress("mug")) == "789ccb2d4d0700029b014a"
}

test "bytes read back as they were" (size: u8, seed: u32) {
  values: u8 = each(1, 3, 40, 255)
  bytes = noise(3 * Int(size), seed).map(byte => byte % values)
  expect inflate(compress(bytes)) == bytes
}

test "the shortest kind of block is used, up to the largest input" {
  (bytes, kind, most) = each(
    (noise(repeats.max_bytes, 1), 0, repeats.max_bytes + 11),
    (List.filled(300, u8(255)), 1, 13),
    (List.filled(repeats.max_bytes, u8(255)), 2, 90),
    (noise(repeats.max_bytes, 2).map(byte => byte % 16), 2, 38_600),  // As zlib's fastest.
  )
  stream = compress(bytes)
  expect block_kind(stream) == kind and stream.size <= most
  expect inflate(stream) == bytes
}

test "repeats of every length read back" {
  var bytes = List<u8>()
  for length in 3..=260 { bytes.grow_by(1 + length, u8.wrap(length)) }
  expect inflate(compress(bytes)) == bytes
}

test "repeats at both ends of every range of distances read back" {
  power = each(2..=15)
  edge = each(1 << power, 3 << (power - 2))
  distance = edge + each(0, 1)
  bytes = concat(["mug", List.filled(distance - 3, u8(0)), "mug"])
  expect inflate(compress(bytes)) == bytes
}
