import ./samples { noise }

fn expand(found: [Token]) -> List<u8> {
  var bytes = List<u8>()
  for token in found {
    match token {
      :literal(byte) => bytes.push(byte)
      :repeat(repeat) => {
        for _ in 0..repeat.length { bytes.push(bytes[bytes.size - repeat.distance]) }
      }
    }
  }

  bytes
}

fn repeat_of(length: Int, distance: Int) -> Token { :repeat(Repeat { length, distance }) }

test "the tokens give the bytes back" (size: u8, seed: u32) {
  values: u8 = each(1, 2, 5, 255)
  bytes = noise(4 * Int(size), seed).map(byte => byte % values)
  expect expand(tokens(bytes)) == bytes
}

test "a run is a repeat of itself, in the longest pieces that are allowed" {
  expect tokens(List.filled(1 + 258 + 3, u8(7)))
    == [:literal(7), repeat_of(258, 1), repeat_of(3, 1)]
}

test "a repeat gives way to a longer one at the next place" {
  expect tokens("abc.bcde,abcde").last_items(2) == [:literal('a'), repeat_of(4, 6)]
}

test "a repeat may be 32,768 bytes back, and no further" {
  distance = each(32_768, 32_769)
  bytes = concat(["mug", List.filled(distance - 3, u8(0)), "mug"])
  expect tokens(bytes).last()
    == if distance == 32_768 { repeat_of(3, distance) } else { :literal('g') }
}
