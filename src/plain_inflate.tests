// A plain reader of zlib streams, from RFC 1950 and 1951. It shares no code with the package, and
// is as strict as zlib is.

const length_bases = [
  3, 4, 5, 6, 7, 8, 9, 10, 11, 13, 15, 17, 19, 23, 27, 31, 35, 43, 51, 59, 67, 83, 99, 115, 131,
  163, 195, 227, 258,
]

const length_extras = [
  0, 0, 0, 0, 0, 0, 0, 0, 1, 1, 1, 1, 2, 2, 2, 2, 3, 3, 3, 3, 4, 4, 4, 4, 5, 5, 5, 5, 0,
]

const distance_bases = [
  1, 2, 3, 4, 5, 7, 9, 13, 17, 25, 33, 49, 65, 97, 129, 193, 257, 385, 513, 769, 1025, 1537, 2049,
  3073, 4097, 6145, 8193, 12_289, 16_385, 24_577,
]

type Input { bytes: [u8], position: Int }

fn Input.next(edit self, width: Int) -> Int {
  var number = 0
  for shift in 0..width {
    number += ((Int(@bytes[@position / 8]) >> (@position % 8)) & 1) << shift
    @position += 1
  }

  number
}

// For each length, the symbols that have it.
data Code { by_length: List<List<Int>> }

fn Code.new(lengths: [Int]) -> Code {
  expect lengths.sum(length => if length == 0 { 0 } else { 1 << (15 - length) }) == 1 << 15
  var by_length = List.filled(16, List<Int>())
  for symbol, length in lengths { by_length[length].push(symbol) }
  Code { by_length }
}

fn Input.symbol(edit self, code: Code) -> Int {
  var rank = 0
  for symbols in code.by_length[1..] {
    rank = 2 * rank + @next(1)
    if rank < symbols.size { return symbols[rank] }
    rank -= symbols.size
  }

  panic("a complete code has a symbol for any bits")
}

fn Input.dynamic_codes(edit self) -> (Code, Code) {
  main_count = 257 + @next(5)
  distance_count = 1 + @next(5)
  listed = 4 + @next(4)
  expect main_count <= 286 and distance_count <= 30
  var header = [0; 19], lengths = List<Int>()
  for symbol in [16, 17, 18, 0, 8, 7, 9, 6, 10, 5, 11, 4, 12, 3, 13, 2, 14, 1, 15][..listed] {
    header[symbol] = @next(3)
  }

  code = Code(header)
  while lengths.size < main_count + distance_count {
    match @symbol(code) {
      16 => lengths.grow_by(3 + @next(2), lengths[lengths.size - 1])
      17 => lengths.grow_by(3 + @next(3), 0)
      18 => lengths.grow_by(11 + @next(7), 0)
      length => lengths.push(length)
    }
  }

  expect lengths.size == main_count + distance_count
  (Code(lengths[..main_count]), Code(lengths[main_count..]))
}

fn fixed_codes() -> (Code, Code) {
  main = List.filled(144, 8) + List.filled(112, 9) + List.filled(24, 7) + List.filled(8, 8)
  (Code(main), Code(List.filled(32, 5)))
}

fn Input.block(edit self, edit bytes: List<u8>) {
  kind = @next(2)
  expect kind < 3
  if kind == 0 {
    @position = @position.round_up(8)
    size = @next(16)
    expect size + @next(16) == 65_535
    for _ in 0..size { bytes.push(u8(@next(8))) }
    return
  }

  (main, distances) = if kind == 1 { fixed_codes() } else { @dynamic_codes() }
  loop {
    symbol = @symbol(main)
    if symbol == 256 { return }
    if symbol < 256 {
      bytes.push(u8(symbol))
      continue
    }

    length = length_bases[symbol - 257] + @next(length_extras[symbol - 257])
    expect (length == 258) == (symbol == 285)
    range = @symbol(distances)
    distance = distance_bases[range] + @next(max(range / 2 - 1, 0))
    for _ in 0..length { bytes.push(bytes[bytes.size - distance]) }
  }
}

// Fails the test if the stream isn't valid.
pub fn inflate(stream: [u8]) -> List<u8> {
  expect stream[0] == 0x78 and (256 * Int(stream[0]) + stream[1]) % 31 == 0 and stream[1] & 32 == 0
  var input = Input { bytes: stream, position: 16 }, bytes = List<u8>(), is_last = false
  while not is_last {
    is_last = input.next(1) == 1
    input.block(edit bytes)
  }

  var low: u32 = 1, high: u32 = 0
  for byte in bytes {
    low = (low + u32(byte)) % 65_521
    high = (high + low) % 65_521
  }

  expect stream[input.position.ceil_div(8)..] == ((high << 16) | low).be_bytes()
  bytes
}
