// Finds the bytes that repeat earlier ones, within DEFLATE's limits.

// As much as one of DEFLATE's stored blocks can hold.
pub const max_bytes = 65_535

pub const min_length = 3
pub const max_length = 258
const max_distance = 32_768

// How many earlier places are compared with each one. More is slower, and gains little.
const places_tried = 32
const hash_bits = 12

// A copy of the bytes that start `distance` back. It may run on into its own first bytes.
pub data Repeat { length: Int, distance: Int }
  where min_length <= length <= max_length and 1 <= distance <= max_distance

pub type Token = literal(u8) | repeat(Repeat)

// Takes the longest repeat at each place, unless the next place has a longer one.
pub fn tokens(bytes: [u8]) -> List<Token> {
  require bytes.size <= max_bytes
  claim never panics
  claim terminates
  claim result.size <= bytes.size

  links = link_places(bytes)
  var found = List<Token>(), at = 0
  while at < bytes.size {
    var best = longest_repeat(bytes, links, at, to_beat: min_length - 1)
    while best is some(repeat)
        and longest_repeat(bytes, links, at + 1, to_beat: repeat.length) is some(longer) {
      found.push(:literal(bytes[at]))
      at += 1
      best = longer
    }

    if best is some(repeat) {
      found.push(:repeat(repeat))
      at += repeat.length
    } else {
      found.push(:literal(bytes[at]))
      at += 1
    }
  }

  found
}

// For each place, the last one before it whose first three bytes have the same hash, or -1.
fn link_places(bytes: [u8]) -> List<i32> {
  require bytes.size <= max_bytes
  claim result.size == bytes.size and every at, link in result { link < at }

  var links = List.filled(bytes.size, i32(-1)), latest = List.filled(1 << hash_bits, i32(-1))
  for at in 0..bytes.size - 2 {
    invariant every place, link in links { link < place }
    invariant every place in latest { place < at }

    three = u32(bytes[at]) | (u32(bytes[at + 1]) << 8) | (u32(bytes[at + 2]) << 16)
    hash = (three *% 0x9e37_79b1) >> (32 - hash_bits)
    links[at] = replace(edit latest[hash], i32(at))
  }

  links
}

// Of those that are as long, it returns the nearest.
fn longest_repeat(bytes: [u8], links: [i32], at: Size, to_beat: Size) -> Repeat? {
  proved require at <= bytes.size == links.size, to_beat >= min_length - 1
  proved require every place, link in links { link < place }
  claim if result is some(repeat) { at + repeat.length <= bytes.size }

  wanted = bytes[at..].first_items(max_length)
  var best: Repeat? = none, best_length = to_beat, from: Int = at
  for _ in 0..places_tried {
    if best_length >= wanted.size { break }
    from = links[from]
    if from < 0 or at - from > max_distance { break }

    // Most places are ruled out by the byte that they'd need to do better.
    if bytes[from + best_length] != wanted[best_length] { continue }
    length = common_length(wanted, bytes[from..])
    if length > best_length {
      best = Repeat { length, distance: at - from }
      best_length = length
    }
  }

  best
}

fn common_length(wanted: [u8], earlier: [u8]) -> Size {
  require wanted.size <= earlier.size

  for at, byte in wanted {
    if earlier[at] != byte { return at }
  }

  wanted.size
}
