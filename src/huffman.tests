fn total_bits(counts: [u32], lengths: [Length]) -> Int {
  List.filled_by(counts.size, symbol => counts[symbol] * lengths[symbol]).sum()
}

// Every string of bits starts with exactly one code. zlib refuses lengths that leave a gap.
fn is_complete(lengths: [Length]) -> Bool {
  lengths.sum(length => if length == 0 { 0 } else { 1 << (15 - length) }) == 1 << 15
}

// Huffman's own method, which has no limit on a length.
fn plain_total_bits(counts: [u32]) -> Int {
  var weights = counts.filter(count => count > 0).map(count => Int(count)), total = 0
  while weights.size > 1 {
    weights.sort()
    joined = weights.remove(0) + weights.remove(0)
    total += joined
    weights.push(joined)
  }

  total
}

// RFC 1951 has these as 010, 011, 100, 101, 110, 00, 1110 and 1111, with the first bit on the left.
test "the lengths in the standard's example get its codes" {
  expect codes([3, 3, 3, 3, 3, 2, 4, 4]).map(code => code.bits)
    == [0b010, 0b110, 0b001, 0b101, 0b011, 0b00, 0b0111, 0b1111]
}

test "the lengths are as good as Huffman's, where the limit doesn't matter" (counts: [u32; 16]) {
  lengths = best_lengths(counts, 15)
  expect is_complete(lengths)
  if counts.count(count => count > 0) >= 2 {
    expect total_bits(counts, lengths) == plain_total_bits(counts)
  }
}

test "every symbol that's used gets a code within the limit" (powers: [u8; 19]) {
  counts = powers.map(power => (u32(1) << (power % 20)) / 2)
  limit = each(5, 7, 15)
  lengths = best_lengths(counts, limit)
  expect is_complete(lengths)
  for symbol, length in lengths {
    expect length <= limit and (length > 0 or counts[symbol] == 0)
  }
}

test "counts that would give codes of 23 bits are held to 15" {
  var counts: List<u32> = [1, 1]
  for at in 0..22 { counts.push(counts[at] + counts[at + 1]) }
  lengths = best_lengths(counts, 15)
  expect is_complete(lengths) and lengths.all(length => length > 0) and lengths.max() == 15
}

test "a code has two symbols, even if fewer are used" {
  expect best_lengths([0, 0, 0], 7) == [1, 1, 0]
  expect best_lengths([5, 0, 0], 7) == [1, 1, 0]
  expect best_lengths([0, 0, 5], 7) == [1, 0, 1]
}
