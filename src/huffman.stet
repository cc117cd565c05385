// Prefix codes as DEFLATE has them (RFC 1951, section 3.2.2), where a code is given by its lengths.

pub const max_symbols = 288

// The number of bits in a symbol's code, or 0 if it has none.
pub type Length = Int where 0 <= it <= 15

// The first bit to be written is the lowest.
pub data Code { bits: Int, length: Length }

// A symbol, or a pair of items from the level below.
data Item { weight: Int, is_symbol: Bool }

// The lengths that take the fewest bits in all, with none over the limit. This is the package-merge
// method. The limit has to leave room for a code for each symbol.
pub fn best_lengths(counts: [u32], limit: Length) -> List<Length> {
  require 2 <= counts.size <= max_symbols
  claim never panics
  claim terminates
  claim result.size == counts.size

  symbols = rarest_first(counts)
  singles = symbols.map(symbol => Item { weight: counts[symbol], is_symbol: true })
  var levels = List<List<Item>>(), below = List<Item>()
  for level in 0..limit {
    invariant every item in below { 0 <= item.weight <= 1 << (32 + level) }

    below = merge(singles, pairs_of(below))
    levels.push(below)
  }

  // Each level chooses some of the rarest symbols, and some pairs for the level below to supply.
  var chosen = List<Size>(), wanted = 2 * symbols.size - 2
  for level in reverse levels {
    items = level.first_items(wanted)
    symbol_count = items.count(item => item.is_symbol)
    chosen.push(symbol_count)
    wanted = 2 * (items.size - symbol_count)
  }

  // A symbol gets a bit for each level that chose it.
  var lengths = List<Length>.filled(counts.size, 0)
  for rank, symbol in symbols { lengths[symbol] = chosen.count(count => rank < count) }
  lengths
}

// The symbols that get a code. Readers may refuse a code with fewer than two.
fn rarest_first(counts: [u32]) -> List<Size> {
  require 2 <= counts.size <= max_symbols
  claim 2 <= result.size <= max_symbols and every symbol in result { symbol < counts.size }

  var symbols = List<Size>()
  for symbol, count in counts {
    if count > 0 { symbols.push(symbol) }
  }

  for spare in 0..2 {
    if symbols.size < 2 { symbols.push_unique(spare) }
  }

  // This isn't sort_by, since the proofs would then rest on a claim that std only assumes.
  var ranked = symbols.map(symbol => (counts[symbol], symbol))
  ranked.sort()
  ranked.map(pair => pair.1)
}

fn pairs_of(items: [Item]) -> List<Item> {
  proved require every item in items { 0 <= item.weight <= 1 << 48 }
  claim result.size == items.size / 2
  claim every pair, item in result {
    item.weight == items[2 * pair].weight + items[2 * pair + 1].weight
  }

  List.filled_by(items.size / 2, pair => {
    Item { weight: items[2 * pair].weight + items[2 * pair + 1].weight, is_symbol: false }
  })
}

// Both lists and the result have their lightest items first.
fn merge(singles: [Item], pairs: [Item]) -> List<Item> {
  claim result.size == singles.size + pairs.size
  claim every item in result { singles.has(item) or pairs.has(item) }

  var merged = List<Item>(), next = 0
  for single in singles {
    while next < pairs.size and pairs[next].weight < single.weight {
      merged.push(pairs[next])
      next += 1
    }

    merged.push(single)
  }

  merged.extend(pairs[next..])
  merged
}

// Counts up through the symbols, from the shortest codes to the longest.
pub fn codes(lengths: [Length]) -> List<Code> {
  require lengths.size <= max_symbols
  claim never panics
  claim terminates
  claim result.size == lengths.size

  var found = List.filled(lengths.size, Code { bits: 0, length: 0 }), next = 0
  for length in 1..16 {
    next *= 2
    for symbol in 0..lengths.size {
      if lengths[symbol] != length { continue }
      found[symbol] = Code { bits: Int(u32(next).reverse_bits() >> (32 - length)), length }
      next += 1
    }
  }

  found
}
