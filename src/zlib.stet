// Compresses bytes as a zlib stream (RFC 1950) with one DEFLATE block (RFC 1951).

import cursor/low_bits { Writer }
import ./huffman { Code, Length }
import ./repeats { Token }

const end_of_block = 256
const longest_repeat_symbol = 285
const main_symbols = 286
const distance_symbols = 30

type HeaderSymbol = Int where 0 <= it < 19

// The order in which a block gives the lengths of the code that its other lengths are in.
const header_order: [HeaderSymbol; 19] = [
  16, 17, 18, 0, 8, 7, 9, 6, 10, 5, 11, 4, 12, 3, 13, 2, 14, 1, 15,
]

// A symbol, and the plain bits that follow its code.
data Symbol { number: Int, extra: Int = 0, extra_bits: Int = 0 }
  where number >= 0 and 0 <= extra_bits <= 13

// Uses whichever of the three kinds of block is shortest.
pub fn compress(bytes: [u8]) -> List<u8> {
  require bytes.size <= repeats.max_bytes
  claim never panics
  claim terminates
  claim result.size <= bytes.size + 11

  tokens = repeats.tokens(bytes)
  block = shorter(stored_block(bytes), shorter(fixed_block(tokens), dynamic_block(tokens)))

  // The first two bytes say that this is DEFLATE, with a window of 32 KB.
  var stream: List<u8> = [0x78, 0x9c]
  stream.extend(block)
  stream.put_be32(adler32(bytes))
  stream
}

fn shorter(take a: List<u8>, take b: List<u8>) -> List<u8> {
  if a.size <= b.size { a } else { b }
}

fn adler32(bytes: [u8]) -> u32 {
  var sum = 1, sum_of_sums = 0
  for byte in bytes {
    sum += byte
    sum_of_sums += sum
  }

  u32(65_536 * (sum_of_sums % 65_521) + sum % 65_521)
}

// A block's first bit says that it's the last, and the next two give its kind.
fn stored_block(bytes: [u8]) -> List<u8> {
  var block: List<u8> = [0b001]
  block.put_le16(u16(bytes.size))
  block.put_le16(~u16(bytes.size))
  block.extend(bytes)
  block
}

// This has the standard's own codes, so it's the best for a few tokens.
fn fixed_block(tokens: [Token]) -> List<u8> {
  var writer = Writer.new()
  writer.put(0b011, 3)
  put_tokens(edit writer, tokens, fixed_main_codes, fixed_distance_codes)
  writer.finish()
}

const fixed_main_codes = huffman.codes(List.filled_by(288, fixed_length))
const fixed_distance_codes = huffman.codes(List<Length>.filled(distance_symbols, 5))

table fixed_length(symbol: Int) -> Length {
  144..=255 => 9
  256..=279 => 7
  else      => 8
}

// This starts with codes that are made for its tokens.
fn dynamic_block(tokens: [Token]) -> List<u8> {
  var main_counts = [u32(0); main_symbols], distance_counts = [u32(0); distance_symbols]
  main_counts[end_of_block] = 1
  for token in tokens {
    main_counts[main_symbol(token).number] += 1
    if token is :repeat(repeat) { distance_counts[distance_symbol(repeat).number] += 1 }
  }

  main = huffman.best_lengths(main_counts, 15)
  distances = huffman.best_lengths(distance_counts, 15)
  var writer = Writer.new()
  writer.put(0b101, 3)
  put_lengths(edit writer, trimmed(main, 257), trimmed(distances, 1))
  put_tokens(edit writer, tokens, huffman.codes(main), huffman.codes(distances))
  writer.finish()
}

// Leaves out the zeros at the end, but keeps as many lengths as a block has to give.
fn trimmed(lengths: [Length], fewest: Size) -> [Length] {
  last = lengths.find_last_where(length => length > 0) else 0
  lengths[..max(last + 1, fewest)]
}

fn put_lengths(edit writer: Writer, main: [Length], distances: [Length]) {
  symbols = length_symbols(main + distances)
  var counts = [u32(0); 19]
  for done, symbol in symbols {
    invariant every count in counts { count <= done }

    counts[symbol.number] += 1
  }

  lengths = huffman.best_lengths(counts, 7)
  in_order = header_order.map(number => lengths[number])
  listed = trimmed(in_order, 4)

  writer.put(main.size - 257, 5)
  writer.put(distances.size - 1, 5)
  writer.put(listed.size - 4, 4)
  for length in listed { writer.put(length, 3) }
  codes = huffman.codes(lengths)
  for symbol in symbols { put_symbol(edit writer, symbol, codes) }
}

// A length stands for itself. 16 repeats the one before, and 17 and 18 are runs of zeros.
fn length_symbols(lengths: [Length]) -> List<Symbol> {
  claim result.size <= lengths.size and every symbol in result { symbol.number < 19 }

  var symbols = List<Symbol>(), at = 0
  while at < lengths.size {
    length = lengths[at]
    ahead = lengths[at..].first_items(if length == 0 { 138 } else { 6 })
    run = ahead.find_where(other => other != length) else ahead.size
    if run < 3 or (length > 0 and (at == 0 or lengths[at - 1] != length)) {
      symbols.push(Symbol { number: length })
      at += 1
    } else {
      symbols.push(run_symbol(length, run))
      at += run
    }
  }

  symbols
}

fn run_symbol(length: Length, run: Size) -> Symbol {
  if length > 0 { return Symbol { number: 16, extra: run - 3, extra_bits: 2 } }
  if run < 11 { return Symbol { number: 17, extra: run - 3, extra_bits: 3 } }
  Symbol { number: 18, extra: run - 11, extra_bits: 7 }
}

fn put_tokens(edit writer: Writer, tokens: [Token], main: [Code], distances: [Code]) {
  for token in tokens {
    put_symbol(edit writer, main_symbol(token), main)
    if token is :repeat(repeat) { put_symbol(edit writer, distance_symbol(repeat), distances) }
  }

  put_symbol(edit writer, Symbol { number: end_of_block }, main)
}

fn put_symbol(edit writer: Writer, symbol: Symbol, codes: [Code]) {
  require symbol.number < codes.size

  code = codes[symbol.number]
  writer.put(code.bits, code.length)
  writer.put(symbol.extra, symbol.extra_bits)
}

// Literals and the lengths of repeats share one code.
fn main_symbol(token: Token) -> Symbol {
  match token {
    :literal(byte) => Symbol { number: byte }
    :repeat(repeat) if repeat.length == repeats.max_length => Symbol {
      number: longest_repeat_symbol,
    }
    :repeat(repeat) => ranged(repeat.length - repeats.min_length, end_of_block + 1, 4)
  }
}

fn distance_symbol(repeat: repeats.Repeat) -> Symbol { ranged(repeat.distance - 1, 0, 2) }

// From the symbol `first` on, each stands for a range of values. After the first two groups, each
// group's ranges are twice as wide as the last's.
fn ranged(value: Size, first: Size, group_size: Size) -> Symbol {
  var extra_bits = 0
  while value >> extra_bits >= 2 * group_size { extra_bits += 1 }
  number = first + group_size * extra_bits + (value >> extra_bits)
  Symbol { number, extra: value % (1 << extra_bits), extra_bits }
}
