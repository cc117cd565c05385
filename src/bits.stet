// Reads and writes numbers as bits in text, six bits to a character and highest bit first.

part proofs/bits

const alphabet = "ABCDEFGHIJKLMNOPQRSTUVWXYZabcdefghijklmnopqrstuvwxyz0123456789-_"

pub type Width = Int where 0 <= it <= 8

// Says which characters are safe, without looking at the alphabet.
pub spec fn is_safe(text: [u8]) -> Bool {
  every c in text { c is 'A'..='Z' | 'a'..='z' | '0'..='9' | '-' | '_' }
}

// A number's lowest bits, with the highest of them first.
pub spec fn bits_of(number: u64, width: Size) -> List<Bool> {
  opaque

  claim result.size == width
  claim every at in 0..width { result[at] == bit(number, width - 1 - at) }

  range_list(0, width).map(at => bit(number, width - 1 - at))
}

// That many ones, and then a zero.
pub spec fn unary(number: Int) -> List<Bool> {
  claim result.size == max(number, 0) + 1
  claim every at in 0..result.size { result[at] == (at < number) }

  range_list(0, max(number, 0) + 1).map(at => at < number)
}

spec fn bits_in(text: [u8]) -> List<Bool> { text.flat_map(c => bits_of(digits[c], 6)) }

// The text has just these bits, and the zeros that pad its last character.
pub spec fn spells(text: [u8], bits: [Bool]) -> Bool {
  (every c in text { digits[c] < 64 }) and bits_in(text) == bits + padding(bits.size)
}

pub spec fn padding(size: Int) -> List<Bool> {
  claim result.size == (-size).floor_mod(6) and every each in result { not each }

  range_list(0, (-size).floor_mod(6)).map(_ => false)
}

pub type Writer { pub readonly bits: List<Bool> = [] }

pub fn Writer.new() -> Writer {
  claim result.bits.is_empty()

  Writer {}
}

pub fn Writer.size(self) -> Size { @bits.size }

pub fn Writer.put(edit self, number: Size, width: Width) {
  require number < 1 << width
  claim @size() == (old self).size() + width
  claim @bits == old @bits + bits_of(u64(number), width)

  for shift in reverse 0..width {
    invariant @bits == old @bits + bits_of(u64(number), width)[..width - shift]

    @bits.push((u64(number) >> shift) & 1 == 1)
  }
}

pub fn Writer.put_unary(edit self, number: Size) {
  claim @size() == (old self).size() + number + 1
  claim @bits == old @bits + unary(number)

  @bits.grow_by(number, true)
  @bits.push(false)
}

// The last character is padded with zeros.
pub fn Writer.text(self) -> Text {
  claim result.size == @size().ceil_div(6)
  claim is_safe(result.bytes)
  claim spells(result.bytes, @bits)

  spec padded = @bits + padding(@bits.size)
  var text = ""
  for position in 0..@bits.size.ceil_div(6) {
    invariant bits_in(text.bytes) == padded[..6 * position]

    var digit = 0
    for at in 6 * position..6 * position + 6 {
      invariant 0 <= digit < 1 << (at - 6 * position)
      invariant bits_of(u64(digit), at - 6 * position) == padded[6 * position..at]

      digit = 2 * digit + Int(at < @bits.size and @bits[at])
    }

    proof reads_character(digit)
    text.push(alphabet[digit])
  }

  text
}

// A byte that isn't in the alphabet, and its position.
pub data Foreign { at: Size }

// What each byte stands for, or 64 if it isn't in the alphabet.
const digits = List.filled_by(256, c => u8(alphabet.bytes.find_or_end(u8(c))))

// The low `held` bits of `window` have been taken from the text, and not yet read.
pub type Reader { rest: [u8], window: u64 = 0, held: Held = 0 }
  claim every c in @rest { digits[c] < 64 }

type Held = Int where 0 <= it < 14

pub spec fn Reader.unread(self) -> List<Bool> {
  opaque

  bits_of(@window, @held) + bits_in(@rest)
}

pub fn Reader.new(text: [u8]) -> Reader {
  claim every bits: List<Bool> {
    if spells(text, bits) { succeeds and result.unread() == bits + padding(bits.size) }
  }

  if text.find_where(c => digits[c] == 64) is some(at) { fail Foreign { at } }
  Reader { rest: text }
}

// Returns none if the text ends first.
pub inline fn Reader.next(edit self, width: Width) -> u8? {
  claim if result is some(number) { number < 1 << width }
  claim if result is some(number) { (old self).unread() == bits_of(number, width) + @unread() }
  claim if result is none { (old self).unread().size < width }

  while @held < width {
    invariant bits_of(@window, @held) + bits_in(@rest) == (old self).unread()

    c = try @rest.first()
    prove bits_in(@rest) == bits_of(digits[c], 6) + bits_in(@rest[1..])
    @window = (@window <<% 6) | u64(digits[c])
    @rest = @rest[1..]
    @held += 6
  }

  @held -= width
  proof shifts_out(@window, @held, width)
  u8((@window >> @held) % (1 << width))
}

// Whether all that's left is the zeros that pad the last character.
pub fn Reader.is_finished(self) -> Bool {
  claim if @unread().size < 6 and every each in @unread() { not each } { result } by {
    zeros_are_zero(@window, @held)
  }

  @rest.is_empty() and @held < 6 and @window % (1 << @held) == 0
}
