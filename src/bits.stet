// Reads and writes numbers as bits in text, six bits to a character and highest bit first.

const alphabet = "ABCDEFGHIJKLMNOPQRSTUVWXYZabcdefghijklmnopqrstuvwxyz0123456789-_"

pub type Width = Int where 0 <= it <= 8

// Says which characters are safe, without looking at the alphabet.
pub spec fn is_safe(text: [u8]) -> Bool {
  every c in text { c is 'A'..='Z' | 'a'..='z' | '0'..='9' | '-' | '_' }
}

pub type Writer { bits: List<Bool> = [] }

pub fn Writer.new() -> Writer { Writer {} }

pub fn Writer.size(self) -> Size { @bits.size }

pub fn Writer.put(edit self, number: Size, width: Width) {
  require number < 1 << width
  claim @size() == (old self).size() + width

  for shift in reverse 0..width { @bits.push((number >> shift) & 1 == 1) }
}

// Writes that many ones, and then a zero.
pub fn Writer.put_unary(edit self, number: Size) {
  claim @size() == (old self).size() + number + 1

  @bits.grow_by(number, true)
  @bits.push(false)
}

// The last character is padded with zeros.
pub fn Writer.text(self) -> Text {
  claim result.size == @size().ceil_div(6)
  claim is_safe(result.bytes)

  var text = ""
  for position in 0..@bits.size.ceil_div(6) {
    var digit = 0
    for at in 6 * position..6 * position + 6 {
      digit = 2 * digit + Int(at < @bits.size and @bits[at])
    }

    text.push(alphabet[digit])
  }

  text
}

// A byte that isn't in the alphabet, and its position.
pub data Foreign { at: Size }

// What each byte stands for, or 64 if it isn't in the alphabet.
const digits = List.filled_by(256, c => u8(alphabet.bytes.find_or_end(u8(c))))

// The low `held` bits of `window` have been taken from the text, and not yet read.
pub type Reader { rest: [u8], window: u64 = 0, held: Held = 0 }

type Held = Int where 0 <= it < 14

pub fn Reader.new(text: [u8]) -> Reader {
  if text.find_where(c => digits[c] == 64) is some(at) { fail Foreign { at } }
  Reader { rest: text }
}

// Returns none if the text ends first.
pub inline fn Reader.next(edit self, width: Width) -> u8? {
  claim if result is some(number) { number < 1 << width }

  while @held < width {
    c = try @rest.first()
    @window = (@window <<% 6) | u64(digits[c])
    @rest = @rest[1..]
    @held += 6
  }

  @held -= width
  u8((@window >> @held) % (1 << width))
}

// Whether all that's left is the zeros that pad the last character.
pub fn Reader.is_finished(self) -> Bool {
  @rest.is_empty() and @held < 6 and @window % (1 << @held) == 0
}
