// Reads and writes numbers as bits in text, six bits to a character and highest bit first.

const alphabet = "ABCDEFGHIJKLMNOPQRSTUVWXYZabcdefghijklmnopqrstuvwxyz0123456789-_"

pub type Width = Int where 0 <= it <= 8

// Says which characters are safe, without looking at the alphabet.
pub spec fn is_safe(text: [u8]) -> Bool {
  every c in text { c is 'A'..='Z' | 'a'..='z' | '0'..='9' | '-' | '_' }
}

pub type Writer { bits: List<Bool> = [] }

pub fn Writer.new() -> Writer { Writer {} }

pub fn Writer.size(self) -> Size { @bits.size }

pub fn Writer.put(edit self, number: Size, width: Width) {
  require number < 1 << width
  claim @size() == (old self).size() + width

  for shift in reverse 0..width { @bits.push((number >> shift) & 1 == 1) }
}

// Writes that many ones, and then a zero.
pub fn Writer.put_unary(edit self, number: Size) {
  claim @size() == (old self).size() + number + 1

  @bits.grow_by(number, true)
  @bits.push(false)
}

// The last character is padded with zeros.
pub fn Writer.text(self) -> Text {
  claim result.size == @size().ceil_div(6)
  claim is_safe(result.bytes)

  var text = ""
  for position in 0..@bits.size.ceil_div(6) {
    var digit = 0
    for at in 6 * position..6 * position + 6 {
      digit = 2 * digit + Int(at < @bits.size and @bits[at])
    }

    text.push(alphabet[digit])
  }

  text
}

// A byte that isn't in the alphabet, and its position.
pub data Foreign { at: Size }

pub type Reader { digits: List<u8>, at: Size = 0 }

pub fn Reader.new(text: [u8]) -> Reader {
  var digits = List<u8>()
  for at, c in text {
    digits.push(u8(alphabet.bytes.find(c) else fail Foreign { at }))
  }

  Reader { digits }
}

// Returns none if the text ends first.
pub fn Reader.next(edit self, width: Width) -> u8? {
  claim if result is some(number) { number < 1 << width }

  if @at + width > 6 * @digits.size { return none }
  var number = 0
  for done in 0..width {
    invariant 0 <= number < 1 << done

    at = @at + done
    number = 2 * number + ((@digits[at / 6] >> (5 - at % 6)) & 1)
  }

  @at += width
  u8(number)
}

// Whether all that's left is the zeros that pad the last character.
pub fn Reader.is_finished(self) -> Bool {
  left = 6 * @digits.size - @at
  left == 0 or (0 < left < 6 and @digits[@at / 6] % (1 << left) == 0)
}
