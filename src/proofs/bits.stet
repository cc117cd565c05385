// Why the shifts and masks move the right bits.

part of bits

spec fn bit(number: u64, position: Int) -> Bool {
  0 <= position < 64 and (number >> position) & 1 == 1
}

pub proof fn same_bits_same_number(a: u8, b: u8, width: Width) {
  require a < 1 << width, b < 1 << width, bits_of(a, width) == bits_of(b, width)
  claim a == b

  prove every position in 0..8 { bit(a, position) == bit(b, position) }
}

proof fn shifts_out(window: u64, held: Held, width: Width) {
  claim bits_of(window, held + width)
    == bits_of((window >> held) % (1 << width), width) + bits_of(window, held)

  prove every position in 0..width {
    bit((window >> held) % (1 << width), position) == bit(window, held + position)
  }
}

proof fn zeros_are_zero(window: u64, held: Held) {
  require held < 6, every each in bits_of(window, held) { not each }
  claim window % (1 << held) == 0

  prove (held < 1 or not bit(window, 0))
    and (held < 2 or not bit(window, 1))
    and (held < 3 or not bit(window, 2))
}

proof fn reads_character(digit: Int) {
  require 0 <= digit < 64
  claim digits[alphabet[digit]] == digit
}
