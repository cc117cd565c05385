// Why the shifts and masks move the right bits.

part of bits

spec fn bit(number: u64, position: Int) -> Bool {
  0 <= position < 64 and (number >> position) & 1 == 1
}

pub proof fn same_bits_same_number(a: u8, b: u8, width: Width) {
  require a < 1 << width, b < 1 << width, bits_of(a, width) == bits_of(b, width)
  claim a == b

  prove every position in 0..8 { bit(a, position) == bit(b, position) } by {
    if position < width {
      prove bits_of(a, width)[width - 1 - position] == bit(a, position)
    }
  }

  prove bit(a, 0) == bit(b, 0)
    and bit(a, 1) == bit(b, 1)
    and bit(a, 2) == bit(b, 2)
    and bit(a, 3) == bit(b, 3)
  prove bit(a, 4) == bit(b, 4)
    and bit(a, 5) == bit(b, 5)
    and bit(a, 6) == bit(b, 6)
    and bit(a, 7) == bit(b, 7)
}

proof fn shifts_in(window: u64, held: Width, digit: u8) {
  require digit < 64
  claim bits_of((window <<% 6) | u64(digit), held + 6) == bits_of(window, held) + bits_of(digit, 6)

  prove every position in 0..14 {
    bit((window <<% 6) | u64(digit), position)
      == if position < 6 { bit(digit, position) } else { bit(window, position - 6) }
  }
}

proof fn shifts_out(window: u64, held: Held, width: Width) {
  claim bits_of(window, held + width)
    == bits_of((window >> held) % (1 << width), width) + bits_of(window, held)

  prove every position in 0..width {
    bit((window >> held) % (1 << width), position) == bit(window, held + position)
  } by {
    cases width
  }
}

proof fn zeros_are_zero(window: u64, held: Held) {
  require held < 6, every each in bits_of(window, held) { not each }
  claim window % (1 << held) == 0

  prove every position in 0..5 { position >= held or not bit(window, position) } by {
    if position < held {
      prove bits_of(window, held)[held - 1 - position] == bit(window, position)
    }
  }

  prove (held < 1 or not bit(window, 0))
    and (held < 2 or not bit(window, 1))
    and (held < 3 or not bit(window, 2))
  prove (held < 4 or not bit(window, 3)) and (held < 5 or not bit(window, 4))

  cases held
}

proof fn appends_bit(number: u8, width: Width, low: Bool) {
  require width < 6, number < 1 << width
  claim bits_of(2 * u64(number) + u64(low), width + 1) == bits_of(number, width) + [low]

  prove every position in 0..6 {
    bit(2 * u64(number) + u64(low), position)
      == if position == 0 { low } else { bit(number, position - 1) }
  }
}

proof fn reads_character(digit: Int) {
  require 0 <= digit < 64
  claim digits[alphabet[digit]] == digit

  cases digit
}
