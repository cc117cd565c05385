// Reads and writes binary PPM, the simplest picture file that other tools can convert to and from.

const blank = ascii_set(" \t\r\n")
const digits = ascii_set("0123456789")

// Rows of red, green and blue bytes.
pub data Image { width: Int, height: Int, pixels: List<u8> }

pub data NotPpm {}

NotPpm is Shown {
  fn text(self) -> Text {
    "the photo isn't a binary PPM file (P6) with 8 bits a channel"
  }
}

pub fn decode(file: [u8]) -> Image fails NotPpm {
  var rest = file.strip_prefix("P6") else fail NotPpm {}
  var numbers = [0; 3]
  for edit number in numbers {
    rest = rest[rest.skip(0, blank)..]
    while rest.starts_with("#") {
      rest = rest[rest.find_or_end('\n')..]
      rest = rest[rest.skip(0, blank)..]
    }

    end = rest.skip(0, digits)
    number = rest[..end].to_int() else fail NotPpm {}
    rest = rest[end..]
  }

  [width, height, brightest] = numbers

  // One blank byte ends the header.
  size = width.checked_mul(height)?.checked_mul(3)
  if brightest != 255 or size != rest.size - 1 { fail NotPpm {} }
  Image { width, height, pixels: rest[1..] }
}

pub fn encode(image: Image) -> List<u8> {
  concat(["P6\n{image.width} {image.height}\n255\n", image.pixels])
}
