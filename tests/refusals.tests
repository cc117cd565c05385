// What each call refuses, and why.

import lowpoly { BadInlineRequest, BadRequest, BadSize, Damaged, draw, encode, inline_picture }
import ./helpers { shape_of, with_size }
import ./pinned { flat }

// What a call is refused with, as its caller reads it.
fn message(call: fn() fails Damaged | BadSize | BadRequest | BadInlineRequest) -> Text? {
  call() catch e { return "{e}" }
  none
}

test "of several faults, encoding names the size, then the length, and then the bytes" {
  pixels: List<u8> = [1, 2]
  expect message(() => { _ = encode(pixels, 0, 1, 6, with_size) })
    == "0 by 1 pixels: each side has to be from 1 to 1048576"
  expect message(() => { _ = encode(pixels, 1, 1, 6, with_size) })
    == "a placeholder that keeps its size needs 14 characters, not 6"
  expect message(() => { _ = encode(pixels, 1, 1, 6) }) == "a placeholder needs 7 characters, not 6"
  expect message(() => { _ = encode(pixels, 1, 1, 7) })
    == "2 bytes is neither 3 nor 4 for each of the photo's pixels"
}

test "of several faults, drawing names the size before the damage" {
  expect draw("", 0, 1) fails BadSize { width: 0, height: 1 }
}

test "of several faults, an inline picture names the damage, then the allowance, then the shape" {
  expect message(() => { _ = inline_picture("", 127, shape_of(0, 1)) })
    == "the placeholder is cut short"
  expect message(() => { _ = inline_picture(flat, 127, shape_of(0, 1)) })
    == "an inline picture needs 128 characters, not 127"
  expect message(() => { _ = inline_picture(flat, 128) })
    == "the placeholder holds no size, so an inline picture needs a shape"
}
