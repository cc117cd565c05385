// What each call refuses, and why.

import lowpoly {
  BadInlineRequest, BadRequest, BadSize, Damaged, Dimensions, draw, encode, inline_picture,
  max_side, size_of,
}
import ./helpers { alphabet, shape_of, with_size }
import ./pinned { corners, flat, mug, sized_corners, sized_on_cream }

// What a call is refused with, as its caller reads it.
fn message(call: fn() fails Damaged | BadSize | BadRequest | BadInlineRequest) -> Text? {
  call() catch e { return "{e}" }
  none
}

fn damage(call: fn() fails Damaged | BadSize | BadInlineRequest) -> Damaged? {
  call() catch Damaged(reason) { return reason }
  none
}

test "encoding refuses a short length, a wrong number of bytes and a size that's out of range" {
  expect encode([1, 2, 3], 1, 1, 6) fails BadRequest.length_too_short(6)
  expect encode([1, 2, 3], 1, 1, -1) fails BadRequest.length_too_short(-1)
  expect encode([1, 2, 3, 4, 5, 6, 7], 2, 1, 20) fails BadRequest.wrong_byte_count(7)
  expect encode([], 0, 0, 20) fails BadSize { width: 0, height: 0 }
  expect encode([1, 2, 3], -1, -1, 20) fails BadSize { width: -1, height: -1 }
}

test "keeping the size needs 14 characters, whatever the photo" {
  width = each(1, max_side)
  photo = List.filled(3 * width, u8(90))
  expect encode(photo, width, 1, 13, with_size) fails BadRequest.no_room_for_size(13)
  expect encode(photo, width, 1, Int.min_value(), with_size) fails BadRequest.no_room_for_size(_)
  expect size_of(encode(photo, width, 1, 7)) is none
}

test "drawing refuses a size that's out of range" {
  bad = each(0, -1, max_side + 1, Int.max_value())
  expect draw(corners, bad, 1) fails BadSize { .. }
  expect draw(corners, 1, bad) fails BadSize { .. }
}

test "an inline picture needs an allowance of 128" {
  expect inline_picture(flat, 127, shape_of(1, 1)) fails BadInlineRequest.allowance_too_small(127)
  expect inline_picture(sized_corners, Int.min_value()) fails BadInlineRequest.allowance_too_small(
    _
  )
}

test "an inline picture needs a shape that's in range" {
  expect inline_picture(mug, 2000) fails BadInlineRequest.no_shape

  // A bad shape is refused even if there's a size to fall back on.
  text = each(mug, sized_corners)
  bad = each(0, -1, max_side + 1, Int.max_value())
  expect inline_picture(text, 2000, shape_of(bad, 300)) fails BadSize { height: 300, .. }
  expect inline_picture(text, 2000, shape_of(300, bad)) fails BadSize { width: 300, .. }
}

test "a damaged string gets no inline picture, with or without a shape" {
  shape: Dimensions? = each(none, shape_of(400, 300))
  expect inline_picture(mug[..mug.size - 1], 2000, shape) fails Damaged.truncated
  expect inline_picture("{mug}\n", 2000, shape) fails Damaged.bad_character(64)
}

test "every call refuses just the strings that drawing does, and for the same reason" {
  text = each(sized_corners, sized_on_cream)
  for at in 0..=text.size {
    for c in "{alphabet} ".chars {
      changed = "{text[..at]}{c}{text[min(at + 1, text.size)..]}"
      reason = damage(() => { _ = draw(changed, 3, 2) })
      expect damage(() => { _ = size_of(changed) }) == reason
      expect damage(() => { _ = inline_picture(changed, 128, shape_of(3, 2)) }) == reason
    }
  }
}

test "of several faults, encoding names the size, then the length, and then the bytes" {
  pixels: List<u8> = [1, 2]
  expect message(() => { _ = encode(pixels, 0, 1, 6, with_size) })
    == "0 by 1 pixels: each side has to be from 1 to 1048576"
  expect message(() => { _ = encode(pixels, 1, 1, 6, with_size) })
    == "a placeholder that keeps its size needs 14 characters, not 6"
  expect message(() => { _ = encode(pixels, 1, 1, 6) }) == "a placeholder needs 7 characters, not 6"
  expect message(() => { _ = encode(pixels, 1, 1, 7) })
    == "2 bytes is neither 3 nor 4 for each of the photo's pixels"
}

test "of several faults, drawing names the size before the damage" {
  expect draw("", 0, 1) fails BadSize { width: 0, height: 1 }
}

test "of several faults, an inline picture names the damage, then the allowance, then the shape" {
  expect message(() => { _ = inline_picture("", 127, shape_of(0, 1)) })
    == "the placeholder is cut short"
  expect message(() => { _ = inline_picture(flat, 127, shape_of(0, 1)) })
    == "an inline picture needs 128 characters, not 127"
  expect message(() => { _ = inline_picture(flat, 128) })
    == "the placeholder holds no size, so an inline picture needs a shape"
}
