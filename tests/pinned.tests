// Answers that are pinned byte for byte.

import lowpoly { draw, inline_picture }
import ./helpers { has_corners, keeping, shape_of }
import ./photos { black, box, cream, gray, large, printed, teal, white }

// What the encoder answers. A better search or compressor may change these, but a faster or a
// tidier one mustn't.

test "a backdrop within two levels of white gets its pinned string, with pure white corners" {
  text = box(teal, (_, _) => [253, 254, 253]).encode(64)
  expect text == "Ciiv__E6Fc5bWxBAQ8PP2iMBjoBABQAKoCGioDCVmAUGHQz8NFRVUFgAGEHD_kEE"
  expect has_corners(draw(text, 400, 300), 400, white)
}

test "a plain backdrop is exact from 57 characters, and the strings at 56 and 57 are pinned" {
  photo = printed(large, [245; 3], (_, _) => white)
  expect photo.encode(56) == "CggvveB8AE_-AA-f9QFHQcWwMBAQIGgWBN4GAgPEgJgBwkGaChk_7Q-A"
  text = photo.encode(57)
  expect text == "Cggv__An3wAB8A-An6g2AgBhgw-NoDv4CKLQrwUBYAYCBwEBfHAk_6Y-A"
  expect has_corners(draw(text, 400, 300), 400, white)
}

test "a background that's kept at 20 characters gets its pinned string, with an exact corner" {
  text = box(teal, (_, _) => gray).encode(20, keeping(gray))
  expect text == "RQQvn5-YGOHlTC_VbR8e"
  expect draw(text, 400, 300)[..3] == gray
}

test "a product in the kept color, on white, gets its pinned string, with both colors exact" {
  text = box(cream, (_, _) => white).encode(64, keeping(cream))
  expect text == "Siiv17-H___73_eYKCnp7_AS1ZEWkZGVQQABS-dtHRwUBR0tAPJYgKCiqatv_JYK"
  drawing = draw(text, 400, 300)
  expect has_corners(drawing, 400, white) and drawing.chunk(150 * 400 + 200, 4)[..3] == cream
}

test "a backdrop that's half black and half the kept white gets its pinned string" {
  photo = box(teal, (_, row) => if row < 150 { black } else { white })
  expect photo.encode(64, keeping(white))
    == "Siiv___4AAE6BK1YL_4qQiKuPB60XdRIT0hABkOPRggADYACPdAIeAoQwHH_BII"
}

test "an inline picture of two pixels has its pinned bytes" {
  expect inline_picture("BCBHwAAAKs", 128, shape_of(2, 1))
    == "data:image/png;base64,iVBORw0KGgoAAAANSUhEUgAAAAIAAAABCAIAAAB7QOjdAAAAD0lEQVR4nGPZz8DEwMAAAASlAMZxi+t7AAAAAElFTkSuQmCC"
}
