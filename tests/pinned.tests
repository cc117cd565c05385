// Answers that are pinned byte for byte: first what stored strings draw, and then what the encoder
// gives. The other tests in this folder take their strings from here.

import lowpoly { Dimensions, Options, draw, encode, inline_picture, size_of }
import ../bench/product as catalog
import ../src/version_0
import ./common { fingerprint }
import ./helpers { has_corners, keeping, shape_of }
import ./photos { black, box, cream, gray, large, printed, teal, white }

// Strings like these are in shops' databases. If what one draws changes, the format needs a new
// version. golden/stored.txt has more, at sizes that are too slow to draw here.

pub const mug = "ChYne8DCP9lUYhgPiBlvUC0-MkdrUqQlhg5VKICTy2xAEL3EOHMiFTgK3qPQMEGA"

// Some of this string's drawings compress better than smaller ones.
pub const uneven = "BHGa1JjCJvws"

// One color, which is 99, 107 and 123.
pub const flat = "ABBDGvA"

// The top left and bottom right corners are red (255, 0, 0), and the others nearly black (0, 0, 8).
// src/format.tests has the bits of this, and of the four after it.
pub const corners = "BCBHwAAAKs"

// The same, from a photo of 1200 by 900.
pub const sized_corners = "IAleAHBkIEfAAAAqw"

// Those two, with a kept background of cream in place of the red, and then just that background.
const corners_on_cream = "RCBH17-AABVg"
pub const sized_on_cream = "YAleAHBkIEfXv4AAFWA"
const bare_cream = "QH17-A"

// A backdrop of 243, from before a background could be kept.
const on_rounded_gray = "ChYnveC58r473vHsJgn_zjiOJogEUBEgawDvBcKzjlvMAfIjTMsDFA0EYkzf_B4A"

test "a stored string of four corners draws the pixels that were worked by hand" {
  expect draw(corners, 1, 1) == [255, 0, 0, 255]
  expect draw(corners, 2, 1) == [191, 0, 2, 255, 191, 0, 2, 255]
}

test "a stored string of a mug still draws the same pixels" {
  expect [(32, 24), (401, 299), (3, 1000)].map(((w, h)) => fingerprint(draw(mug, w, h)))
    == [318672637, 3228598008, 2056088309]
}

test "a stored string with a size still has that size, and draws the same pixels" {
  expect size_of(sized_corners) == Dimensions { width: 1200, height: 900 }
  expect version_0.draw(corners, 31, 17) == draw(sized_corners, 31, 17)
}

test "a stored string with a kept background still draws the same pixels" {
  text = each(corners_on_cream, sized_on_cream)
  expect draw(text, 1, 1) == [250, 247, 240, 255]
  expect draw(text, 3, 1) == [167, 165, 163, 255, 250, 247, 240, 255, 167, 165, 163, 255]
  expect draw(bare_cream, 2, 1) == [250, 247, 240, 255, 250, 247, 240, 255]
  expect size_of(sized_on_cream) == Dimensions { width: 1200, height: 900 }
}

test "a stored string whose gray wasn't kept still draws it rounded to five bits" {
  expect draw(on_rounded_gray, 400, 300)[..3] == [239, 239, 239]
}

// What the encoder gives. A better search or compressor may change these, but a faster or a
// tidier one mustn't.

// These came from src/plain_search.tests.
test "four of a catalog's photos get their pinned strings" {
  (seed, backdrop, max_length, expected) = each(
    (1, catalog.Backdrop.white, 200, 3761852094),
    (2, catalog.Backdrop.light_gray, 64, 1146055764),
    (3, catalog.Backdrop.busy, 400, 918520362),
    (4, catalog.Backdrop.transparent, 130, 2402238809),
  )
  photo = catalog.photo(seed, 240, 180, backdrop)
  expect fingerprint(encode(photo.pixels, 240, 180, max_length, Options { rounds: 3 })) == expected
}

// test/hosts.sh expects the same in Wasm.
test "a cutout on a kept background gets the string that's pinned for every host" {
  photo: List<u8> = [0, 0, 0, 0, 20, 120, 130, 255, 248, 249, 240, 255]
  expect encode(photo, 3, 1, 40, keeping(cream)) == "Saav17-AFtE-A3wBghBBz5QBbGAfnbJ9QHAMeABw"
}

test "a backdrop within two levels of white gets its pinned string, with pure white corners" {
  text = box(teal, (_, _) => [253, 254, 253]).encode(64)
  expect text == "Ciiv__E6Fc5bWxBAQ8PP2iMBjoBABQAKoCGioDCVmAUGHQz8NFRVUFgAGEHD_kEE"
  expect has_corners(draw(text, 400, 300), 400, white)
}

test "a plain backdrop is exact from 57 characters, and the strings at 56 and 57 are pinned" {
  photo = printed(large, [245; 3], (_, _) => white)
  expect photo.encode(56) == "CggvveB8AE_-AA-f9QFHQcWwMBAQIGgWBN4GAgPEgJgBwkGaChk_7Q-A"
  text = photo.encode(57)
  expect text == "Cggv__An3wAB8A-An6g2AgBhgw-NoDv4CKLQrwUBYAYCBwEBfHAk_6Y-A"
  expect has_corners(draw(text, 400, 300), 400, white)
}

test "a background that's kept at 20 characters gets its pinned string, with an exact corner" {
  text = box(teal, (_, _) => gray).encode(20, keeping(gray))
  expect text == "RQQvn5-YGOHlTC_VbR8e"
  expect draw(text, 400, 300)[..3] == gray
}

test "a product in the kept color, on white, gets its pinned string, with both colors exact" {
  text = box(cream, (_, _) => white).encode(64, keeping(cream))
  expect text == "Siiv17-H___73_eYKCnp7_AS1ZEWkZGVQQABS-dtHRwUBR0tAPJYgKCiqatv_JYK"
  drawing = draw(text, 400, 300)
  expect has_corners(drawing, 400, white) and drawing.chunk(150 * 400 + 200, 4)[..3] == cream
}

test "a backdrop that's half black and half the kept white gets its pinned string" {
  photo = box(teal, (_, row) => if row < 150 { black } else { white })
  expect photo.encode(64, keeping(white))
    == "Siiv___4AAE6BK1YL_4qQiKuPB60XdRIT0hABkOPRggADYACPdAIeAoQwHH_BII"
}

test "an inline picture of two pixels has its pinned bytes" {
  expect inline_picture(corners, 128, shape_of(2, 1))
    == "data:image/png;base64,iVBORw0KGgoAAAANSUhEUgAAAAIAAAABCAIAAAB7QOjdAAAAD0lEQVR4nGPZz8DEwMAAAASlAMZxi+t7AAAAAElFTkSuQmCC"
}
