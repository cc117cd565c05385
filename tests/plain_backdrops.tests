// From 64 characters up, a plain backdrop draws as exactly its color.

import lowpoly { Options }
import ../src/picture { Color }
import ./helpers { keeping, rim_percent, with_size }
import ./photos { Area, black, cream, dark, gray, large, printed, small, stripes, teal, white }

test "a printed product doesn't lose a background that's kept" {
  (color, background) = each((white, gray), (white, cream), (black, dark))
  backdrop: Color? = each(none, background)
  length = each(64, 128, 200)
  drawing = printed(large, color, (_, _) => backdrop).redrawn(length, keeping(background))
  expect rim_percent(drawing, background) >= 90
  if length < 200 { return }
  for index, stripe in stripes {
    drawn = drawing.chunk(150 * 400 + 155 + 30 * index, 4)
    for channel, wanted in stripe { expect (Int(drawn[channel]) - wanted).abs() <= 24 }
  }
}

test "a white backdrop stays white around a pale product" {
  backdrop: Color? = each(white, none)
  drawing = printed(small, [230; 3], (_, _) => backdrop).redrawn(each(64, 128))
  expect rim_percent(drawing, white) >= 90
}

test "a white backdrop stays white around a large, very pale product, whether or not it's kept" {
  options = each(Options {}, keeping(white))
  drawing = printed(large, [245; 3], (_, _) => white).redrawn(each(64, 128, 200), options)
  expect rim_percent(drawing, white) >= 90
}

test "a white backdrop stays white around a product in the color that's kept" {
  drawing = printed(large, gray, (_, _) => white).redrawn(64, keeping(gray))
  expect rim_percent(drawing, white) >= 90
}

test "a black backdrop stays black around a printed product" {
  color: Color = each([10, 10, 10], teal)
  drawing = printed(large, color, (_, _) => black).redrawn(each(64, 128, 200))
  expect rim_percent(drawing, black) >= 90
}

test "a backdrop of 247 doesn't turn white around a white product" {
  drawing = printed(small, white, (_, _) => [247; 3]).redrawn(each(64, 200))
  expect rim_percent(drawing, [247; 3]) >= 90
}

test "the narrowest plain backdrop is exact, in a string that keeps its size and with no search" {
  product = Area { left: 27, right: 373, top: 20, bottom: 280 }
  options = each(with_size, Options { rounds: 0 })
  drawing = printed(product, [245; 3], (_, _) => white).redrawn(64, options)
  expect rim_percent(drawing, white) == 100
}

test "a backdrop that's half white and half black is exact in both halves" {
  photo = printed(small, [128; 3], (_, row) => if row < 150 { white } else { black })
  drawing = photo.redrawn(each(64, 200))
  expect rim_percent(drawing, white) >= 45 and rim_percent(drawing, black) >= 45
}
