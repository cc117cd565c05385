// Encodes products on a background that's kept. As much of the backdrop has to be exact as of a
// white one without the option, and the product has to be about as close as it is without the
// option.

import lowpoly { Options }
import random
import ../bench/product
import ../src/picture { Color }

const width = 320
const height = 240
const photos = 40

// The last is one level from a color that any string can hold.
const backgrounds: List<Color> = [[243, 243, 243], [250, 247, 240], [27, 30, 36], [246, 246, 246]]

// Totals over some photos. `error` is the sum of squared differences on the products.
data Tally { backdrop_pixels: Int = 0, exact_pixels: Int = 0, error: Int = 0 }

fn Tally.exact_percent(self) -> F64 { 100.0 * F64(@exact_pixels) / F64(@backdrop_pixels) }

fn main() -> u8 {
  var is_good = [(6000, 4000), (lowpoly.max_side, 4), (4, lowpoly.max_side)].all(
    ((columns, rows)) => is_bare_exact(columns, rows)
  )
  for (kind, cutouts) in [
    ("boxes", List.filled_by(photos, seed => box(seed))),
    ("parts", List.filled_by(photos, seed => parts(seed))),
  ] {
    for length in [64, 200] {
      on_white = tally(cutouts, length, Options {}).exact_percent()
      for background in backgrounds {
        kept = tally(cutouts, length, Options { background, keep_background: true })
        error_ratio = F64(kept.error) / F64(tally(cutouts, length, Options { background }).error)
        Console.print(
          "{kind} at {length} on {background.map(value => Int(value))}: "
            + "{kept.exact_percent().to_fixed(1)}% exact, against {on_white.to_fixed(1)}% of white, "
            + "with {error_ratio.to_fixed(2)} times the error"
        )

        // At 64 characters, the color's nine more bits are a point or two that white has to spare.
        margin = if length == 64 { 2.0 } else { 0.75 }
        if kept.exact_percent() < on_white - margin or error_ratio > 1.1 { is_good = false }
      }
    }
  }

  u8(not is_good)
}

// Whether a photo that's nothing but the background draws as that, at its own size.
fn is_bare_exact(columns: Int, rows: Int) -> Bool {
  background = backgrounds[1]
  photo = List.filled_by(3 * columns * rows, at => background[at % 3])
  text = lowpoly.encode(photo, columns, rows, 20_000, Options { background, keep_background: true })
  is_exact = lowpoly.draw(text, columns, rows).chunks(4).all(pixel => pixel[..3] == background)
  if not is_exact {
    Console.print("a bare photo of {columns} by {rows} isn't exact")
  }

  is_exact
}

// A cutout is a product on a transparent backdrop. With the option, every other one is made noisy.
fn tally(cutouts: [List<u8>], length: Int, options: Options) -> Tally {
  var total = Tally {}
  for seed, cutout in cutouts {
    is_noisy = options.keep_background and seed % 2 == 1
    photo = if is_noisy { shot_on(options.background, cutout, seed) } else { copy cutout }
    drawing = lowpoly.draw(lowpoly.encode(photo, width, height, length, options), width, height)
    for at in 0..cutout.size by 4 {
      if cutout[at + 3] == 0 {
        total.backdrop_pixels += 1
        total.exact_pixels += Int(drawing[at..at + 3] == options.background)
      } else {
        for byte in at..at + 3 { total.error += (Int(drawing[byte]) - cutout[byte]).pow(2) }
      }
    }
  }

  total
}

// An opaque photo, whose backdrop is off by up to two levels in squares of 16 pixels, like a
// JPEG's.
fn shot_on(background: Color, take cutout: List<u8>, seed: Int) -> List<u8> {
  var rng = random.new(seed)
  squares =
    List.filled_by(3 * width / 16 * height / 16, at => u8(background[at % 3] + rng.below(5) - 2))
  for at in 0..width * height {
    color = squares.chunk(at / width / 16 * (width / 16) + at % width / 16, 3)
    if cutout[4 * at + 3] == 0 {
      cutout.chunk(at, 4).copy_from([color[0], color[1], color[2], 255])
    }
  }

  cutout
}

fn parts(seed: Int) -> List<u8> {
  product.photo(seed, width, height, product.Backdrop.transparent).pixels
}

// One flat color leaves the search spare ones, which it may spend on the backdrop.
fn box(seed: Int) -> List<u8> {
  var rng = random.new(seed)
  color = [u8(rng.below(256)), u8(rng.below(256)), u8(rng.below(256)), 255]
  (left, right) = (rng.between(10, 130), width - rng.between(10, 130))
  (top, bottom) = (rng.between(10, 100), height - rng.between(10, 100))
  List.filled_by(4 * width * height, at => {
    if left <= at / 4 % width < right and top <= at / 4 / width < bottom {
      color[at % 4]
    } else {
      0
    }
  })
}
