// Encodes thin products, such as pencils and knitting needles, at any place and angle, in any color
// and in photos of any shape, and expects them to show. One that's left out still gets a safe
// string that draws, so no rule about the string can notice it. An argument gives another number of
// photos.

import lowpoly
import random
import ../src/picture { Color }
import ../tests/common { any_color }

const side = 300

// Rods lie along the long side of these, and of the same turned upright.
const shapes = [(200, 200), (400, 300), (900, 300), (1200, 200), (2000, 200)]

// The search makes one move at a time, so it can't promise to find every product. README.md says
// how many it misses.
const photos_per_loss = 200

// Which of a photo's pixels a product covers.
data Outline { width: Int, height: Int, covers: List<Bool> }

fn main() -> u8 {
  count = Env.args().first()?.to_int() else 400
  var lost = 0
  for seed in 0..count {
    var rng = random.new(seed)
    rod = any_rod(seed, edit rng)
    (color, backdrop) = any_colors(edit rng)
    lost += Int(not shows(rod, color, backdrop, [200, 200, 400, 600][rng.below(4)]))
  }

  Console.print("{lost} of {count} rods at any angle were lost")
  var most_lost = lost
  for (long, short) in shapes {
    lost = 0
    for seed in 0..count {
      var rng = random.new(seed)
      rod = lengthwise_rod(long, short, is_upright: seed % 2 == 1, edit rng)
      (color, backdrop) = any_colors(edit rng)
      lost += Int(not shows(rod, color, backdrop, 200))
    }

    Console.print("{lost} of {count} rods along {long} by {short} were lost")
    most_lost = max(most_lost, lost)
  }

  u8(most_lost > count / photos_per_loss)
}

// Where the product is, the drawing has at most half the error that the bare backdrop would.
fn shows(product: Outline, color: Color, backdrop: Color, length: Int) -> Bool {
  photo = List.filled_by(3 * product.covers.size, at => {
    if product.covers[at / 3] { color[at % 3] } else { backdrop[at % 3] }
  })

  text = lowpoly.encode(photo, product.width, product.height, length)
  drawing = lowpoly.draw(text, product.width, product.height)
  var error = 0, bare_error = 0
  for index, is_product in product.covers {
    if not is_product { continue }
    for channel, wanted in color {
      error += (Int(drawing[4 * index + channel]) - wanted).pow(2)
      bare_error += (Int(backdrop[channel]) - wanted).pow(2)
    }
  }

  if 2 * error > bare_error { Console.print("the product doesn't show in {text}") }
  2 * error <= bare_error
}

// It's 1% to 3% of the side across, and 60% long. Half are upright or level, as in most catalogs.
fn any_rod(seed: Int, edit rng: random.Rng) -> Outline {
  angle = F64([0, 90, rng.below(180), rng.below(180)][seed % 4]).to_radians()
  (cosine, sine) = (angle.cos(), angle.sin())
  (x, y) = (F64(side) * (0.3 + 0.4 * rng.float()), F64(side) * (0.3 + 0.4 * rng.float()))
  half_width = F64(side) * (0.005 + 0.01 * rng.float())
  covers = List.filled_by(side * side, index => {
    (right, down) = (F64(index % side) - x, F64(index / side) - y)
    (right * cosine + down * sine).abs() < half_width
      and (down * cosine - right * sine).abs() < 0.3 * F64(side)
  })

  Outline { width: side, height: side, covers }
}

// It's 60% of the long side long and 1% to 3% of the short side thick, and may lie against the rim.
fn lengthwise_rod(long: Int, short: Int, is_upright: Bool, edit rng: random.Rng) -> Outline {
  (length, thickness) = (long * 60 / 100, short / 100 + rng.below(2 * short / 100 + 1))
  (start, offset) = (rng.below(long - length + 1), rng.below(short - thickness + 1))
  (width, height) = if is_upright { (short, long) } else { (long, short) }
  covers = List.filled_by(width * height, index => {
    (x, y) = (index % width, index / width)
    (along, across) = if is_upright { (y, x) } else { (x, y) }
    start <= along < start + length and offset <= across < offset + thickness
  })

  Outline { width, height, covers }
}

// A product's color, and a backdrop that's white, nearly white or anything. They differ plainly.
fn any_colors(edit rng: random.Rng) -> (Color, Color) {
  backdrop: Color = [[255; 3], [u8(230 + rng.below(25)); 3], any_color(edit rng)][rng.below(3)]
  loop {
    color = any_color(edit rng)
    if [0, 1, 2].any(channel => (Int(color[channel]) - backdrop[channel]).abs() >= 100) {
      return (color, backdrop)
    }
  }
}
