// Encodes thin products, such as pencils and knitting needles, at any place and angle and in any
// color, and expects them to show. One that's left out still gets a safe string that draws, so no
// rule about the string can notice it. An argument gives another number of photos.

import lowpoly
import random

const side = 300

// The search makes one move at a time, so it can't promise to find every product. NOTES.md says
// which it misses.
const photos_per_loss = 200

type Rgb = [Int; 3]

fn main() -> u8 {
  count = Env.args().first()?.to_int() else 400
  var lost = 0
  for seed in 0..count {
    var rng = random.new(seed)
    shape = any_rod(seed, edit rng)
    (color, backdrop) = any_colors(edit rng)
    photo = List.filled_by(3 * side * side, at => {
      u8(if shape[at / 3] { color[at % 3] } else { backdrop[at % 3] })
    })

    text = lowpoly.encode(photo, side, side, [200, 200, 400, 600][rng.below(4)])
    if not shows(text, shape, color, backdrop) {
      Console.print("photo {seed}: the product doesn't show in {text}")
      lost += 1
    }
  }

  Console.print("{lost} of {count} products were lost")
  u8(lost > count / photos_per_loss)
}

// Where the product is, the drawing has at most half the error that the bare backdrop would.
fn shows(text: Str, shape: [Bool], color: Rgb, backdrop: Rgb) -> Bool {
  drawing = lowpoly.draw(text, side, side)
  var error = 0, bare_error = 0
  for index, is_product in shape {
    if not is_product { continue }
    for channel, wanted in color {
      error += (Int(drawing[4 * index + channel]) - wanted).pow(2)
      bare_error += (backdrop[channel] - wanted).pow(2)
    }
  }

  2 * error <= bare_error
}

// Which pixels a rod covers. It's 1% to 3% of the side across, and 60% long. Half are upright or
// level, as in most catalogs.
fn any_rod(seed: Int, edit rng: random.Rng) -> List<Bool> {
  angle = F64([0, 90, rng.below(180), rng.below(180)][seed % 4]).to_radians()
  (cosine, sine) = (angle.cos(), angle.sin())
  (x, y) = (F64(side) * (0.3 + 0.4 * rng.float()), F64(side) * (0.3 + 0.4 * rng.float()))
  half_width = F64(side) * (0.005 + 0.01 * rng.float())
  List.filled_by(side * side, index => {
    (right, down) = (F64(index % side) - x, F64(index / side) - y)
    (right * cosine + down * sine).abs() < half_width
      and (down * cosine - right * sine).abs() < 0.3 * F64(side)
  })
}

// A product's color, and a backdrop that's white, nearly white or anything. They differ plainly.
fn any_colors(edit rng: random.Rng) -> (Rgb, Rgb) {
  backdrop = [[255; 3], [230 + rng.below(25); 3], any_color(edit rng)][rng.below(3)]
  loop {
    color = any_color(edit rng)
    if [0, 1, 2].any(channel => (color[channel] - backdrop[channel]).abs() >= 100) {
      return (color, backdrop)
    }
  }
}

fn any_color(edit rng: random.Rng) -> Rgb { [rng.below(256), rng.below(256), rng.below(256)] }
