// Encodes products of all colors on plain backdrops, as README.md defines those. Wherever the rim
// isn't next to the product it has to draw as exactly the backdrop's color, and so does most of the
// rest. An argument gives another number of photos.

import lowpoly { Options }
import random
import ../src/picture { Color }
import ../tests/common { any_color }

const sizes = [(400, 300), (240, 240), (120, 160), (800, 80), (96, 640)]
const lengths = [64, 64, 65, 90, 128, 136, 200, 400]

// A pixel is next to the product if it's within this part of the photo's side.
const reach = 16

// A rectangle, or the oval in it. It may run off the photo.
data Product { left: Int, right: Int, top: Int, bottom: Int, is_oval: Bool }

data Scene { width: Int, height: Int, product: Product }

fn main() -> u8 {
  count = Env.args().first()?.to_int() else 1500
  var lost = 0
  for seed in 0..count {
    var rng = random.new(seed)
    backdrop: Color = [[255; 3], [0; 3], [243; 3], any_color(edit rng)][seed % 4]
    options = Options {
      background: backdrop,
      keep_background: seed % 4 >= 2 or rng.chance(0.2),
      keep_size: rng.chance(0.3),
    }

    scene = any_scene(edit rng)
    photo = scene.photo(backdrop, edit rng)
    length = lengths[rng.below(lengths.size)]
    text = lowpoly.encode(photo, scene.width, scene.height, length, options)
    if not scene.keeps(backdrop, lowpoly.draw(text, scene.width, scene.height)) {
      Console.print("photo {seed}: the backdrop isn't exact in {text}")
      lost += 1
    }
  }

  Console.print("{lost} of {count} plain backdrops were lost")
  u8(lost > 0)
}

fn Scene.keeps(self, backdrop: Color, drawing: [u8]) -> Bool {
  (across, down) = (@width / reach, @height / reach)
  var clear = 0, exact = 0
  for at in 0..@width * @height {
    (x, y) = (at % @width, at / @width)
    if @product.left - across <= x < @product.right + across
        and @product.top - down <= y < @product.bottom + down {
      continue
    }

    is_exact = drawing[4 * at..4 * at + 3] == backdrop
    if @is_on_rim(at) and not is_exact { return false }
    clear += 1
    exact += Int(is_exact)
  }

  2 * exact >= clear
}

fn Scene.is_on_rim(self, at: Int) -> Bool {
  at % @width == 0 or at % @width == @width - 1 or at < @width or at / @width == @height - 1
}

fn Scene.is_product(self, at: Int) -> Bool {
  Product { left, right, top, bottom, is_oval } = @product
  x = F64(2 * (at % @width) + 1 - left - right) / F64(right - left)
  y = F64(2 * (at / @width) + 1 - top - bottom) / F64(bottom - top)
  if is_oval { x * x + y * y < 1.0 } else { x.abs() < 1.0 and y.abs() < 1.0 }
}

// The backdrop fills at least half of the rim and a quarter of the area, and often little more.
fn any_scene(edit rng: random.Rng) -> Scene {
  (width, height) = sizes[rng.below(sizes.size)]
  loop {
    widest = [10, 15, 40][rng.below(3)]
    margins = List.filled_by(4, _ => rng.between(-3, widest))
    product = Product {
      left: width * margins[0] / 100,
      right: width - width * margins[1] / 100,
      top: height * margins[2] / 100,
      bottom: height - height * margins[3] / 100,
      is_oval: rng.chance(0.3),
    }

    scene = Scene { width, height, product }
    var area = 0, rim = 0
    for at in 0..width * height {
      area += Int(not scene.is_product(at))
      rim += Int(scene.is_on_rim(at) and not scene.is_product(at))
    }

    if 4 * area >= width * height and rim >= width + height - 2 { return scene }
  }
}

// The product is often close to the backdrop's color, and has a print whose colors crowd the
// palette. The backdrop is transparent, or opaque with or without patches of noise.
fn Scene.photo(self, backdrop: Color, edit rng: random.Rng) -> List<u8> {
  color = near(backdrop, [12, 30, 60, 255][rng.below(4)], edit rng)
  stripes = List.filled_by(1 + rng.below(12), _ => any_color(edit rng))
  noise = [0, 2][rng.below(2)]
  patches = List.filled_by(97, _ => near(backdrop, noise, edit rng))
  is_cutout = rng.chance(0.3)
  var pixels = List<u8>()
  for at in 0..@width * @height {
    (x, y) = (at % @width, at / @width)
    is_product = @is_product(at)
    if not is_product {
      pixels.extend(if is_cutout { stripes[0] } else { patches[(y / 16 * 13 + x / 16) % 97] })
    } else if 3 * x / @width == 1 and 3 * y / @height == 1 {
      pixels.extend(stripes[(3 * x - @width) * stripes.size / @width])
    } else {
      pixels.extend(color)
    }

    if is_cutout {
      pixels.push(if is_product { 255 } else { 0 })
    }
  }

  pixels
}

fn near(take color: Color, levels: Int, edit rng: random.Rng) -> Color {
  for edit value in color {
    value = u8((value + rng.below(2 * levels + 1) - levels).clamp(0, 255))
  }

  color
}
