// Made-up product photos: a few shaded or textured parts, on a plain or a busy backdrop.

import random

pub data Photo { width: Int, height: Int, pixels: List<u8> }

pub type Backdrop = white | light_gray | busy | transparent

type Rgb = [F32; 3]
type Texture = smooth | stripes | checks | grain

// An oval or a rounded box. The photo runs from -1 to 1 each way.
data Part {
  x: F32,
  y: F32,
  half_width: F32,
  half_height: F32,
  is_boxy: Bool,
  color: Rgb,
  texture: Texture,
  repeats: F32,
}

// The photo has an alpha channel if the backdrop is transparent.
pub fn photo(seed: Int, width: Int, height: Int, backdrop: Backdrop) -> Photo {
  var rng = random.new(seed)
  parts = List.filled_by(3 + rng.below(4), index => any_part(edit rng, 0.6 / F64(1 + index).sqrt()))
  tiles = List.filled_by(64, _ => any_color(edit rng))
  channels = if backdrop is :transparent { 4 } else { 3 }
  var pixels = List.filled(channels * width * height, u8(0))
  for row in 0..height {
    y = F32(2 * row - height) / F32(height)
    crossed = parts.filter(part => (y - part.y).abs() < part.half_height)
    for column in 0..width {
      x = F32(2 * column - width) / F32(width)
      speck = noise(row * width + column)
      front = product_at(crossed, x, y, speck)
      color = front else backdrop_at(backdrop, tiles, x, y, speck)
      at = channels * (row * width + column)
      for channel, value in color { pixels[at + channel] = u8(value.to_int_clamped(0, 255)) }
      if channels == 4 and front is not none { pixels[at + 3] = 255 }
    }
  }

  Photo { width, height, pixels }
}

fn any_part(edit rng: random.Rng, size: F64) -> Part {
  Part {
    x: F32((0.9 - size) * (rng.float() - 0.5) * 1.6),
    y: F32((0.9 - size) * (rng.float() - 0.5) * 1.6),
    half_width: F32(size * (0.5 + 0.7 * rng.float())),
    half_height: F32(size * (0.5 + 0.7 * rng.float())),
    is_boxy: rng.chance(0.5),
    color: any_color(edit rng),
    texture: Texture.all[rng.below(4)],
    repeats: F32(rng.between(3, 30)),
  }
}

fn any_color(edit rng: random.Rng) -> Rgb {
  [F32(rng.between(20, 240)), F32(rng.between(20, 240)), F32(rng.between(20, 240))]
}

// From 0 to 1.
fn noise(index: Int) -> F32 {
  mixed = u32.wrap(index) *% 0x9e37_79b1
  F32(((mixed ^ (mixed >> 15)) *% 0x85eb_ca6b) >> 24) / 255.0
}

fn product_at(parts: [Part], x: F32, y: F32, speck: F32) -> Rgb? {
  for part in reverse parts {
    if (x - part.x).abs() >= part.half_width { continue }
    u = (x - part.x) / part.half_width
    v = (y - part.y) / part.half_height
    reach = if part.is_boxy { (u * u).powi(3) + (v * v).powi(3) } else { u * u + v * v }
    if reach >= 1.0 { continue }
    band = ((u + 1.0) * part.repeats).to_int_clamped(0, 99)
    tier = ((v + 1.0) * part.repeats).to_int_clamped(0, 99)
    shade: F32 = match part.texture {
      :smooth => 0.0
      :stripes => 0.3 * F32(band % 2)
      :checks => 0.3 * F32((band + tier) % 2)
      :grain => 0.3 * speck
    }

    return lit(part.color, 1.1 - 0.25 * ((u + 0.4).powi(2) + (v + 0.3).powi(2)) - shade)
  }

  none
}

fn backdrop_at(backdrop: Backdrop, tiles: [Rgb], x: F32, y: F32, speck: F32) -> Rgb {
  match backdrop {
    :white => [255.0, 255.0, 255.0]
    :transparent => [0.0, 0.0, 0.0]
    :light_gray => lit([236.0, 236.0, 238.0], 1.0 - 0.03 * y - 0.01 * speck)
    :busy => {
      across = (4.0 * x + y * y + 4.0).to_int_clamped(0, 7)
      down = (4.0 * y + x + 4.0).to_int_clamped(0, 7)
      lit(tiles[8 * down + across], 1.0 - 0.2 * speck)
    }
  }
}

fn lit(color: Rgb, light: F32) -> Rgb { [color[0] * light, color[1] * light, color[2] * light] }
