// A second decoder, which says what a string of version 0 means. It imports nothing of the package,
// so no slip there can change it too. Shops have these strings stored, so don't edit it to suit a
// change in the package.

import random

const alphabet = "ABCDEFGHIJKLMNOPQRSTUVWXYZabcdefghijklmnopqrstuvwxyz0123456789-_"

data Spot { x: Int, y: Int, color: [Int; 3] }
data Decoded { across: Int, down: Int, spots: List<Spot> }

// Returns none if the string is damaged.
pub fn draw(text: Str, width: Int, height: Int) -> List<u8>? {
  decoded = try parse(text)
  var pixels = List.filled(4 * width * height, u8(0)), coats = List.filled(width * height, 0)
  for [a, b, c] in triangles(decoded.spots) {
    for row in 0..height {
      for column in 0..width {
        is_inside = [(a, b), (b, c), (c, a)].all(((from, to)) => {
          right = ((2 * column + 1) * decoded.across - 2 * width * from.x) * height
          below = ((2 * row + 1) * decoded.down - 2 * height * from.y) * width
          side = (to.x - from.x) * below - (to.y - from.y) * right

          // A triangle has its left and top edges.
          side > 0 or (side == 0 and (to.y < from.y or (to.y == from.y and to.x > from.x)))
        })

        if not is_inside { continue }
        at = row * width + column
        coats[at] += 1
        pixels[4 * at + 3] = 255
        for channel in 0..3 {
          pixels[4 * at + channel] = blend(decoded, [a, b, c], channel, width, height, column, row)
        }
      }
    }
  }

  expect coats.all(count => count == 1)
  pixels
}

// Removes a number's bits from the end of the list.
fn take_number(edit bits: List<Int>, width: Int) -> Int? {
  var number = 0
  for _ in 0..width { number = 2 * number + try bits.pop() }
  number
}

fn parse(text: Str) -> Decoded? {
  var bits = List<Int>()
  for c in reverse text.bytes {
    digit = try alphabet.find(c)
    for shift in 0..6 { bits.push((digit >> shift) & 1) }
  }

  version = try take_number(edit bits, 3)
  shade_bits = try take_number(edit bits, 3)
  across = try take_number(edit bits, 6)
  down = try take_number(edit bits, 6)
  gap_bits = try take_number(edit bits, 3)
  if version != 0 or across == 0 or down == 0 { return none }

  var palette = List.filled(1 << shade_bits, [0; 3])
  for edit color in palette {
    for edit value in color { value = (try take_number(edit bits, 5)) * 33 / 4 }
  }

  var spots = List<Spot>(), place = 0
  loop {
    (x, y) = (place % (across + 1), place / (across + 1))
    if y > down { return none }
    spots.push(Spot { x, y, color: palette[try take_number(edit bits, shade_bits)] })
    if x == across and y == down { break }
    while (try take_number(edit bits, 1)) == 1 { place += 1 << gap_bits }
    place += 1 + try take_number(edit bits, gap_bits)
  }

  for (x, y) in [(across, 0), (0, down)] {
    if not spots.any(spot => spot.x == x and spot.y == y) { return none }
  }

  if bits.size >= 6 or bits.has(1) { return none }
  Decoded { across, down, spots }
}

fn area(a: Spot, b: Spot, c: Spot) -> Int {
  a.x * (b.y - c.y) + b.x * (c.y - a.y) + c.x * (a.y - b.y)
}

// The textbook's determinant, which is positive if p is inside the circle.
fn in_circle(a: Spot, b: Spot, c: Spot, p: Spot) -> Int {
  [(a, b, c), (b, c, a), (c, a, b)].sum(((u, v, w)) => {
    ((u.x - p.x) * (u.x - p.x) + (u.y - p.y) * (u.y - p.y)) * area(p, v, w)
  })
}

// Delaunay's rule, tried on every three points. Those on one circle make a fan from the first.
fn triangles(spots: [Spot]) -> List<[Spot; 3]> {
  var found = List<[Spot; 3]>()
  for index, a in spots {
    for b in spots[index + 1..] {
      for c in spots[index + 1..] {
        if area(a, b, c) <= 0 or spots.any(p => in_circle(a, b, c, p) > 0) { continue }
        polygon = spots.filter(p => in_circle(a, b, c, p) == 0)
        if polygon[0] == a and polygon.all(p => area(b, c, p) >= 0) { found.push([a, b, c]) }
      }
    }
  }

  found
}

// How this rounds is part of what a string means.
fn blend(
  decoded: Decoded,
  corners: [Spot; 3],
  channel: Int,
  width: Int,
  height: Int,
  column: Int,
  row: Int,
) -> u8 {
  [a, b, c] = corners
  (rise_b, rise_c) = (b.color[channel] - a.color[channel], c.color[channel] - a.color[channel])
  slope_x = rise_b * (c.y - a.y) - rise_c * (b.y - a.y)
  slope_y = rise_c * (b.x - a.x) - rise_b * (c.x - a.x)
  step_x = (slope_x * ((decoded.across << 40) / (area(a, b, c) * width)) + (1 << 15)) >> 16
  step_y = (slope_y * ((decoded.down << 40) / (area(a, b, c) * height)) + (1 << 15)) >> 16
  fall = ((slope_x * a.x + slope_y * a.y) * ((1 << 40) / area(a, b, c))) >> 16
  origin = (a.color[channel] << 24) - fall + ((step_x + step_y) >> 1) + (1 << 23)
  u8((origin + step_x * column + step_y * row) >> 24)
}

// A valid string with about that many points. It may use any number of bits for its gaps and
// shades, and not just those that the encoder would choose.
pub fn random_string(across: Int, down: Int, point_count: Int, seed: u32) -> Text {
  var rng = random.new(seed), bits = List<Int>()
  (shade_bits, gap_bits) = (rng.below(8), rng.below(8))
  for (number, width) in [(0, 3), (shade_bits, 3), (across, 6), (down, 6), (gap_bits, 3)] {
    put_number(edit bits, number, width)
  }

  for _ in 0..(15 << shade_bits) + shade_bits { bits.push(rng.below(2)) }
  var gap = 0
  places = (across + 1) * (down + 1)
  for place in 1..places {
    is_corner = [across, places - 1 - across, places - 1].has(place)
    if not is_corner and rng.below(places) >= point_count {
      gap += 1
      continue
    }

    bits.grow_by(gap >> gap_bits, 1)
    put_number(edit bits, gap % (1 << gap_bits), gap_bits + 1)
    put_number(edit bits, rng.below(1 << shade_bits), shade_bits)
    gap = 0
  }

  bits.grow_to(bits.size.round_up(6), 0)
  bits.reverse()
  var text = ""
  while take_number(edit bits, 6) is some(digit) { text.push(alphabet[digit]) }
  text
}

fn put_number(edit bits: List<Int>, number: Int, width: Int) {
  for shift in reverse 0..width { bits.push((number >> shift) & 1) }
}
