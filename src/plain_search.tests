// The search without its tuning. It draws every move that it thinks of, in full.

import random
import ./draft { Draft }
import ./picture { Level, Move, Point, brightness, level_of }
import ./plain_palette
import ./start

// How many places are compared for each point that's added.
const places_tried = 6

// Each of those places is in the worst of this many triangles.
const triangles_compared = 8

// How many other shades a point tries, from those that are closest to its own.
const shades_tried = 3

const neighbors = [(1, 0), (-1, 0), (0, 1), (0, -1), (1, 1), (-1, -1), (1, -1), (-1, 1)]

// Fills the string with points, and then improves them for a number of rounds.
pub fn improve(edit draft: Draft, rounds: Size) {
  // A fixed seed gives the same string for the same photo.
  var rng = random.new(0)
  add_points(edit draft, edit rng)
  for _ in 0..rounds {
    adjust_points(edit draft)
    adjust_palette(edit draft)
    relocate_points(edit draft, edit rng)
    add_points(edit draft, edit rng)
  }
}

// Stops after a run of misses, when the string is full or more points don't help. The more points
// there are, the harder a good place is to hit, so the longer that run has to be.
fn add_points(edit draft: Draft, edit rng: random.Rng) {
  var misses = 0
  while misses < 8 + draft.picture.points.size / 8 {
    target = find_new_point(draft, edit rng)
    if target is some(point) and draft.try_move(:add(point)) { misses = 0 } else { misses += 1 }
  }
}

// The best of a few places in triangles that fit badly, or a variation of it that's better still.
fn find_new_point(draft: Draft, edit rng: random.Rng) -> Point? {
  var places = List<Point>()
  for _ in 0..places_tried { places.push(random_point(draft, edit rng)) }
  rough = try best_addition(draft, places)
  best_addition(draft, [rough] + variations(draft, rough))
}

// Returns none if all their places are taken.
fn best_addition(draft: Draft, candidates: [Point]) -> Point? {
  var best: Point? = none, best_gain = Int.min_value()
  for point in candidates {
    gain = draft.clean_gain(:add(point)) else continue
    if gain > best_gain { (best, best_gain) = (some(point), gain) }
  }

  best
}

// A place in the worst of a few triangles, in the shade that the photo has there.
fn random_point(draft: Draft, edit rng: random.Rng) -> Point {
  errors = draft.scorer.clean.errors
  var slot = rng.below(errors.size)
  for _ in 1..triangles_compared {
    rival = rng.below(errors.size)
    if errors[rival] > errors[slot] { slot = rival }
  }

  var x = 0, y = 0, total = 0
  for corner in draft.scorer.mesh.triangles[slot].corners() {
    weight = 1 + rng.below(16).pow(2)
    x += weight * corner.x
    y += weight * corner.y
    total += weight
  }

  start.matching_point(
    draft.picture,
    draft.scorer.clean.thumbnail,
    u8((x + total / 2) / total),
    u8((y + total / 2) / total),
  )
}

// A point in a few similar shades, and then one step away in each direction.
fn variations(draft: Draft, point: Point) -> List<Point> {
  colors = draft.picture.palette
  own = colors[point.shade]
  var shades = List<u8>()
  for shade, color in colors {
    if color != own { shades.push(u8(shade)) }
  }

  shades.sort_by(shade => plain_palette.distance(colors[shade], own))
  var points = shades.first_items(shades_tried).map(shade => Point { ..point, shade })
  for (right, down) in neighbors {
    x = point.x + right
    y = point.y + down
    if 0 <= x <= draft.picture.grid.across and 0 <= y <= draft.picture.grid.down {
      points.push(Point { ..point, x: u8(x), y: u8(y) })
    }
  }

  points
}

// Gives each point its first variation that helps, for as long as one does.
fn adjust_points(edit draft: Draft) {
  for first in copy draft.picture.points {
    var point = first
    while adjust_point(edit draft, point) is some(better) { point = better }
  }
}

fn adjust_point(edit draft: Draft, point: Point) -> Point? {
  for other in variations(draft, point) {
    move: Move = if other.is_at(point) { :recolor(other) } else { :relocate(point, other) }
    if draft.try_move(move) { return other }
  }

  none
}

// Steps each channel of each color up or down, for as long as that helps.
fn adjust_palette(edit draft: Draft) {
  for shade in 0..draft.picture.palette.size {
    for channel in 0..3 {
      for step in [1, -1] {
        var color = draft.picture.palette[shade]
        while Level.of(level_of(color[channel]) + step) is some(level) {
          before = color[channel]
          color[channel] = brightness(level)
          if draft.picture.has_background {
            // No step passes a kept background, or ends next to it.
            background = draft.picture.palette[0]
            misses =
              [0, 1, 2].map(each_channel => Int(color[each_channel]) - background[each_channel])
            was_beyond = (Int(before) - background[channel]) * step > 4
            if misses[channel] * step > 0 and not was_beyond { break }
            if misses.all(miss => miss.abs() <= 4) { break }
          }

          if not draft.try_move(:remix(u8(shade), color)) { break }
        }
      }
    }
  }
}

// Offers the points that would be missed least a jump to where one is needed.
fn relocate_points(edit draft: Draft, edit rng: random.Rng) {
  var spare = List<(Int, Point)>()
  for point in draft.picture.points {
    if draft.clean_gain(:remove(point)) is some(gain) { spare.push((gain, point)) }
  }

  spare.sort_by(((gain, _)) => gain)
  for _ in 0..spare.size / 2 {
    (_, point) = spare.last() else return
    if draft.try_move(:remove(point))
        or draft.shields_rim(point)
        or try_jump(edit draft, point, edit rng) {
      _ = spare.pop()
    }
  }
}

fn try_jump(edit draft: Draft, point: Point, edit rng: random.Rng) -> Bool {
  find_new_point(draft, edit rng) is some(target) and draft.try_move(:relocate(point, target))
}
