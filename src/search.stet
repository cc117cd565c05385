// Proposes moves, and lets the draft keep the good ones. Nothing here can make a picture worse or
// too long, so these are only guesses about where to look. Most moves don't help, and a shortlist
// rules those out more cheaply than the draft can.

import random
import ./corner { Channel }
import ./draft { Draft }
import ./format
import ./moments { MomentTable }
import ./palette
import ./picture { Color, Level, Line, Move, Point, brightness, level_of }
import ./scout { Scout }
import ./shortlist { Shortlist }
import ./start

// How many places are compared for each point that's added.
const places_tried = 6

// Each of those places is in the worst of this many triangles.
const triangles_compared = 8

// How many other shades a point tries, from those that are closest to its own.
const shades_tried = 3

const neighbors = [(1, 0), (-1, 0), (0, 1), (0, -1), (1, 1), (-1, -1), (1, -1), (-1, 1)]

// What the search keeps beside the draft.
type Search {
  rng: random.Rng,
  scout: Scout,
  // The moves that are being compared, and the points that they'd place.
  shortlist: Shortlist = Shortlist.new(),
  targets: List<Point> = [],
  // For each shade, those that a point of it tries.
  similar_shades: List<List<u8>>,
}

// Fills the string with points, and then improves them for a number of rounds.
pub fn improve(edit draft: Draft, rounds: Size) {
  claim draft.max_length == old draft.max_length and draft.start == old draft.start
  claim draft.exact == old draft.exact

  var search = Search {
    // A fixed seed gives the same string for the same photo.
    rng: random.new(0),
    scout: Scout.new(MomentTable.new(draft.picture.grid, draft.scorer.clean.thumbnail)),
    similar_shades: similar_shades(draft.picture.palette),
  }

  search.add_points(edit draft)
  for _ in 0..rounds {
    search.adjust_points(edit draft)
    search.adjust_palette(edit draft)
    search.relocate_points(edit draft)
    search.add_points(edit draft)
  }
}

// Stops after a run of misses, when the string is full or more points don't help. The more points
// there are, the harder a good place is to hit, so the longer that run has to be.
fn Search.add_points(edit self, edit draft: Draft) {
  var misses = 0, has_room = format.may_fit_another(draft.picture, draft.max_length)
  while misses < 8 + draft.picture.points.size / 8 {
    misses += 1
    if not has_room {
      // No point can fit, so looking for one is skipped. Its random numbers are still used up, or
      // the later moves would differ from those of src/plain_search.tests, which does look.
      for _ in 0..places_tried { _ = @random_place(draft) }
    } else if @find_new_point(draft) is some(move)
        and @shortlist.gains(move, draft.scorer)
        and draft.try_move(:add(@targets[move])) {
      misses = 0
      has_room = format.may_fit_another(draft.picture, draft.max_length)
    }
  }
}

// The best of a few places in triangles that fit badly, or a variation of it that's better still.
// Returns its number in the shortlist, or none if all the places are taken.
fn Search.find_new_point(edit self, draft: Draft) -> Size? {
  @shortlist.clear()
  @targets.clear()
  for _ in 0..places_tried {
    (x, y) = @random_place(draft)
    if not draft.scorer.mesh.is_free(Point { x, y, shade: 0 }) { continue }
    point = start.matching_point(draft.picture, draft.scorer.clean.thumbnail, x, y)
    @targets.push(point)
    @scout.list_placings(draft.scorer, none, point, [point], edit @shortlist)
  }

  @scout.estimate(draft.scorer, edit @shortlist)
  rough = @targets[try @shortlist.take_best(draft.scorer)]
  @targets.clear()
  @targets.push(rough)
  @add_variations(draft, rough)
  @list_targets(draft, none, rough)
  @shortlist.take_best(draft.scorer)
}

fn Search.list_targets(edit self, draft: Draft, leaving: Point?, center: Point) {
  @shortlist.clear()
  @scout.list_placings(draft.scorer, leaving, center, @targets, edit @shortlist)
  @scout.estimate(draft.scorer, edit @shortlist)
}

// A place in the worst of a few triangles.
fn Search.random_place(edit self, draft: Draft) -> (Line, Line) {
  errors = draft.scorer.clean.errors
  var slot = @rng.below(errors.size)
  for _ in 1..triangles_compared {
    rival = @rng.below(errors.size)
    slot = if errors[rival] > errors[slot] { rival } else { slot }
  }

  var x = 0, y = 0, total = 0
  for corner in draft.scorer.mesh.triangles[slot].corners() {
    root = @rng.below(16)
    weight = 1 + root * root
    x += weight * corner.x
    y += weight * corner.y
    total += weight
  }

  (u8((x + total / 2) / total), u8((y + total / 2) / total))
}

fn similar_shades(colors: [Color]) -> List<List<u8>> {
  List.filled_by(colors.size, own => {
    var shades = List.filled_by(colors.size, shade => u8(shade))

    // A palette repeats its colors if the photo has few, and trying a repeat would change nothing.
    shades.retain(shade => colors[shade] != colors[own])
    shades.sort_by(shade => palette.distance(colors[shade], colors[own]))
    copy shades.first_items(shades_tried)
  })
}

// Adds a point to the targets in a few similar shades, and then at each free place a step away.
fn Search.add_variations(edit self, draft: Draft, point: Point) {
  for shade in @similar_shades[point.shade] { @targets.push(Point { ..point, shade }) }
  grid = draft.picture.grid
  if grid.is_corner(point) { return }
  for (right, down) in neighbors {
    x = point.x + right
    y = point.y + down
    if not (0 <= x <= grid.across and 0 <= y <= grid.down) { continue }
    moved = Point { ..point, x: u8(x), y: u8(y) }
    if draft.scorer.mesh.is_free(moved) { @targets.push(moved) }
  }
}

// Gives each point its first variation that helps, for as long as one does.
fn Search.adjust_points(edit self, edit draft: Draft) {
  for original in copy draft.picture.points {
    var point = original
    while @adjust_point(edit draft, point) is some(better) { point = better }
  }
}

fn Search.adjust_point(edit self, edit draft: Draft, point: Point) -> Point? {
  @targets.clear()
  @add_variations(draft, point)
  if @targets.is_empty() { return none }
  @list_targets(draft, point, point)
  for index, other in @targets {
    if not @shortlist.gains(index, draft.scorer) { continue }
    move: Move = if other.is_at(point) { :recolor(other) } else { :relocate(point, other) }
    if draft.try_move(move) { return other }
  }

  none
}

// Steps each channel of each color but the exact ones up or down, for as long as that helps.
fn Search.adjust_palette(edit self, edit draft: Draft) {
  for shade in 0..draft.picture.palette.size {
    if draft.exact.can_change(shade) { @adjust_color(edit draft, u8(shade)) }
  }

  @similar_shades = similar_shades(draft.picture.palette)
}

fn Search.adjust_color(edit self, edit draft: Draft, shade: u8) {
  // The channels' errors are separate, so a step in one doesn't change what helps another, and all
  // the first steps can be listed together.
  var steps = List<(Channel, Int)>(), colors = List<Color>()
  for channel in 0..3 {
    for step in [1, -1] {
      colors.push(stepped(draft.picture.palette[shade], channel, step) else continue)
      steps.push((channel, step))
    }
  }

  @shortlist.clear()
  @scout.list_remixes(draft.scorer, shade, colors, edit @shortlist)
  @scout.estimate(draft.scorer, edit @shortlist)
  var improved: Channel? = none
  for index, (channel, step) in steps {
    // A step back down would undo the last one up.
    if improved == channel or not @shortlist.gains(index, draft.scorer) { continue }
    while stepped(draft.picture.palette[shade], channel, step) is some(color) {
      if not draft.exact.allows_step(draft.picture.palette[shade], color) { break }
      if not draft.try_move(:remix(shade, color)) { break }
      improved = channel
    }
  }
}

fn stepped(take color: Color, channel: Channel, step: Int) -> Color? {
  color[channel] = brightness(try Level.of(level_of(color[channel]) + step))
  color
}

// Offers the points that would be missed least a jump to where one is needed.
fn Search.relocate_points(edit self, edit draft: Draft) {
  // Of points that tie, the last goes first.
  spare =
    draft.picture.points.reversed().into_filtered(point => not draft.picture.grid.is_corner(point))
  var removals = Shortlist.new()
  for point in spare { @scout.list_removal(draft.scorer, point, edit removals) }
  @scout.estimate(draft.scorer, edit removals)

  var jumping: Point? = none
  for _ in 0..spare.size / 2 {
    if jumping is none {
      point = spare[removals.take_best(draft.scorer) else return]

      // A point that shields the rim can't jump either, and would use up the round's tries.
      if draft.try_move(:remove(point)) or draft.shields_rim(point) { continue }
      jumping = point
    }

    if jumping is some(point) and @try_jump(edit draft, point) { jumping = none }
  }
}

fn Search.try_jump(edit self, edit draft: Draft, point: Point) -> Bool {
  target = @targets[@find_new_point(draft) else return false]
  @targets.clear()
  @targets.push(target)
  @list_targets(draft, point, target)
  @shortlist.gains(0, draft.scorer) and draft.try_move(:relocate(point, target))
}
