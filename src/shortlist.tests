import random
import ./draft { Draft }
import ./photo { Photo }
import ./picture { Color, Grid, Move, Picture, Point, coarse_color, is_background }
import ./plain_raster
import ./samples { Percent, SmallGrid, draft_of, noisy_thumbnail, random_picture }
import ./scout { Scout }
import ./thumbnail { Thumbnail, side_for }
import ./triangle
import ./corner

// Checks a shortlist of these moves against the draft, which draws them.
fn expect_true_answers(edit shortlist: Shortlist, draft: Draft, moves: [Move]) {
  var gains = List<Int>()
  for move in moves {
    gains.push(draft.clean_gain(move) else panic("the move is allowed"))
  }

  for index, entry in shortlist.entries {
    expect entry.least <= F64(gains[index]) <= entry.most
    for at in entry.first..entry.end { expect_true_bounds(shortlist, at, draft.scorer) }
  }

  var other = copy shortlist
  for index, gain in gains { expect other.gains(index, draft.scorer) == (gain > 0) }
  for index in List.filled_by(moves.size, index => index).sorted_by(index => -gains[index]) {
    expect shortlist.take_best(draft.scorer) == index
  }

  expect shortlist.take_best(draft.scorer) is none
}

fn expect_true_bounds(shortlist: Shortlist, at: Size, scorer: Scorer) {
  [a, b, c] = face_of(shortlist.pieces[at])
  (low, high) = (shortlist.lows[at], shortlist.highs[at])
  if triangle.turn(corner.point_of(a), corner.point_of(b), corner.point_of(c)) == 0 {
    expect low == 0.0 and high == 0.0
    return
  }

  expect low <= F64(scorer.clean_error_of([a, b, c])) <= high
  if a & 0xffff == b & 0xffff and a & 0xffff == c & 0xffff { expect low == high }
}

// Tries each kind of move, at random places.
fn expect_true_shortlists(picture: Picture, thumbnail: Thumbnail, seed: u32) {
  grid = picture.grid
  draft = draft_of(picture, thumbnail, Int.max_value())
  var scout = Scout.new(MomentTable.new(grid, draft.scorer.clean.thumbnail)), rng = random.new(seed)
  for _ in 0..3 {
    var shortlist = Shortlist.new(), moves = List<Move>()
    point = picture.points[rng.below(picture.points.size)]
    anywhere = grid.point_at(rng.below(grid.places()), u8(rng.below(picture.palette.size)))

    // A point in other shades, and a step away.
    var targets = [Point { ..point, shade: 0 }, Point { ..point, shade: 1 }].list()
    if not grid.is_corner(point) { targets.append(free_places_around(picture, point)) }
    scout.list_placings(draft.scorer, point, point, targets, edit shortlist)
    for to in targets {
      moves.push(if to.is_at(point) { :recolor(to) } else { :relocate(point, to) })
    }

    // New points, and a jump.
    targets = free_places_around(picture, anywhere)
    if not targets.is_empty() {
      scout.list_placings(draft.scorer, none, anywhere, targets, edit shortlist)
      for to in targets { moves.push(:add(to)) }
    }

    if not grid.is_corner(point) {
      scout.list_removal(draft.scorer, point, edit shortlist)
      moves.push(:remove(point))
      if picture.is_free(anywhere) {
        scout.list_placings(draft.scorer, point, anywhere, [anywhere], edit shortlist)
        moves.push(:relocate(point, anywhere))
      }
    }

    if not is_background(point.shade, picture.has_background) {
      colors: List<Color> = [picture.palette[1], coarse_color([u8(rng.below(32)), 0, 31])]
      scout.list_remixes(draft.scorer, point.shade, colors, edit shortlist)
      for color in colors { moves.push(:remix(point.shade, color)) }
    }

    scout.estimate(draft.scorer, edit shortlist)
    expect shortlist.entries.size == moves.size
    expect_true_answers(edit shortlist, draft, moves)
  }
}

fn free_places_around(picture: Picture, center: Point) -> List<Point> {
  var points = List<Point>()
  for y in max(Int(center.y) - 1, 0)..=min(Int(center.y) + 1, picture.grid.down) {
    for x in max(Int(center.x) - 1, 0)..=min(Int(center.x) + 1, picture.grid.across) {
      points.push(Point { ..center, x: u8(x), y: u8(y) })
    }
  }

  points.filter(point => picture.is_free(point))
}

test "a shortlist's answers are the draft's" (
  grid: Grid,
  percent: Percent,
  seed: u32,
  background: Color?,
) {
  expect_true_shortlists(
    random_picture(grid, 2, percent / 10, seed, background),
    noisy_thumbnail(grid, seed),
    seed,
  )
}

test "a shortlist is right on a crowded grid, where circles tie" (
  grid: SmallGrid,
  percent: Percent,
  seed: u32,
) {
  expect_true_shortlists(random_picture(grid, 1, percent, seed), noisy_thumbnail(grid, seed), seed)
}

// The error is then nothing but rounding.
test "a shortlist is right when the photo is the drawing itself" (
  grid: SmallGrid,
  percent: Percent,
  seed: u32,
  background: Color?,
) {
  picture = random_picture(grid, 2, percent, seed, background)
  (width, height) = (side_for(grid.across), side_for(grid.down))
  photo = Photo { pixels: plain_raster.draw(picture, width, height), width, height, channels: 4 }
  expect_true_shortlists(picture, Thumbnail.of(photo, [0, 0, 0], width, height), seed)
}

test "a shortlist is right for the largest errors, the thinnest triangles and the most neighbors" {
  var picture = random_picture(Grid { across: 63, down: 63 }, 1, 0, 1)
  picture.palette = [[255, 255, 255], each([255, 255, 255], [0, 0, 0])]
  if each(false, true) {
    picture = picture.after(:add(Point { x: 31, y: 31, shade: 0 }))
    for x in 1..63 {
      picture = picture.after(:add(Point { x: u8(x), y: 63, shade: u8(x % 2) }))
    }
  }

  black = Photo { pixels: [0, 0, 0], width: 1, height: 1, channels: 3 }
  expect_true_shortlists(picture, Thumbnail.of(black, [0, 0, 0], 189, 189), each(1, 2))
}

test "a move that plainly helps, or plainly doesn't, isn't drawn" {
  grid = Grid { across: 20, down: 20 }
  var picture = random_picture(grid, 1, 0, 1)
  picture.palette = [[132, 132, 132], [0, 0, 0]]
  for edit point in picture.points { point.shade = 0 }
  photo = Photo { pixels: [200, 200, 200], width: 1, height: 1, channels: 3 }
  draft = draft_of(picture, Thumbnail.of(photo, [0, 0, 0], 60, 60), 100)
  var scout = Scout.new(MomentTable.new(grid, draft.scorer.clean.thumbnail))
  var shortlist = Shortlist.new()
  point = Point { x: 7, y: 9, shade: 1 }
  scout.list_placings(draft.scorer, none, point, [point], edit shortlist)
  scout.list_remixes(draft.scorer, 0, [[140, 132, 132]], edit shortlist)
  scout.estimate(draft.scorer, edit shortlist)
  expect not shortlist.gains(0, draft.scorer) and shortlist.gains(1, draft.scorer)
  expect shortlist.entries.all(entry => entry.looked_at == 0)
}
