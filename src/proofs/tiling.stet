// Why a sweep's triangles have each spot on the grid exactly once.
//
// A triangle has a spot if the crossings of its three sides add up to 1, and otherwise they add up
// to 0. Where two triangles share an edge, its crossings cancel. So the sum over all of them is
// just that of the hull, and that ends up as the grid's rim, which goes around the spot once.

part of sweep

// ## The sides that are in triangles

spec fn flow(sides: [EdgeSide], side: Int, spot: Spot) -> Int {
  if has_side(sides, side) and sides[side].next != outside {
    spot.crossing(start_of(sides, side), sides[side].to)
  } else {
    0
  }
}

spec fn flows(sides: [EdgeSide], spot: Spot) -> List<Int> {
  range_list(0, sides.size).map(side => flow(sides, side, spot))
}

spec fn inner_flow(sides: [EdgeSide], spot: Spot) -> Int {
  opaque

  flows(sides, spot).sum()
}

proof fn three_change(before: [Int], after: [Int], a: Int, b: Int, c: Int) {
  require after.size == before.size, a != b, b != c, c != a
  require 0 <= a < before.size, 0 <= b < before.size, 0 <= c < before.size
  require every at in 0..before.size { at == a or at == b or at == c or after[at] == before[at] }
  claim after.sum() - after[a] - after[b] - after[c]
    == before.sum() - before[a] - before[b] - before[c]
}

proof fn adding_keeps_flow(before: [EdgeSide], after: [EdgeSide]) {
  require before.size % 2 == 0, after.size == before.size + 2
  require every side in 0..before.size { after[side] == before[side] }
  require after[before.size].next == outside, after[before.size + 1].next == outside
  claim every spot: Spot { inner_flow(after, spot) == inner_flow(before, spot) } by {
    prove flows(after, spot) == flows(before, spot) + [0, 0]
  }
}

proof fn linking_adds_flow(before: [EdgeSide], after: [EdgeSide], a: Int, b: Int, c: Int) {
  require after.size == before.size, before.size <= max_sides
  require is_outer(before, a), is_outer(before, b), is_outer(before, c), go_around(before, a, b, c)
  require after[a].next == b, after[b].next == c, after[c].next == a
  require every side in 0..before.size {
    after[side].to == before[side].to
      and (side == a or side == b or side == c or after[side].next == before[side].next)
  }

  claim every spot: Spot {
    inner_flow(after, spot)
      == inner_flow(before, spot) + spot.winding(before[a].to, before[b].to, before[c].to)
  } by {
    three_change(flows(before, spot), flows(after, spot), a, b, c)
  }
}

// Both sides of the flipped edge are in triangles, so it cancels before and after.
proof fn flip_keeps_flow(before: [EdgeSide], after: [EdgeSide], side: Int, other: Int) {
  require after.size == before.size, has_side(before, side), 0 <= other < before.size
  require other != side, other != twin(side)
  require before[side].next != outside, before[twin(side)].next != outside
  require every at in 0..before.size {
    (after[at].next == outside) == (before[at].next == outside)
      and (at == side or at == twin(side) or after[at].to == before[at].to)
  }

  claim every spot: Spot { inner_flow(after, spot) == inner_flow(before, spot) } by {
    three_change(flows(before, spot), flows(after, spot), side, twin(side), other)
    prove flow(after, other, spot) == flow(before, other, spot)
    spot.cancels(before[side].to, start_of(before, side))
    spot.cancels(after[side].to, start_of(after, side))
  }
}

// ## Listing each triangle once

// Of a triangle's three sides, the one that points to its first corner.
spec fn leader(sides: [EdgeSide], side: Int) -> Int {
  opaque

  first = sides.get(side) else return side
  second = sides.get(first.next) else return side
  third = sides.get(second.next) else return side
  if first.to.rank() < min(second.to.rank(), third.to.rank()) { return side }
  if second.to.rank() < third.to.rank() { first.next } else { second.next }
}

// The flows of the triangles whose leaders come before `end`.
spec fn listed_flows(sides: [EdgeSide], end: Int, spot: Spot) -> List<Int> {
  range_list(0, sides.size)
    .map(side => if leader(sides, side) < end { flow(sides, side, spot) } else { 0 })
}

spec fn listed_flow(sides: [EdgeSide], end: Int, spot: Spot) -> Int {
  opaque

  listed_flows(sides, end, spot).sum()
}

spec fn leads(sides: [EdgeSide], side: Int) -> Bool {
  0 <= side < sides.size and sides[side].next < sides.size and leader(sides, side) == side
}

proof fn follows_leader(sides: [EdgeSide], side: Int) {
  require are_linked(sides), 0 <= side < sides.size, sides[side].next != outside

  spec (second, third) = (sides[side].next, sides[sides[side].next].next)
  spec first = leader(sides, side)
  claim sides[side].next < sides.size and is_triangle(sides, side, second, third)
  claim first == side or first == second or first == third
  claim leader(sides, second) == first and leader(sides, third) == first
  claim (first == side)
    == (sides[side].to.rank() < min(sides[second].to.rank(), sides[third].to.rank()))
}

proof fn none_then_all_are_listed(sides: [EdgeSide]) {
  require are_linked(sides)
  claim every spot: Spot {
    listed_flow(sides, 0, spot) == 0
      and listed_flow(sides, sides.size, spot) == inner_flow(sides, spot)
  } by {
    prove every side in 0..sides.size {
      sides[side].next == outside or 0 <= leader(sides, side) < sides.size
    }

    prove every each in listed_flows(sides, 0, spot) { each == 0 }
  }
}

proof fn passing_adds_nothing(sides: [EdgeSide], at: Int) {
  require are_linked(sides), 0 <= at < sides.size, not leads(sides, at)
  claim every spot: Spot {
    listed_flow(sides, at + 1, spot) == listed_flow(sides, at, spot)
  } by {
    prove every side in 0..sides.size {
      sides[side].next == outside or leader(sides, side) != at
    } by {
      follows_leader(sides, side)
    }
  }
}

proof fn listing_adds_one(sides: [EdgeSide], at: Int, second: Int, third: Int, triangle: Triangle) {
  require are_linked(sides), leads(sides, at), is_triangle(sides, at, second, third)
  require triangle == Triangle { a: sides[at].to, b: sides[second].to, c: sides[third].to }
  claim every spot: Spot {
    listed_flow(sides, at + 1, spot) == listed_flow(sides, at, spot) + Int(spot.is_in(triangle))
  } by {
    follows_leader(sides, at)
    prove every side in 0..sides.size {
      sides[side].next == outside
        or leader(sides, side) != at
        or side == at
        or side == second
        or side == third
    }

    three_change(
      listed_flows(sides, at, spot),
      listed_flows(sides, at + 1, spot),
      at,
      second,
      third,
    )
    spot.winds_once(triangle)
    unfold listed_flow(sides, at + 1, spot)
    unfold listed_flow(sides, at, spot)
  }
}

// ## The hull

spec fn flow_along(corners: [Point], spot: Spot) -> Int {
  if corners.size < 2 { return 0 }
  last = corners.size - 1
  flow_along(corners[..last], spot) + spot.crossing(corners[last - 1], corners[last])
}

// The left chain runs down the rim, and then to the right.
spec fn is_left_edge(grid: Grid, from: Point, to: Point) -> Bool {
  can_follow(grid, from, to)
    and (from.x < to.x or (from.x == 0 and to.x == 0))
    and keeps_bottom_left(grid, from, to)
}

// The right one runs along the rim, and then down to the left.
spec fn is_right_edge(grid: Grid, from: Point, to: Point) -> Bool {
  can_follow(grid, from, to)
    and (to.y == 0
      or (from.x == grid.across and to.x == grid.across)
      or (to.x < from.x and from.y < to.y))
    and keeps_top_right(grid, from, to)
}

spec fn Chain.is_left(self, grid: Grid) -> Bool {
  @corners.size > 0
    and @corners[0].rank() == 0
    and every k in 1..@corners.size { is_left_edge(grid, @corners[k - 1], @corners[k]) }
}

spec fn Chain.is_right(self, grid: Grid) -> Bool {
  @corners.size > 0
    and @corners[0].rank() == 0
    and every k in 1..@corners.size { is_right_edge(grid, @corners[k - 1], @corners[k]) }
}

spec fn can_follow(grid: Grid, from: Point, to: Point) -> Bool {
  grid.has(from) and grid.has(to) and from.rank() < to.rank()
}

// An edge between these two wouldn't cut off that corner of the grid.
spec fn keeps_bottom_left(grid: Grid, from: Point, to: Point) -> Bool {
  to.x == 0 or to.y < grid.down or from.y == grid.down
}

spec fn keeps_top_right(grid: Grid, from: Point, to: Point) -> Bool {
  to.y == 0 or from.y > 0 or from.x == grid.across
}

// If a new point sees the chain's last edge it skips no corner of the grid by taking its place, and
// otherwise it carries on the chain's shape.
proof fn left_turn(grid: Grid, earlier: Point, latest: Point, point: Point) {
  require is_left_edge(grid, earlier, latest), can_follow(grid, latest, point)
  require keeps_bottom_left(grid, latest, point)
  claim if turn(earlier, latest, point) > 0 {
    keeps_bottom_left(grid, earlier, point)
  } else {
    is_left_edge(grid, latest, point)
  }
}

proof fn right_turn(grid: Grid, earlier: Point, latest: Point, point: Point) {
  require is_right_edge(grid, earlier, latest), can_follow(grid, latest, point)
  require keeps_top_right(grid, latest, point)
  claim if turn(latest, earlier, point) > 0 {
    keeps_top_right(grid, earlier, point)
  } else {
    is_right_edge(grid, latest, point)
  }
}

// Once the left chain ends on the left or the bottom border, all of it is there.
proof fn left_border_has_no_flow(corners: [Point], grid: Grid, spot: Spot) {
  require corners.size > 0, spot.is_on(grid)
  require every k in 1..corners.size { is_left_edge(grid, corners[k - 1], corners[k]) }
  require corners[corners.size - 1].x == 0 or corners[corners.size - 1].y == grid.down
  claim flow_along(corners, spot) == 0

  last = corners.size - 1
  if last > 0 { left_border_has_no_flow(corners[..last], grid, spot) }
}

proof fn right_border_has_flow(corners: [Point], grid: Grid, spot: Spot) {
  require corners.size > 0, spot.is_on(grid), corners[0].rank() == 0
  require every k in 1..corners.size { is_right_edge(grid, corners[k - 1], corners[k]) }
  require corners[corners.size - 1].x == grid.across or corners[corners.size - 1].y == 0
  claim flow_along(corners, spot) == Int(spot.is_above(corners[corners.size - 1]))

  last = corners.size - 1
  if last > 0 {
    right_border_has_flow(corners[..last], grid, spot)
    spot.crosses_border(grid, corners[last - 1], corners[last])
  }
}

proof fn skips_no_corner(grid: Grid, points: [Point], index: Int) {
  require grid.is_spanned_by(points), 0 < index < points.size
  claim can_follow(grid, points[index - 1], points[index])
  claim keeps_bottom_left(grid, points[index - 1], points[index])
  claim keeps_top_right(grid, points[index - 1], points[index])
}
