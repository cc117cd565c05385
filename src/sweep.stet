// Finds a finished picture's triangles, for drawing. They're the ones that a Mesh has, in another
// order, and take a fraction of the time.
//
// The points come in reading order, so each is outside the triangles so far. It's joined to the
// edges of their hull that it can see, and then edges are flipped until the rule holds again.

part proofs/sweep, proofs/tiling

import ./cover { Spot }
import ./picture { Grid, Point, max_places }
import ./triangle { Triangle, flip_stays_clockwise, is_in_circle, turn }

// An edge has two sides, whose positions differ in the lowest bit. Each side points to one end, and
// `next` goes clockwise around the triangle that's on its right.
data EdgeSide { to: Point, next: u16 = outside }

// A side with no triangle. There are under three edges for each point, and so under six sides.
const outside: u16 = 0xffff
const max_sides = 6 * max_places

type Sweep { sides: List<EdgeSide> = [], doubtful: List<u16> = [], points: ProofOnly<List<Point>> }

// The hull's outer sides on the left or on the right, from the first point to the latest. The left
// ones are even and point that way, and the right ones are odd and point back.
type Chain { sides: List<u16> = [], corners: ProofOnly<List<Point>> }

pub fn triangles(grid: Grid, points: [Point]) -> List<Triangle> {
  proved require grid.is_spanned_by(points)
  claim never panics
  claim terminates
  claim result.size <= max_sides
  claim every triangle in result { is_among(triangle, points) and triangle.is_proper() }

  // There are no cracks and no overlaps.
  claim every spot: Spot {
    if spot.is_on(grid) { result.count(triangle => spot.is_in(triangle)) == 1 }
  }

  var sweep = Sweep { points: proof_only(points) }
  sweep.sides.reserve_exact(6 * points.size)
  var left = Chain { corners: proof_only([points[0]]) }, right = copy left

  for index in 1..points.size {
    invariant left.is_outside(sweep.sides, 0) and left.end() == points[index - 1]
    invariant right.is_outside(sweep.sides, 1) and right.end() == points[index - 1]
    invariant sweep.sides.size + 2 * (left.sides.size + right.sides.size) == 6 * (index - 1)
    invariant index - 1 <= points[index - 1].rank()
    invariant left.is_left(grid) and right.is_right(grid)
    invariant every spot: Spot {
      inner_flow(sweep.sides, spot)
        == flow_along(right.corners, spot) - flow_along(left.corners, spot)
    }

    proof skips_no_corner(grid, points, index)
    point = points[index]
    spec before = sweep.sides
    arriving = sweep.add_edge(points[index - 1], point)
    proof {
      left.stays_outside(before, sweep.sides, 0)
      right.stays_outside(before, sweep.sides, 1)
    }

    spec joined = sweep.sides
    prove joins(joined, 1, arriving + 1, points[index - 1], point)
    sweep.join_left(edit left, arriving, point, proof_only(grid))
    spec half_done = sweep.sides
    prove stays_outer(joined, half_done, arriving + 1)
    sweep.join_right(edit right, reversed(arriving), point, proof_only(grid))
  }

  prove every spot: Spot {
    if spot.is_on(grid) { inner_flow(sweep.sides, spot) == 1 }
  } by {
    left_border_has_no_flow(left.corners, grid, spot)
    right_border_has_flow(right.corners, grid, spot)
  }

  sweep.finished_triangles()
}

spec fn is_among(triangle: Triangle, points: [Point]) -> Bool {
  points.has(triangle.a) and points.has(triangle.b) and points.has(triangle.c)
}

// Joins a new point to the sides on the left that it can see. `first` comes from the point before.
inline fn Sweep.join_left(
  edit self,
  edit left: Chain,
  first: u16,
  point: Point,
  grid: ProofOnly<Grid>,
) {
  proved require @is_sound(), @doubtful.is_empty(), @points.has(point)
  proved require left.is_outside(@sides, 0), left.leads_to(@sides, 0, first, point)
  proved require @sides.size + 2 * left.sides.size <= max_sides
  proved require left.is_left(grid),
    can_follow(grid, left.end(), point),
    keeps_bottom_left(grid, left.end(), point)
  claim @is_sound() and @doubtful.is_empty() and @points == old @points
  claim left.is_outside(@sides, 0) and left.end() == point
  claim keeps_outer(old @sides, @sides, 1)
  claim @sides.size + 2 * left.sides.size == old @sides.size + 2 * old left.sides.size + 2
  claim left.is_left(grid)
  claim every spot: Spot {
    inner_flow(@sides, spot) + flow_along(left.corners, spot)
      == inner_flow(old @sides, spot)
        + flow_along(old left.corners, spot)
        + spot.crossing((old left).end(), point)
  }

  var arriving = first
  while left.sides.last() is some(side) and @faces(side, point) {
    invariant @is_sound() and @doubtful.is_empty() and @points == old @points
    invariant left.is_outside(@sides, 0) and left.leads_to(@sides, 0, arriving, point)
    invariant @sides.size + 2 * left.sides.size == old @sides.size + 2 * old left.sides.size
    invariant left.is_left(grid)
      and can_follow(grid, left.end(), point)
      and keeps_bottom_left(grid, left.end(), point)
    invariant every spot: Spot {
      inner_flow(@sides, spot) + flow_along(left.corners, spot) + spot.crossing(left.end(), point)
        == inner_flow(old @sides, spot)
          + flow_along(old left.corners, spot)
          + spot.crossing((old left).end(), point)
    }

    spec before = @sides
    spec (earlier, latest) = (left.corners[left.sides.size - 1], left.end())
    prove joins(@sides, 0, side, earlier, latest)
    proof {
      rotated(earlier, latest, point)
      left_turn(grid, earlier, latest, point)
      prove every spot: Spot {
        spot.crossing(point, earlier) == -spot.crossing(earlier, point)
      }
    }

    edge = @add_edge(@sides[reversed(side)].to, point)
    prove joins(@sides, 0, edge, earlier, point)
    @add_triangle(side, arriving, reversed(edge))
    prove joins(@sides, 0, edge, earlier, point)
    prove every at in 0..before.size {
      at == side or at == arriving or stays_outer(before, @sides, at)
    }

    arriving = edge
    left.pop()
  }

  left.push(arriving, point)
}

// The same on the right, where `first` goes back to the point before.
inline fn Sweep.join_right(
  edit self,
  edit right: Chain,
  first: u16,
  point: Point,
  grid: ProofOnly<Grid>,
) {
  proved require @is_sound(), @doubtful.is_empty(), @points.has(point)
  proved require right.is_outside(@sides, 1), right.leads_to(@sides, 1, first, point)
  proved require @sides.size + 2 * right.sides.size <= max_sides
  proved require right.is_right(grid),
    can_follow(grid, right.end(), point),
    keeps_top_right(grid, right.end(), point)
  claim @is_sound() and @doubtful.is_empty() and @points == old @points
  claim right.is_outside(@sides, 1) and right.end() == point
  claim keeps_outer(old @sides, @sides, 0)
  claim @sides.size + 2 * right.sides.size == old @sides.size + 2 * old right.sides.size + 2
  claim right.is_right(grid)
  claim every spot: Spot {
    flow_along(right.corners, spot) - inner_flow(@sides, spot)
      == flow_along(old right.corners, spot)
        - inner_flow(old @sides, spot)
        + spot.crossing((old right).end(), point)
  }

  var leaving = first
  while right.sides.last() is some(side) and @faces(side, point) {
    invariant @is_sound() and @doubtful.is_empty() and @points == old @points
    invariant right.is_outside(@sides, 1) and right.leads_to(@sides, 1, leaving, point)
    invariant keeps_outer(old @sides, @sides, 0)
    invariant @sides.size + 2 * right.sides.size == old @sides.size + 2 * old right.sides.size
    invariant right.is_right(grid)
      and can_follow(grid, right.end(), point)
      and keeps_top_right(grid, right.end(), point)
    invariant every spot: Spot {
      flow_along(right.corners, spot) - inner_flow(@sides, spot) + spot.crossing(right.end(), point)
        == flow_along(old right.corners, spot)
          - inner_flow(old @sides, spot)
          + spot.crossing((old right).end(), point)
    }

    spec before = @sides
    spec (earlier, latest) = (right.corners[right.sides.size - 1], right.end())
    prove joins(@sides, 1, side, earlier, latest)
    proof {
      rotated(latest, earlier, point)
      right_turn(grid, earlier, latest, point)
      prove every spot: Spot {
        spot.winding(earlier, point, latest)
          == spot.crossing(earlier, point)
            - spot.crossing(earlier, latest)
            - spot.crossing(latest, point)
      } by {
        spot.cancels(point, latest)
      }
    }

    edge = @add_edge(@sides[side].to, point)
    prove joins(@sides, 1, edge + 1, earlier, point)
    @add_triangle(side, edge, leaving)
    prove every at in 0..before.size {
      at == side or at == leaving or stays_outer(before, @sides, at)
    }

    leaving = reversed(edge)
    right.pop()
  }

  right.push(leaving, point)
}

inline fn Chain.push(edit self, side: u16, point: Point) {
  proved require @corners.size > 0
  claim @sides == old @sides + [side] and @corners == old @corners + [point]
  claim every spot: Spot {
    flow_along(@corners, spot)
      == flow_along(old @corners, spot) + spot.crossing((old self).end(), point)
  }

  @sides.push(side)
  @corners = proof_only(@corners + [point])
}

inline fn Chain.pop(edit self) {
  proved require @sides.size > 0, @corners.size == @sides.size + 1
  claim @sides == (old @sides)[..old @sides.size - 1]
    and @corners == (old @corners)[..old @sides.size]
  claim every spot: Spot {
    flow_along(old @corners, spot)
      == flow_along(@corners, spot) + spot.crossing(@end(), (old self).end())
  }

  _ = @sides.pop()
  @corners = proof_only(@corners.first_items(@sides.size + 1))
}

// Returns the side that points to `to`.
inline fn Sweep.add_edge(edit self, from: Point, to: Point) -> u16 {
  proved require @is_sound(), @sides.size + 2 <= max_sides, @points.has(from), @points.has(to)
  claim @is_sound() and @doubtful == old @doubtful and @points == old @points
  claim result == old @sides.size
  claim @sides == old @sides + [EdgeSide { to }, EdgeSide { to: from }]
  claim every spot: Spot { inner_flow(@sides, spot) == inner_flow(old @sides, spot) }

  spec before = @sides
  @sides.push(EdgeSide { to })
  @sides.push(EdgeSide { to: from })
  proof adding_keeps_flow(before, @sides)
  u16(@sides.size - 2)
}

inline fn reversed(side: u16) -> u16 {
  claim result == twin(side)

  side ^ 1
}

inline fn Sweep.faces(self, side: u16, point: Point) -> Bool {
  turn(@sides[reversed(side)].to, @sides[side].to, point) > 0
}

// The sides go clockwise, and the first is opposite the latest point.
fn Sweep.add_triangle(edit self, base: u16, second: u16, third: u16) {
  proved require @is_sound(), @doubtful.is_empty()
  proved require is_outer(@sides, base), is_outer(@sides, second), is_outer(@sides, third)
  proved require go_around(@sides, base, second, third)
  claim never panics
  claim terminates
  claim @is_sound() and @doubtful.is_empty() and @points == old @points
  claim @sides.size == old @sides.size
  claim every side in 0..@sides.size {
    side == base or side == second or side == third or stays_outer(old @sides, @sides, side)
  }

  claim every spot: Spot {
    inner_flow(@sides, spot)
      == inner_flow(old @sides, spot)
        + spot.winding((old @sides)[base].to, (old @sides)[second].to, (old @sides)[third].to)
  }

  edit sides = @sides[..]
  spec unlinked = sides
  link(edit sides, base, second, third)
  proof linking_keeps_links(unlinked, sides, base, second, third)
  proof linking_adds_flow(unlinked, sides, base, second, third)
  point = sides[second].to
  var side = base
  loop {
    // Every flip leaves clockwise triangles.
    invariant sides.size == unlinked.size and are_linked(sides)
    invariant every at in 0..sides.size {
      at == base or at == second or at == third or stays_outer(unlinked, sides, at)
    }

    invariant is_opposite(sides, side, point) and not @doubtful.has(side)
    invariant every at in @doubtful { is_opposite(sides, at, point) }
    invariant every j in 0..@doubtful.size {
      every i in 0..j { @doubtful[i] != @doubtful[j] }
    }

    // Each flip gives the latest point one more edge.
    decreases (sides.count(each => each.to != point), @doubtful.size)

    back = reversed(side)
    proof triangle_at(sides, back)
    near = sides[back].next
    if near != outside and should_flip(sides[back].to, sides[side].to, point, sides[near].to) {
      far = flip(edit sides, side, near, point)
      @doubtful.push(far)
      side = near
    } else {
      side = @doubtful.pop() else return
    }
  }
}

// Turns an edge so that it ends at the point that was opposite `side`. That leaves `near` opposite
// the point, and also the side that's returned.
inline fn flip(edit sides: [EdgeSide], side: u16, near: u16, point: Point) -> u16 {
  proved require are_linked(sides), is_opposite(sides, side, point)
  proved require near == sides[twin(side)].next, near != outside, near < sides.size
  proved require is_in_circle(start_of(sides, side), sides[side].to, point, sides[near].to, true)
  claim never panics
  claim sides.size == (old sides).size and are_linked(sides)
  claim every at in 0..sides.size {
    sides[at].to == (old sides)[at].to
      or sides[at].to == point
      or sides[at].to == (old sides)[near].to
  }

  claim every at in 0..sides.size { stays_outer(old sides, sides, at) }
  claim every spot: Spot { inner_flow(sides, spot) == inner_flow(old sides, spot) }
  claim is_opposite(sides, near, point) and is_opposite(sides, result, point) and near != result
  claim every at: u16 {
    if at != side and is_opposite(old sides, at, point) {
      is_opposite(sides, at, point) and at != near and at != result
    }
  }

  claim sides.count(each => each.to != point) < (old sides).count(each => each.to != point)

  spec before = sides
  back = reversed(side)
  proof {
    triangle_at(sides, side)
    triangle_at(sides, back)
  }

  far = sides[near].next
  arriving = sides[side].next
  leaving = sides[arriving].next
  spec quad = Quad { side, arriving, leaving, back, near, far }
  proof quad.is_apart(sides)
  sides[back].to = sides[near].to
  sides[side].to = point
  link(edit sides, near, side, leaving)
  link(edit sides, far, arriving, back)
  proof {
    flip_stays_clockwise(before[back].to, before[side].to, point, before[near].to)
    quad.flip_keeps_links(before, sides)
    flip_keeps_flow(before, sides, side, near)
  }

  far
}

inline fn link(edit sides: [EdgeSide], first: u16, second: u16, third: u16) {
  sides[first].next = second
  sides[second].next = third
  sides[third].next = first
}

// If all four are on one circle, the edge has to touch the first of them in reading order.
inline fn should_flip(from: Point, to: Point, latest: Point, beyond: Point) -> Bool {
  claim if result { is_in_circle(from, to, latest, beyond, true) }

  is_in_circle(from, to, latest, beyond, if_on_it: beyond.rank() < min(from.rank(), to.rank()))
}

fn Sweep.finished_triangles(self) -> List<Triangle> {
  proved require @is_sound()
  claim never panics
  claim result.size <= @sides.size
  claim every triangle in result { is_among(triangle, @points) and triangle.is_proper() }
  claim every spot: Spot {
    result.count(triangle => spot.is_in(triangle)) == inner_flow(@sides, spot)
  }

  proof none_then_all_are_listed(@sides)
  var found = List<Triangle>()
  found.reserve_exact(@sides.size / 3)
  for at, side in @sides {
    invariant every spot: Spot {
      found.count(triangle => spot.is_in(triangle)) == listed_flow(@sides, at, spot)
    }

    proof if not leads(@sides, at) { passing_adds_nothing(@sides, at) }
    if side.next == outside { continue }
    proof follows_leader(@sides, at)
    second = @sides[side.next]
    corners = Triangle { a: side.to, b: second.to, c: @sides[second.next].to }
    if corners.a.rank() < min(corners.b.rank(), corners.c.rank()) {
      proof listing_adds_one(@sides, at, side.next, second.next, corners)
      found.push(corners)
    }
  }

  found
}
