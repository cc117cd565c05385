// Finds a finished picture's triangles, for drawing. They're the ones that a Mesh has, in another
// order, and take a fraction of the time.
//
// The points come in reading order, so each is outside the triangles so far. It's joined to the
// edges of their hull that it can see, and then edges are flipped until the rule holds again.

import ./picture { Point }
import ./triangle { Triangle, is_in_circle, turn }

// An edge has two sides, whose positions differ in the lowest bit. Each side points to one end, and
// `next` goes clockwise around the triangle that's on its right.
data EdgeSide { to: Point, next: u16 = outside }

// A side with no triangle. A grid has at most 4,096 points, and so under 24,576 sides.
const outside: u16 = 0xffff

type Sweep { sides: List<EdgeSide> = [], doubtful: List<u16> = [] }

// The points have to be in reading order, and not all in line.
pub fn triangles(points: [Point]) -> List<Triangle> {
  var sweep = Sweep {}
  sweep.sides.reserve_exact(6 * points.size)

  // The hull's outer sides, from the first point to the latest.
  var left = List<u16>(), right = List<u16>()
  for index in 1..points.size {
    point = points[index]
    var arriving = sweep.add_edge(points[index - 1], point), leaving = arriving ^ 1
    while left.last() is some(side) and sweep.faces(side, point) {
      edge = sweep.add_edge(sweep.sides[side ^ 1].to, point)
      sweep.add_triangle(side, arriving, edge ^ 1)
      arriving = edge
      _ = left.pop()
    }

    while right.last() is some(side) and sweep.faces(side, point) {
      edge = sweep.add_edge(sweep.sides[side].to, point)
      sweep.add_triangle(side, edge, leaving)
      leaving = edge ^ 1
      _ = right.pop()
    }

    left.push(arriving)
    right.push(leaving)
  }

  sweep.finished_triangles()
}

// Returns the side that points to `to`.
inline fn Sweep.add_edge(edit self, from: Point, to: Point) -> u16 {
  @sides.push(EdgeSide { to })
  @sides.push(EdgeSide { to: from })
  u16(@sides.size - 2)
}

inline fn Sweep.faces(self, side: u16, point: Point) -> Bool {
  turn(@sides[side ^ 1].to, @sides[side].to, point) > 0
}

// The sides go clockwise, and the first is opposite the latest point.
fn Sweep.add_triangle(edit self, base: u16, second: u16, third: u16) {
  edit sides = @sides[..]
  link(edit sides, base, second, third)
  point = sides[second].to
  var side = base
  loop {
    back = side ^ 1
    near = sides[back].next
    if near != outside and should_flip(sides[back].to, sides[side].to, point, sides[near].to) {
      far = sides[near].next
      arriving = sides[side].next
      leaving = sides[arriving].next
      sides[back].to = sides[near].to
      sides[side].to = point
      link(edit sides, near, side, leaving)
      link(edit sides, far, arriving, back)
      @doubtful.push(far)
      side = near
    } else {
      side = @doubtful.pop() else return
    }
  }
}

inline fn link(edit sides: [EdgeSide], first: u16, second: u16, third: u16) {
  sides[first].next = second
  sides[second].next = third
  sides[third].next = first
}

// If all four are on one circle, the edge has to touch the first of them in reading order.
inline fn should_flip(from: Point, to: Point, latest: Point, beyond: Point) -> Bool {
  is_in_circle(from, to, latest, beyond, if_on_it: beyond.rank() < min(from.rank(), to.rank()))
}

fn Sweep.finished_triangles(self) -> List<Triangle> {
  var found = List<Triangle>()
  found.reserve_exact(@sides.size / 3)
  for side in @sides {
    if side.next == outside { continue }
    second = @sides[side.next]
    corners = Triangle { a: side.to, b: second.to, c: @sides[second.next].to }
    if corners.a.rank() < min(corners.b.rank(), corners.c.rank()) { found.push(corners) }
  }

  found
}
