// Why a sweep's sides always link up into clockwise triangles.

part of sweep

spec fn Sweep.is_sound(self) -> Bool {
  are_linked(@sides) and every side in @sides { @points.has(side.to) }
}

// The same edge's other side.
spec fn twin(side: Int) -> Int {
  if side % 2 == 0 { side + 1 } else { side - 1 }
}

spec fn start_of(sides: [EdgeSide], side: Int) -> Point {
  require 0 <= twin(side) < sides.size

  sides[twin(side)].to
}

spec fn has_side(sides: [EdgeSide], side: Int) -> Bool {
  0 <= side < sides.size and 0 <= twin(side) < sides.size
}

spec fn is_outer(sides: [EdgeSide], side: Int) -> Bool {
  has_side(sides, side) and sides[side].next == outside
}

// Each of the three starts where the one before it ends, and they make a clockwise triangle.
spec fn go_around(sides: [EdgeSide], first: Int, second: Int, third: Int) -> Bool {
  has_side(sides, first)
    and has_side(sides, second)
    and has_side(sides, third)
    and start_of(sides, second) == sides[first].to
    and start_of(sides, third) == sides[second].to
    and start_of(sides, first) == sides[third].to
    and is_clockwise(sides[first].to, sides[second].to, sides[third].to)
}

// This keeps `turn` out of the proofs that don't need its arithmetic.
spec fn is_clockwise(a: Point, b: Point, c: Point) -> Bool {
  opaque

  claim if result {
    a.rank() != b.rank() and b.rank() != c.rank() and c.rank() != a.rank()
  }

  turn(a, b, c) > 0
}

proof fn rotated(a: Point, b: Point, c: Point) {
  claim is_clockwise(a, b, c) == (turn(a, b, c) > 0)
  claim is_clockwise(b, c, a) == (turn(a, b, c) > 0)
  claim is_clockwise(c, a, b) == (turn(a, b, c) > 0)
}

spec fn is_triangle(sides: [EdgeSide], first: Int, second: Int, third: Int) -> Bool {
  go_around(sides, first, second, third)
    and sides[first].next == second
    and sides[second].next == third
    and sides[third].next == first
}

spec fn is_linked(sides: [EdgeSide], side: Int) -> Bool {
  opaque

  require 0 <= side < sides.size

  second = sides[side].next
  second == outside
    or (second < sides.size and is_triangle(sides, side, second, sides[second].next))
}

spec fn are_linked(sides: [EdgeSide]) -> Bool {
  sides.size % 2 == 0
    and sides.size <= max_sides
    and every side in 0..sides.size { is_linked(sides, side) }
}

proof fn triangle_at(sides: [EdgeSide], side: Int) {
  require are_linked(sides), 0 <= side < sides.size
  claim if sides[side].next != outside {
    sides[side].next < sides.size
      and is_triangle(sides, side, sides[side].next, sides[sides[side].next].next)
  }
}

// The side is in a triangle, whose third corner is the point.
spec fn is_opposite(sides: [EdgeSide], side: Int, point: Point) -> Bool {
  has_side(sides, side) and sides[side].next < sides.size and sides[sides[side].next].to == point
}

// If the side had no triangle it still has none, and it has the same ends.
spec fn stays_outer(before: [EdgeSide], after: [EdgeSide], side: Int) -> Bool {
  not is_outer(before, side)
    or (is_outer(after, side)
      and after[side].to == before[side].to
      and start_of(after, side) == start_of(before, side))
}

// That holds for all the even sides, or for all the odd ones.
spec fn keeps_outer(before: [EdgeSide], after: [EdgeSide], parity: Int) -> Bool {
  every side in 0..before.size { side % 2 != parity or stays_outer(before, after, side) }
}

proof fn linking_keeps_links(before: [EdgeSide], after: [EdgeSide], a: Int, b: Int, c: Int) {
  require are_linked(before), after.size == before.size
  require is_outer(before, a), is_outer(before, b), is_outer(before, c), go_around(before, a, b, c)
  require after[a].next == b, after[b].next == c, after[c].next == a
  require every side in 0..before.size {
    after[side].to == before[side].to
      and (side == a or side == b or side == c or after[side].next == before[side].next)
  }

  claim are_linked(after)

  rotated(before[a].to, before[b].to, before[c].to)
  prove every side in 0..after.size { is_linked(after, side) } by { triangle_at(before, side) }
}

// The sides of two triangles that share the edge of `side` and `back`.
data Quad { side: u16, arriving: u16, leaving: u16, back: u16, near: u16, far: u16 }

spec fn Quad.is_in(self, sides: [EdgeSide]) -> Bool {
  @back == twin(@side)
    and is_triangle(sides, @side, @arriving, @leaving)
    and is_triangle(sides, @back, @near, @far)
}

spec fn Quad.has(self, at: Int) -> Bool {
  at == @side or at == @arriving or at == @leaving or at == @back or at == @near or at == @far
}

// The two far corners are on opposite sides of the shared edge, so all six sides differ.
proof fn Quad.is_apart(self, sides: [EdgeSide]) {
  require @is_in(sides)
  claim sides[@arriving].to != sides[@near].to
  claim turn(sides[@back].to, sides[@side].to, sides[@arriving].to) > 0
  claim turn(sides[@side].to, sides[@back].to, sides[@near].to) > 0

  rotated(sides[@back].to, sides[@side].to, sides[@arriving].to)
  rotated(sides[@side].to, sides[@back].to, sides[@near].to)
}

proof fn Quad.flip_keeps_links(self, before: [EdgeSide], after: [EdgeSide]) {
  require are_linked(before), @is_in(before), after.size == before.size
  require turn(before[@back].to, before[@near].to, before[@arriving].to) > 0
  require turn(before[@near].to, before[@side].to, before[@arriving].to) > 0
  require after[@near] == EdgeSide { to: before[@near].to, next: @side }
  require after[@side] == EdgeSide { to: before[@arriving].to, next: @leaving }
  require after[@leaving] == EdgeSide { to: before[@leaving].to, next: @near }
  require after[@far] == EdgeSide { to: before[@far].to, next: @arriving }
  require after[@arriving] == EdgeSide { to: before[@arriving].to, next: @back }
  require after[@back] == EdgeSide { to: before[@near].to, next: @far }
  require every at in 0..before.size { @has(at) or after[at] == before[at] }
  claim are_linked(after)
  claim every at in 0..before.size { stays_outer(before, after, at) }
  claim every at in 0..before.size {
    if not @has(at) and before[at].next < before.size { not @has(before[at].next) }
  }

  @is_apart(before)
  prove every at in 0..before.size { at == @side or at == @back or after[at].to == before[at].to }
  rotated(before[@back].to, before[@near].to, before[@arriving].to)
  rotated(before[@near].to, before[@side].to, before[@arriving].to)
  prove is_triangle(after, @near, @side, @leaving)
  prove is_triangle(after, @far, @arriving, @back)
  prove every at in 0..before.size {
    if not @has(at) and before[at].next < before.size { not @has(before[at].next) }
  } by {
    triangle_at(before, at)
  }

  prove every at in 0..after.size { is_linked(after, at) } by {
    triangle_at(before, at)
    unfold is_linked(after, at)
    cases @has(at)
  }
}

spec fn Chain.end(self) -> Point {
  require @corners.size > 0

  @corners[@corners.size - 1]
}

// An outer side that's between two corners of the hull, on the left (0) or on the right (1).
spec fn joins(sides: [EdgeSide], parity: Int, side: Int, earlier: Point, later: Point) -> Bool {
  is_outer(sides, side)
    and side % 2 == parity
    and sides[side].to == (if parity == 0 { later } else { earlier })
    and start_of(sides, side) == (if parity == 0 { earlier } else { later })
}

spec fn Chain.is_outside(self, sides: [EdgeSide], parity: Int) -> Bool {
  @corners.size == @sides.size + 1
    and (every k in 0..@sides.size {
      joins(sides, parity, @sides[k], @corners[k], @corners[k + 1])
    })
    and every j in 0..@sides.size {
      every i in 0..j { @sides[i] < @sides[j] }
    }
}

// The side could be the chain's next, and would take it to the point.
spec fn Chain.leads_to(self, sides: [EdgeSide], parity: Int, side: Int, point: Point) -> Bool {
  @corners.size > 0
    and joins(sides, parity, side, @end(), point)
    and every earlier in @sides { earlier < side }
}

proof fn Chain.stays_outside(self, before: [EdgeSide], after: [EdgeSide], parity: Int) {
  require @is_outside(before, parity), keeps_outer(before, after, parity)
  claim @is_outside(after, parity)
}
