// Says which triangle a pixel belongs to, in exact arithmetic. Only claims use this module.

import ./picture { Grid, Point }
import ./triangle { Triangle, turn }

// A place between the grid's lines, such as a pixel's center. It's x / x_unit cells to the right,
// and y / y_unit cells down.
pub spec data Spot { x: Int, x_unit: Int, y: Int, y_unit: Int } where x_unit > 0 and y_unit > 0

// Like a triangle, the grid has its left and top edges.
pub spec fn Spot.is_on(self, grid: Grid) -> Bool {
  0 <= @x < grid.across * @x_unit and 0 <= @y < grid.down * @y_unit
}

pub spec fn Spot.is_above(self, point: Point) -> Bool { @y < point.y * @y_unit }

// Like `turn`, this is positive on the side of an edge where a clockwise triangle would be.
pub spec fn Spot.lean(self, from: Point, to: Point) -> Int {
  (Int(to.x) - from.x) * (@y - from.y * @y_unit) * @x_unit
    - (Int(to.y) - from.y) * (@x - from.x * @x_unit) * @y_unit
}

// A spot that's on an edge goes to the triangle on its right, or if it's level, to the one below.
spec fn Spot.is_within(self, from: Point, to: Point) -> Bool {
  is_left_or_top = to.y < from.y or (to.y == from.y and to.x > from.x)
  @lean(from, to) > 0 or (@lean(from, to) == 0 and is_left_or_top)
}

pub spec fn Spot.is_in(self, triangle: Triangle) -> Bool {
  opaque

  Triangle { a, b, c } = triangle
  @is_within(a, b) and @is_within(b, c) and @is_within(c, a)
}

// Whether an edge that goes down passes to the right of the spot.
pub spec fn Spot.is_left_of(self, top: Point, bottom: Point) -> Bool {
  not @is_above(top) and @is_above(bottom) and @lean(top, bottom) > 0
}

// How an edge crosses the ray from the spot to the right: 1 if it goes down, and -1 if it goes up.
// So an edge that two triangles share cancels out.
pub spec fn Spot.crossing(self, from: Point, to: Point) -> Int {
  opaque

  Int(@is_left_of(from, to)) - Int(@is_left_of(to, from))
}

pub spec fn Spot.winding(self, a: Point, b: Point, c: Point) -> Int {
  @crossing(a, b) + @crossing(b, c) + @crossing(c, a)
}

pub proof fn Spot.cancels(self, a: Point, b: Point) { claim @crossing(a, b) == -@crossing(b, a) }

// Of the grid's rim, only the right border crosses the ray.
pub proof fn Spot.crosses_border(self, grid: Grid, from: Point, to: Point) {
  require @is_on(grid), from.y <= to.y
  claim if from.y == to.y or (from.x == 0 and to.x == 0) { @crossing(from, to) == 0 }
  claim if from.x == grid.across and to.x == grid.across {
    @crossing(from, to) == Int(@is_above(to)) - Int(@is_above(from))
  }

  mul_monotonic(from.y, to.y, @y_unit)
}

// A clockwise triangle winds once around the spots that are in it, and not at all around the rest.
pub proof fn Spot.winds_once(self, triangle: Triangle) {
  require turn(triangle.a, triangle.b, triangle.c) > 0
  claim @winding(triangle.a, triangle.b, triangle.c) == Int(@is_in(triangle))

  Triangle { a, b, c } = triangle
  (at_a, at_b, at_c) = (@lean(b, c), @lean(c, a), @lean(a, b))
  (below_a, below_b, below_c) = (@below(a), @below(b), @below(c))
  @weighs_corners(a, b, c)
  @edge_has_sides(a, b, c)
  @edge_has_sides(b, c, a)
  @edge_has_sides(c, a, b)
  signs_agree(at_a, at_b, at_c, below_a, below_b, below_c)
}

spec fn Spot.below(self, point: Point) -> Int { @y - point.y * @y_unit }

// The three leans are the spot's weights on the corners.
proof fn Spot.weighs_corners(self, a: Point, b: Point, c: Point) {
  require turn(a, b, c) > 0
  claim @lean(b, c) + @lean(c, a) + @lean(a, b) > 0
  claim @lean(b, c) * @below(a) + @lean(c, a) * @below(b) + @lean(a, b) * @below(c) == 0
  claim @below(a) != @below(b) or @below(a) != @below(c)
}

proof fn Spot.edge_has_sides(self, from: Point, to: Point, third: Point) {
  require turn(from, to, third) > 0
  claim @is_within(from, to) == within(@lean(from, to), @below(from), @below(to), @below(third))
  claim @crossing(from, to) == crosses(@lean(from, to), @below(from), @below(to))
}

// These are `is_within` and `crossing`, given a lean and how far the spot is below each corner.
spec fn within(lean: Int, from: Int, to: Int, third: Int) -> Bool {
  lean > 0 or (lean == 0 and (to > from or (to == from and third < from)))
}

spec fn crosses(lean: Int, from: Int, to: Int) -> Int {
  Int(to < 0 <= from and lean > 0) - Int(from < 0 <= to and lean < 0)
}

proof fn signs_agree(at_a: Int, at_b: Int, at_c: Int, a: Int, b: Int, c: Int) {
  require at_a + at_b + at_c > 0, at_a * a + at_b * b + at_c * c == 0, a != b or a != c
  claim crosses(at_c, a, b) + crosses(at_a, b, c) + crosses(at_b, c, a)
    == Int(within(at_c, a, b, c) and within(at_a, b, c, a) and within(at_b, c, a, b))
}
