// Triangles on the grid, and the rule that says which ones a set of points has.
//
// The rule is Delaunay's: no point is inside the circle through a triangle's corners. On a grid,
// four or more points are often on one such circle, and then their polygon is cut into a fan from
// the first of them in reading order. That leaves exactly one answer, so the triangles don't depend
// on the order in which the points were added or moved.

import ./picture { Point }

// The corners go clockwise on the screen, from the one that's first in reading order.
pub data Triangle { a: Point, b: Point, c: Point }

// Twice the area of a triangle. It's positive if the corners go clockwise, and 0 if they're in
// line.
pub fn turn(a: Point, b: Point, c: Point) -> Int {
  (Int(b.x) - a.x) * (Int(c.y) - a.y) - (Int(b.y) - a.y) * (Int(c.x) - a.x)
}

// The corners have to go clockwise, and may start anywhere.
pub fn Triangle.of(a: Point, b: Point, c: Point) -> Triangle {
  first = min(a.rank(), min(b.rank(), c.rank()))
  if first == a.rank() { return Triangle { a, b, c } }
  if first == b.rank() { Triangle { a: b, b: c, c: a } } else { Triangle { a: c, b: a, c: b } }
}

// What the type's comment says. A triangle like this has some area.
pub spec fn Triangle.is_proper(self) -> Bool {
  turn(@a, @b, @c) > 0 and @a.rank() < @b.rank() and @a.rank() < @c.rank()
}

pub fn Triangle.corners(self) -> [Point; 3] { [@a, @b, @c] }

// The other two corners, clockwise.
pub fn Triangle.edge_opposite(self, corner: Point) -> (Point, Point) {
  if corner.is_at(@a) { (@b, @c) } else if corner.is_at(@b) { (@c, @a) } else { (@a, @b) }
}

// Whether the rule forbids this triangle once there's a point here, which isn't one of its corners.
pub fn Triangle.is_displaced_by(self, point: Point) -> Bool {
  power = @circle().power(point)
  if power != 0 { return power < 0 }
  @loses_tie_to(point)
}

// The same, for a point that's on the triangle's circle.
pub fn Triangle.loses_tie_to(self, point: Point) -> Bool {
  point.rank() < @a.rank() or turn(@b, @c, point) < 0
}

// Whether a point is inside the circle through three others, which go clockwise.
pub inline fn is_in_circle(a: Point, b: Point, c: Point, point: Point, if_on_it: Bool) -> Bool {
  (ax, ay) = (Int(a.x) - point.x, Int(a.y) - point.y)
  (bx, by) = (Int(b.x) - point.x, Int(b.y) - point.y)
  (cx, cy) = (Int(c.x) - point.x, Int(c.y) - point.y)
  depth = (ax * ax + ay * ay) * (bx * cy - by * cx)
    + (bx * bx + by * by) * (cx * ay - cy * ax)
    + (cx * cx + cy * cy) * (ax * by - ay * bx)
  depth + Int(if_on_it) > 0
}

// If two triangles share an edge, and one has the other's far corner in its circle or on it, then
// the other diagonal also cuts them into two clockwise triangles.
pub proof fn flip_stays_clockwise(from: Point, to: Point, apex: Point, beyond: Point) {
  require turn(from, to, apex) > 0, turn(to, from, beyond) > 0
  require is_in_circle(from, to, apex, beyond, true)
  claim turn(from, beyond, apex) > 0 and turn(beyond, to, apex) > 0

  prove squared_distance(from, to) * turn(from, beyond, apex)
    >= squared_distance(from, apex) * turn(to, from, beyond)
      + squared_distance(from, beyond) * turn(from, to, apex)
  prove squared_distance(from, to) * turn(beyond, to, apex)
    >= squared_distance(to, apex) * turn(to, from, beyond)
      + squared_distance(to, beyond) * turn(from, to, apex)
}

spec fn squared_distance(a: Point, b: Point) -> Int {
  claim result >= 0 and (result == 0) == (a.x == b.x and a.y == b.y)

  (Int(a.x) - b.x) * (Int(a.x) - b.x) + (Int(a.y) - b.y) * (Int(a.y) - b.y)
}

// The circle on which squares * (x² + y²) + along_x * x + along_y * y + constant is 0.
pub data Circle { squares: i32, along_x: i32, along_y: i32, constant: i32 }

pub fn Triangle.circle(self) -> Circle {
  ax = Int(@a.x)
  ay = Int(@a.y)
  rise_b = @b.squares() - @a.squares()
  rise_c = @c.squares() - @a.squares()
  squares = turn(@a, @b, @c)
  along_x = rise_c * (@b.y - ay) - rise_b * (@c.y - ay)
  along_y = rise_b * (@c.x - ax) - rise_c * (@b.x - ax)
  constant = -(squares * @a.squares() + along_x * ax + along_y * ay)
  Circle {
    squares: i32(squares),
    along_x: i32(along_x),
    along_y: i32(along_y),
    constant: i32(constant),
  }
}

// Negative inside the circle, 0 on it and positive outside.
fn Circle.power(self, point: Point) -> Int {
  @squares * point.squares() + Int(@along_x) * point.x + Int(@along_y) * point.y + @constant
}

// The same, for a loop in vectors. Each term is below 2^28, so nothing wraps.
pub inline fn Circle.power_at(self, x: i32, y: i32) -> i32 {
  @squares *% (x *% x +% y *% y) +% @along_x *% x +% @along_y *% y +% @constant
}
