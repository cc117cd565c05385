import random
import ./picture { Grid }
import ./samples { Percent, SmallGrid, in_order, random_picture }

fn area(a: Point, b: Point, c: Point) -> Int {
  Int(a.x) * (Int(b.y) - c.y) + Int(b.x) * (Int(c.y) - a.y) + Int(c.x) * (Int(a.y) - b.y)
}

// The textbook's determinant, which is positive if p is inside the circle.
fn in_circle(a: Point, b: Point, c: Point, p: Point) -> Int {
  var total = 0
  for (u, v, w) in [(a, b, c), (b, c, a), (c, a, b)] {
    total += ((Int(u.x) - p.x).pow(2) + (Int(u.y) - p.y).pow(2)) * area(p, v, w)
  }

  total
}

// The rule as it's worded, tried on every three points. They have to be in reading order.
fn plain_triangles(points: [Point]) -> List<Triangle> {
  var triangles = List<Triangle>()
  for index, a in points {
    for b in points[index + 1..] {
      for c in points[index + 1..] {
        if area(a, b, c) <= 0 or points.any(p => in_circle(a, b, c, p) > 0) { continue }
        polygon = points.filter(p => in_circle(a, b, c, p) == 0)
        is_in_fan = polygon[0] == a and polygon.all(p => area(b, c, p) >= 0)
        if is_in_fan { triangles.push(Triangle { a, b, c }) }
      }
    }
  }

  triangles
}

test "a square is cut from its top left corner" {
  picture = random_picture(Grid { across: 1, down: 1 }, 0, 0, 0)
  [p, q, r, s] = picture.points else panic("there are four points")
  expect Mesh.of(picture).triangles
    == [Triangle { a: p, b: q, c: s }, Triangle { a: p, b: s, c: r }]
}

test "the triangles follow the rule on a crowded grid" (
  grid: SmallGrid,
  percent: Percent,
  seed: u32,
) {
  picture = random_picture(grid, 2, percent, seed)
  expect in_order(Mesh.of(picture).triangles) == plain_triangles(picture.points)
}

test "the triangles follow the rule on the largest grid" {
  picture = random_picture(Grid { across: 63, down: 63 }, 2, 1, each(1, 2, 3))
  expect in_order(Mesh.of(picture).triangles) == plain_triangles(picture.points)
}

// Adds, removes, moves and recolors points at random, and calls check after each change.
fn edit_at_random(grid: Grid, percent: Percent, seed: u32, check: fn(Mesh, [Point])) {
  picture = random_picture(grid, 2, percent, seed)
  var rng = random.new(seed)
  var points = copy picture.points
  var mesh = Mesh.of(picture)
  var patch = Patch.new()
  for _ in 0..12 {
    index = rng.below(points.size)
    patch.clear()
    if rng.below(4) == 0 {
      points[index].shade = u8(rng.below(4))
      mesh.plan_recoloring(points[index], edit patch)
    } else {
      if rng.below(3) > 0 and not grid.is_corner(points[index]) {
        mesh.plan_removal(points.remove(index), edit patch)
      }

      point = grid.point_at(rng.below(grid.places()), 3)
      if not points.any(other => other.is_at(point)) {
        mesh.plan_insertion(point, edit patch)
        points.push(point)
        points.sort_by(p => (p.y, p.x))
      }
    }

    mesh.apply(patch)
    check(mesh, points)
  }
}

test "the triangles follow the rule after any changes" (
  grid: SmallGrid,
  percent: Percent,
  seed: u32,
) {
  edit_at_random(grid, percent, seed, (mesh, points) => {
    expect in_order(mesh.triangles) == plain_triangles(points)
    for place in 0..grid.places() {
      point = grid.point_at(place, 0)
      expect mesh.is_free(point) == not points.any(other => other.is_at(point))
    }
  })
}

test "a changed mesh is the one that a decoder would build" (
  grid: Grid,
  percent: Percent,
  seed: u32,
) {
  edit_at_random(grid, percent / 8, seed, (mesh, points) => {
    rebuilt = Mesh.of(Picture { grid, shade_bits: 0, palette: [], points })
    expect in_order(mesh.triangles) == in_order(rebuilt.triangles)
  })
}

// Thin triangles have huge circles, whose disks lose the most to rounding.
test "a triangle's disk has every place that's in its circle or on it" (
  a: Point,
  b: Point,
  near: Point,
) {
  for c in [
    near,
    Point { x: u8((a.x + b.x) / 2), y: u8((a.y + b.y) / 2) ^ (near.y % 2), shade: 0 },
  ] {
    if area(a, b, c) == 0 { continue }
    triangle = if area(a, b, c) > 0 { Triangle.of(a, b, c) } else { Triangle.of(b, a, c) }
    var mesh = Mesh {}, found = List<Size>()
    mesh.apply(Patch { added: [triangle] })
    for place in 0..64 * 64 {
      point = Grid { across: 63, down: 63 }.point_at(place, 0)
      if in_circle(triangle.a, triangle.b, triangle.c, point) < 0 { continue }
      mesh.find_reaching(point, false, edit found)
      expect found == [0]
    }
  }
}
