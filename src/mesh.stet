// Keeps a picture's triangles as its points come and go.
//
// A change is first planned as a Patch, which leaves the mesh alone, since the search throws most
// changes away. Triangles don't know their neighbors. The ones that a point affects are found by
// testing it against a disk around every circle, in vectors, which is quick for the few hundred of
// a placeholder.

import masks
import ./picture { Picture, Point, max_cells }
import ./triangle { Circle, Triangle, turn }

const lanes = 64

// A triangle's slot is its position in the list. The circles and the disks are in the same order.
pub type Mesh {
  pub readonly triangles: List<Triangle> = [],
  pub readonly circles: List<Circle> = [],
  disks: List<DiskBlock> = [],
  taken: [u64; max_cells + 1] = [0; max_cells + 1],  // For each line, a bit for each point on it.
}

// A disk has all of a circle in it, with a margin for rounding.
data Disk { x: F32, y: F32, radius: F32 }

// No point reaches the disks past the last triangle.
const no_disk = Disk { x: -100.0, y: 0.0, radius: 0.0 }

type DiskBlock {
  x: [F32; lanes] = [no_disk.x; lanes],
  y: [F32; lanes] = [no_disk.y; lanes],
  radius: [F32; lanes] = [no_disk.radius; lanes],
}

// The slots of the triangles that a change takes out, and the triangles that cover the same ground.
pub type Patch {
  pub readonly removed: List<Size> = [],  // In rising order.
  pub readonly added: List<Triangle> = [],
  outline: List<Edge> = [],  // The edges of the hole that's being filled, which is on their right.
  found: List<Size> = [],  // Scratch space.
  neighbors: List<Point> = [],  // Scratch space.
}

data Edge { from: Point, to: Point }

// Each move that's tried gets a new patch, and most fit in this without growing it.
const usual_patch_size = 16

pub fn Patch.new() -> Patch {
  var patch = Patch {}
  patch.removed.reserve_exact(usual_patch_size)
  patch.added.reserve_exact(usual_patch_size)
  patch.outline.reserve_exact(usual_patch_size)
  patch.found.reserve_exact(usual_patch_size)
  patch.neighbors.reserve_exact(usual_patch_size)
  patch
}

pub fn Patch.clear(edit self) {
  @removed.clear()
  @added.clear()
}

// Changes a list that has an item for each slot, as applying the patch changes the triangles.
pub fn Patch.splice<T: Copy + Owned>(self, edit items: List<T>, added: [T]) {
  for slot in reverse @removed { _ = items.swap_remove(slot) }
  items.extend(added)
}

pub fn Mesh.of(picture: Picture) -> Mesh {
  corners = picture.points.filter(point => picture.grid.is_corner(point))
  [top_left, top_right, bottom_left, bottom_right] = corners else panic("a grid has four corners")
  var mesh = Mesh {}, patch = Patch.new()
  patch.added.push(Triangle.of(top_left, top_right, bottom_right))
  patch.added.push(Triangle.of(top_left, bottom_right, bottom_left))
  mesh.apply(patch)
  for point in picture.points {
    if picture.grid.is_corner(point) { continue }
    patch.clear()
    mesh.plan_insertion(point, edit patch)
    mesh.apply(patch)
  }

  mesh
}

pub fn Mesh.apply(edit self, patch: Patch) {
  for slot in reverse patch.removed {
    for point in @triangles.swap_remove(slot).corners() { @taken[point.y] &= ~(u64(1) << point.x) }
    _ = @circles.swap_remove(slot)
    last = @triangles.size
    @put_disk(slot, @disks[last / lanes].at(last % lanes))
    @put_disk(last, no_disk)
  }

  for triangle in patch.added {
    for point in triangle.corners() { @taken[point.y] |= u64(1) << point.x }
    if @triangles.size == lanes * @disks.size { @disks.push(DiskBlock {}) }
    circle = triangle.circle()
    @put_disk(@triangles.size, disk_around(circle, triangle.a))
    @triangles.push(triangle)
    @circles.push(circle)
  }
}

// The floats here and in find_reaching are off by a few parts in 2^24 of the radius and the grid.
inline fn disk_around(circle: Circle, corner: Point) -> Disk {
  scale = -0.5 / F32(circle.squares)
  (x, y) = (F32(circle.along_x) * scale, F32(circle.along_y) * scale)
  (right, down) = (F32(corner.x) - x, F32(corner.y) - y)
  Disk { x, y, radius: (right * right + down * down).sqrt() * 1.000_01 + 0.001 }
}

inline fn DiskBlock.at(self, k: Int) -> Disk { Disk { x: @x[k], y: @y[k], radius: @radius[k] } }

inline fn Mesh.put_disk(edit self, slot: Size, disk: Disk) {
  edit block = @disks[slot / lanes]
  block.x[slot % lanes] = disk.x
  block.y[slot % lanes] = disk.y
  block.radius[slot % lanes] = disk.radius
}

pub fn Mesh.is_free(self, point: Point) -> Bool { (@taken[point.y] >> point.x) & 1 == 0 }

// Lists the slots of the circles that have the point in them or on them, and perhaps a few more.
// With `or_neighbors`, any of the eight places around it will do too.
pub inline fn Mesh.find_reaching(self, point: Point, or_neighbors: Bool, edit found: List<Size>) {
  found.clear()
  (x, y) = (F32(point.x), F32(point.y))
  margin: F32 = if or_neighbors { 1.415 } else { 0.0 }
  for index, block in @disks {
    var reaching = masks.bitmask_x64(k => {
      (right, down, reach) = (block.x[k] - x, block.y[k] - y, block.radius[k] + margin)
      right * right + down * down <= reach * reach
    })

    while reaching != 0 {
      found.push(index * lanes + reaching.trailing_zeros())
      reaching &= reaching - 1
    }
  }
}

// Extends a patch so that it also adds a point, at a place that the patched mesh has free. It takes
// out the triangles that the point displaces, and joins the point to the outline of the hole.
pub simd fn Mesh.plan_insertion(self, point: Point, edit patch: Patch) {
  patch.outline.clear()
  for index in reverse 0..patch.added.size {
    if patch.added[index].is_displaced_by(point) { patch.open(patch.added.swap_remove(index)) }
  }

  @find_reaching(point, false, edit patch.found)
  for index in 0..patch.found.size {
    slot = patch.found[index]
    if not patch.removed.has(slot) and @triangles[slot].is_displaced_by(point) {
      patch.removed.push(slot)
      patch.open(@triangles[slot])
    }
  }

  patch.removed.sort()
  for edge in patch.outline {
    // A point on the picture's rim is in line with one edge, which it splits.
    if turn(edge.from, edge.to, point) > 0 {
      patch.added.push(Triangle.of(edge.from, edge.to, point))
    }
  }
}

// Plans to take out a point, which isn't one of the grid's corners. Its triangles leave a hole, and
// each edge of the outline gets the neighbor that the rule prefers, until the hole is filled.
pub fn Mesh.plan_removal(self, point: Point, edit patch: Patch) {
  @take_triangles_at(point, edit patch)
  patch.outline.clear()
  patch.neighbors.clear()
  for slot in patch.removed {
    (from, to) = @triangles[slot].edge_opposite(point)
    patch.outline.push(Edge { from, to })
    patch.neighbors.push_unique(from)
    patch.neighbors.push_unique(to)
  }

  while patch.outline.pop() is some(edge) {
    // Only an edge on the picture's rim has nothing beyond it.
    apex = best_apex(edge, patch.neighbors) else continue
    patch.added.push(Triangle.of(edge.from, edge.to, apex))
    patch.join_outline(apex, edge.to)
    patch.join_outline(edge.from, apex)
  }
}

// The candidate on the edge's right that makes a triangle which none of the others displaces.
fn best_apex(edge: Edge, candidates: [Point]) -> Point? {
  var best: Point? = none
  for candidate in candidates {
    if turn(edge.from, edge.to, candidate) <= 0 { continue }
    if best is some(apex) and not Triangle.of(edge.from, edge.to, apex).is_displaced_by(candidate) {
      continue
    }

    best = candidate
  }

  best
}

// Plans to give this point's shade to the one that's at its place.
pub fn Mesh.plan_recoloring(self, point: Point, edit patch: Patch) {
  @take_triangles_at(point, edit patch)
  for slot in patch.removed {
    (from, to) = @triangles[slot].edge_opposite(point)
    patch.added.push(Triangle.of(from, to, point))
  }
}

// Plans to replace each triangle that uses a shade with itself.
pub fn Mesh.plan_redrawing(self, shade: u8, edit patch: Patch) {
  patch.clear()
  for slot, triangle in @triangles {
    if triangle.corners().any(corner => corner.shade == shade) {
      patch.removed.push(slot)
      patch.added.push(triangle)
    }
  }
}

// Starts a patch that takes out the triangles with a corner at the point.
simd fn Mesh.take_triangles_at(self, point: Point, edit patch: Patch) {
  patch.clear()
  @find_reaching(point, false, edit patch.found)
  for slot in patch.found {
    if @triangles[slot].corners().any(corner => corner.is_at(point)) { patch.removed.push(slot) }
  }
}

// Makes a triangle part of the hole.
fn Patch.open(edit self, triangle: Triangle) {
  @join_outline(triangle.a, triangle.b)
  @join_outline(triangle.b, triangle.c)
  @join_outline(triangle.c, triangle.a)
}

// An edge and its reverse cancel out.
fn Patch.join_outline(edit self, from: Point, to: Point) {
  if @outline.find_where(edge => edge.from.is_at(to) & edge.to.is_at(from)) is some(index) {
    _ = @outline.swap_remove(index)
  } else {
    @outline.push(Edge { from, to })
  }
}
