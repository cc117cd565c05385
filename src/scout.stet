// Lists the triangles that moves would add, for a shortlist to judge. Moves that are near each
// other share most of that work, so they're planned together, one in each lane.
//
// These are the triangles that Mesh would plan, in another order.

import masks
import ./corner { Corner, Edge, Face, rank_of }
import ./edge_sums { EdgeSums }
import ./moments { MomentTable }
import ./picture { Color, Point, max_places }
import ./piece { Piece, c_to_a, c_to_b, corner_a, corner_b, piece_with, piece_words }
import ./scorer { Scorer }
import ./shortlist { Shortlist }
import ./triangle { Circle, Triangle, turn }

const lanes = 16

// A bit for each lane.
type Lanes = u32

pub type Scout {
  sums: EdgeSums,
  // The rest is scratch space. These two are slots in the mesh.
  found: List<Size> = [],
  elsewhere: List<Size> = [],
  // The neighbors of a point that's taken out, clockwise, and the triangles that fill its hole.
  ring: List<Corner> = [],
  fill: List<Face> = [],
  arcs: List<(Size, Size)> = [],
  // The fill's triangles that some lane leaves in place.
  survivors: List<(Piece, Lanes)> = [],
  // The edges of the triangles that any lane displaces.
  edges: List<DisplacedEdge> = [],
  // The edges that are on the outline of some lane's hole, as triangles that lack their last
  // corner.
  outline: List<Piece> = [],
  outline_lanes: List<Lanes> = [],
  // A note for each corner, by its rank. The last item takes writes that aren't wanted.
  notes: Notes = [0; nowhere + 1],
}

// A rank that no corner has.
const nowhere = max_places

type Notes = [u32; nowhere + 1]

// An edge of a triangle, and the lanes that displace that triangle.
data DisplacedEdge { edge: Edge, lanes: Lanes, from: Corner, to: Corner }

pub fn Scout.new(take table: MomentTable) -> Scout { Scout { sums: EdgeSums.new(table) } }

// Gives bounds to the moves that were listed since the last call, which share one shortlist.
pub fn Scout.estimate(edit self, scorer: Scorer, edit shortlist: Shortlist) {
  @sums.finish_batch()
  shortlist.estimate(@sums, scorer.palette[0])
}

// Asks for the edges of a triangle.
inline fn piece_of(face: Face, edit sums: EdgeSums) -> Piece {
  [a, b, c] = face
  from_c_to_a = sums.register_of(corner.edge(c, a))
  from_a_to_b = sums.register_of(corner.edge(a, b))
  from_c_to_b = sums.register_of(corner.edge(c, b))
  piece_with(face, from_c_to_a, from_a_to_b, from_c_to_b)
}

// Lists a move for each target, which puts a point there, after taking out `leaving` if it's given.
// The targets are at most a step from the center. Only the first may share its place with others.
// Each place has to be free, or be leaving's. A corner of the grid can only go to its own place.
pub simd fn Scout.list_placings(
  edit self,
  scorer: Scorer,
  leaving: Point?,
  center: Point,
  targets: [Point],
  edit shortlist: Shortlist,
) {
  require 1 <= targets.size <= lanes

  var places = Places { all: u32((1 << targets.size) - 1), targets }
  for k, target in targets {
    places.x[k] = i32(target.x)
    places.y[k] = i32(target.y)
  }

  scorer.mesh.find_reaching(center, targets.size > 1 or not targets[0].is_at(center), edit @found)
  @edges.clear()
  @survivors.clear()
  var removed = [0.0; lanes], gone = nowhere
  if leaving is some(point) {
    gone = point.rank()
    removed = [F64(@open_hole(scorer, point, center, places)); lanes]
  }

  for slot in @found {
    face = scorer.faces[slot]
    if touches(face, gone) { continue }
    displacing = places.displacing(face, scorer.mesh.circles[slot])
    if displacing == 0 { continue }
    add_edges(edit @edges, face, displacing)
    error = F64(scorer.clean.errors[slot])
    for k in 0..lanes {
      removed[k] += if (displacing >> k) & 1 == 1 { error } else { 0.0 }
    }
  }

  @find_outline(if targets.size == 1 { 1 } else { lanes })
  for lane, target in targets {
    apex = corner.of(target, scorer.palette)
    is_repeat = lane > 0 and target.is_at(targets[0])
    @add_fan(apex, if is_repeat { 0 } else { lane }, is_repeat, edit shortlist)
    shortlist.end_move(removed[lane])
  }
}

// The targets' places, in lanes.
type Places {
  targets: [Point],
  all: Lanes,
  x: [i32; lanes] = [0; lanes],
  y: [i32; lanes] = [0; lanes],
}

// The lanes whose points would displace a triangle.
inline fn Places.displacing(self, face: Face, circle: Circle) -> Lanes {
  var powers = [i32(0); lanes]
  for k in 0..lanes { powers[k] = circle.power_at(@x[k], @y[k]) }
  var inside = u32(masks.bitmask_x16(k => powers[k] < 0)) & @all
  var tied = u32(masks.bitmask_x16(k => powers[k] == 0)) & @all
  while tied != 0 {
    lane = tied.trailing_zeros()
    inside |= u32(corner.triangle_of(face).loses_tie_to(@targets[lane])) << lane
    tied &= tied - 1
  }

  inside
}

inline fn touches(face: Face, rank: Int) -> Bool {
  (rank_of(face[0]) == rank) | (rank_of(face[1]) == rank) | (rank_of(face[2]) == rank)
}

inline fn add_edges(edit edges: List<DisplacedEdge>, face: Face, displacing: Lanes) {
  for k in 0..3 {
    (from, to) = (face[k], face[(k + 1) % 3])
    edges.push(DisplacedEdge { edge: corner.edge(from, to), lanes: displacing, from, to })
  }
}

// Takes a point out, and offers the lanes the triangles that fill its hole. Returns the error of
// those that it had.
inline fn Scout.open_hole(
  edit self,
  scorer: Scorer,
  point: Point,
  center: Point,
  places: Places,
) -> Int {
  if scorer.grid.is_corner(point) {
    var error = 0
    for slot in @found {
      if not touches(scorer.faces[slot], point.rank()) { continue }
      add_edges(edit @edges, scorer.faces[slot], places.all)
      error += scorer.clean.errors[slot]
    }

    return error
  }

  is_here = point.is_at(center)
  if not is_here { scorer.mesh.find_reaching(point, false, edit @elsewhere) }
  error =
    find_ring(scorer, point, if is_here { @found } else { @elsewhere }, edit @notes, edit @ring)
  fill_ring(@ring, edit @arcs, edit @fill)
  for face in @fill {
    circle = Triangle {
      a: corner.point_of(face[0]),
      b: corner.point_of(face[1]),
      c: corner.point_of(face[2]),
    }.circle()

    displacing = places.displacing(face, circle)
    add_edges(edit @edges, face, displacing)
    if displacing != places.all { @survivors.push((piece_of(face, edit @sums), ~displacing)) }
  }

  error
}

// Lists a point's neighbors, given slots that include its triangles'. Returns their error.
inline fn find_ring(
  scorer: Scorer,
  point: Point,
  slots: [Size],
  edit following: Notes,
  edit ring: List<Corner>,
) -> Int {
  rank = point.rank()
  var error = 0, count = 0, start: Corner = 0, ends: Corner = 0
  for slot in slots {
    [a, b, c] = scorer.faces[slot]
    (at_a, at_b) = (rank_of(a) == rank, rank_of(b) == rank)
    is_its = at_a | at_b | (rank_of(c) == rank)
    from = if at_a { b } else if at_b { c } else { a }
    to = if at_a { c } else if at_b { a } else { b }
    following[if is_its { rank_of(from) } else { nowhere }] = to
    start = if is_its { from } else { start }
    ends ^= if is_its { from ^ to } else { 0 }
    error += scorer.clean.errors[slot] * Int(is_its)
    count += Int(is_its)
  }

  // On the picture's rim the neighbors don't go all the way round, so start from the first.
  if ends != 0 {
    count += 1
    for slot in slots {
      [a, b, c] = scorer.faces[slot]
      for (at, next) in [(a, b), (b, c), (c, a)] {
        if rank_of(at) == rank and scorer.grid.are_on_one_border(point, corner.point_of(next)) {
          start = next
        }
      }
    }
  }

  ring.clear()
  for _ in 0..count {
    ring.push(start)
    start = following[rank_of(start)]
  }

  error
}

// Cuts a ring into triangles. Each arc of it is closed by an edge, which gets the neighbor that
// the rule prefers, and that leaves two shorter arcs.
inline fn fill_ring(ring: [Corner], edit arcs: List<(Size, Size)>, edit fill: List<Face>) {
  fill.clear()
  arcs.push((0, ring.size - 1))
  while arcs.pop() is some((first, last)) {
    (from, to) = (corner.point_of(ring[last]), corner.point_of(ring[first]))

    // The rule prefers the widest angle, which has the least cotangent: along / across.
    var best = first, best_along = 1, best_across = 0
    for index in first + 1..last {
      point = corner.point_of(ring[index])
      across = turn(from, to, point)
      along = (Int(from.x) - point.x) * (Int(to.x) - point.x)
        + (Int(from.y) - point.y) * (Int(to.y) - point.y)
      var lead = best_along * across - along * best_across
      if (lead == 0) & (across > 0) {
        lead = Int(Triangle.of(from, to, corner.point_of(ring[best])).loses_tie_to(point))
      }

      if (lead > 0) & (across > 0) { (best, best_along, best_across) = (index, along, across) }
    }

    fill.push([ring[last], ring[first], ring[best]])
    if best - first > 1 { arcs.push((first, best)) }
    if last - best > 1 { arcs.push((best, last)) }
  }
}

// An edge is on the outline of a lane's hole unless that lane also displaces the triangle across
// it.
inline fn Scout.find_outline(edit self, lane_count: u32) {
  @outline.clear()
  @outline_lanes.clear()
  count = @edges.size
  @edges.grow_to(count.round_up(lanes), DisplacedEdge { edge: 0, lanes: 0, from: 0, to: 0 })
  for block in 0..@edges.size / lanes {
    edges = @edges.chunk(block, lanes)
    var reversed = [u32(0); lanes], on_outline = [u32(0); lanes]
    for k in 0..lanes {
      reversed[k] = edges[k].edge.rotate_left(16)
      on_outline[k] = edges[k].lanes
    }

    for other in @edges[..count] {
      for k in 0..lanes {
        on_outline[k] = if reversed[k] == other.edge {
          on_outline[k] & ~other.lanes
        } else {
          on_outline[k]
        }
      }
    }

    var left = u32(masks.bitmask_x16(k => on_outline[k] != 0))
    while left != 0 {
      k = left.trailing_zeros() % lanes
      left &= left - 1
      displaced = edges[k]

      // The edge has a register, and its start has one for the spoke from each lane.
      register = @sums.register_of(displaced.edge)
      @notes[rank_of(displaced.from)] = @sums.take_registers(lane_count)
      @outline.push(piece_with([displaced.from, displaced.to, 0], from_a_to_b: register))
      @outline_lanes.push(on_outline[k])
    }
  }

  // Where several edges start at one corner, they all use the last one's registers.
  for edit piece in @outline {
    piece[c_to_a] = @notes[rank_of(piece[corner_a])]
    piece[c_to_b] = @notes[rank_of(piece[corner_b])]
  }

  @outline_lanes.grow_to(@outline.size.round_up(lanes), 0)
}

// Joins a point to the outline of its lane's hole. On the picture's rim, one triangle has no area.
// Its spokes have been asked for already if another shade was listed at the same place.
inline fn Scout.add_fan(
  edit self,
  apex: Corner,
  lane: Int,
  has_spokes: Bool,
  edit shortlist: Shortlist,
) {
  bit = u32(1) << lane

  // What an outline's piece lacks: the apex, and this lane's place among the spokes' registers.
  own = piece_with([0, 0, apex], from_c_to_a: u32(lane), from_c_to_b: u32(lane))
  for block in 0..@outline_lanes.size / lanes {
    outline_lanes = @outline_lanes.chunk(block, lanes)
    var left = u32(masks.bitmask_x16(k => outline_lanes[k] & bit != 0))
    while left != 0 {
      partial = @outline[block * lanes + left.trailing_zeros()]
      left &= left - 1
      var piece: Piece = [0; piece_words]
      for k in 0..piece_words { piece[k] = partial[k] | own[k] }
      shortlist.add_piece(piece)
      if not has_spokes {
        @sums.ask(corner.edge(apex, partial[corner_a]), partial[c_to_a] | u32(lane))
      }
    }
  }

  for (piece, keeping) in @survivors {
    if keeping & bit != 0 { shortlist.add_piece(piece) }
  }
}

// Lists the move that takes out a point, which isn't one of the grid's corners.
pub simd fn Scout.list_removal(edit self, scorer: Scorer, point: Point, edit shortlist: Shortlist) {
  scorer.mesh.find_reaching(point, false, edit @found)
  error = find_ring(scorer, point, @found, edit @notes, edit @ring)
  fill_ring(@ring, edit @arcs, edit @fill)
  for face in @fill { shortlist.add_piece(piece_of(face, edit @sums)) }
  shortlist.end_move(F64(error))
}

// Lists a move for each color, which gives it to a shade.
pub simd fn Scout.list_remixes(
  edit self,
  scorer: Scorer,
  shade: u8,
  colors: [Color],
  edit shortlist: Shortlist,
) {
  // Each triangle that has the shade, with a bit at the position of each corner that does.
  var affected = List<(Piece, u32)>(), error = 0
  for slot, triangle in scorer.mesh.triangles {
    var using: u32 = 0
    for k, point in triangle.corners() { using |= u32(point.shade == shade) << (corner_a + k) }
    if using == 0 { continue }
    affected.push((piece_of(scorer.faces[slot], edit @sums), using))
    error += scorer.clean.errors[slot]
  }

  for color in colors {
    for (before, using) in affected {
      var piece: Piece = [0; piece_words]
      for k in 0..piece_words {
        piece[k] = if (using >> k) & 1 == 1 { corner.painted(before[k], color) } else { before[k] }
      }

      shortlist.add_piece(piece)
    }

    shortlist.end_move(F64(error))
  }
}
