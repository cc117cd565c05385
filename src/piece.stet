// A triangle that a move would add, as the scout lists it and the shortlist judges it.
//
// It's an array with named positions, so that it's built and read as one vector. A record made
// encoding about 6% slower.

import ./corner { Face }

// The last two words aren't read.
pub const piece_words = 8

pub type Piece = [u32; piece_words]

// The corners, clockwise.
pub const corner_a = 0
pub const corner_b = 1
pub const corner_c = 2

// The registers that have the moments of the edges.
pub const c_to_a = 3
pub const a_to_b = 4
pub const c_to_b = 5

// What isn't given is 0, so that two partial pieces can be joined with `|`.
pub inline fn piece_with(
  face: Face,
  from_c_to_a: u32 = 0,
  from_a_to_b: u32 = 0,
  from_c_to_b: u32 = 0,
) -> Piece {
  [a, b, c] = face
  [a, b, c, from_c_to_a, from_a_to_b, from_c_to_b, 0, 0]
}

pub inline fn face_of(piece: Piece) -> Face { [piece[corner_a], piece[corner_b], piece[corner_c]] }
