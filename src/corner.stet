// A point with its actual color, in one word. The search handles these in place of points, since
// they're quick to copy, to compare and to put in vectors.

import ./picture { Color, Level, Line, Point, coarse_color, level_of, max_places }
import ./triangle { Triangle }

// The point's rank is in the high half, and its red, green and blue levels are in the low 15
// bits. Shade 0 may be a kept background, which those can't hold. So it has a mark in their place,
// and its color is passed beside the corners, as `shade_zero`.
pub type Corner = u32

pub const shade_zero_mark: u32 = 1 << 15

// The corners go clockwise, and may start anywhere.
pub type Face = [Corner; 3]

// The ranks of two points: the one that it's from in the high half, and the one it goes to.
pub type Edge = u32

pub inline fn edge(from: Corner, to: Corner) -> Edge { (from & 0xffff_0000) | (to >> 16) }

pub type Rank = Int where 0 <= it < max_places

pub inline fn of(point: Point, palette: [Color]) -> Corner {
  place = u32(point.rank()) << 16
  if point.shade == 0 { place | shade_zero_mark } else { painted(place, palette[point.shade]) }
}

// The color has to be coarse.
pub inline fn painted(corner: Corner, color: Color) -> Corner {
  (red, green, blue) = (level_of(color[0]), level_of(color[1]), level_of(color[2]))
  (corner & 0xffff_0000) | u32(red) | (u32(green) << 5) | (u32(blue) << 10)
}

pub inline fn face_of(triangle: Triangle, palette: [Color]) -> Face {
  [of(triangle.a, palette), of(triangle.b, palette), of(triangle.c, palette)]
}

pub inline fn rank_of(corner: Corner) -> Rank { Int((corner >> 16) & (max_places - 1)) }

pub inline fn x_of(corner: Corner) -> Line { u8((corner >> 16) & 63) }

pub inline fn y_of(corner: Corner) -> Line { u8((corner >> 22) & 63) }

pub type Channel = Int where 0 <= it < 3

inline fn level_in(corner: Corner, channel: Channel) -> Level { u8((corner >> (5 * channel)) & 31) }

// The corner's place, with any shade.
pub inline fn point_of(corner: Corner, shade: u8 = 0) -> Point {
  Point { x: x_of(corner), y: y_of(corner), shade }
}

// Its shades are positions in the face's `palette_of`.
pub inline fn triangle_of(face: Face) -> Triangle {
  Triangle.of(point_of(face[0], 0), point_of(face[1], 1), point_of(face[2], 2))
}

pub inline fn palette_of(face: Face, shade_zero: Color) -> [Color; 3] {
  [color_of(face[0], shade_zero), color_of(face[1], shade_zero), color_of(face[2], shade_zero)]
}

inline fn color_of(corner: Corner, shade_zero: Color) -> Color {
  if corner & shade_zero_mark != 0 { return shade_zero }
  coarse_color([level_in(corner, 0), level_in(corner, 1), level_in(corner, 2)])
}
