// What a string holds: a grid, a palette, and colored points where the grid's lines cross.

pub const max_cells = 63
pub const max_level = 31
pub const max_shade_bits = 7

// A grid's size along one side. Its lines are numbered from 0 to that size.
pub type Cells = Int where 1 <= it <= max_cells
pub type Line = u8 where it <= max_cells
pub type Level = u8 where it <= max_level
pub type ShadeBits = Int where 0 <= it <= max_shade_bits

pub data Grid { across: Cells, down: Cells }

// Red, green and blue, in five bits each.
pub type Color = [Level; 3]

// The origin is the top left corner. A shade is a position in the palette.
pub data Point { x: Line, y: Line, shade: u8 }

pub data Picture { grid: Grid, shade_bits: ShadeBits, palette: List<Color>, points: List<Point> }

pub spec fn Picture.is_valid(self) -> Bool {
  @palette.size == 1 << @shade_bits
    and (every point in @points { point.shade < @palette.size })
    and @grid.is_spanned_by(@points)
}

// The points are in reading order, each at a place of its own, and include the grid's four corners.
pub spec fn Grid.is_spanned_by(self, points: [Point]) -> Bool {
  (every point in points { @has(point) })
    and is_in_reading_order(points)
    and points.size > 0
    and points[0].rank() == 0
    and points[points.size - 1].x == @across
    and points[points.size - 1].y == @down
    and (any point in points { point.x == @across and point.y == 0 })
    and (any point in points { point.x == 0 and point.y == @down })
}

pub spec fn is_in_reading_order(points: [Point]) -> Bool {
  every j in 0..points.size {
    every i in 0..j { points[i].rank() < points[j].rank() }
  }
}

pub fn Grid.has(self, point: Point) -> Bool { point.x <= @across and point.y <= @down }

// How many places there are for a point.
pub fn Grid.places(self) -> Size { (@across + 1) * (@down + 1) }

// Numbers the grid's places in reading order, from 0.
pub fn Grid.place_of(self, point: Point) -> Size { Int(point.y) * (@across + 1) + point.x }

pub fn Grid.point_at(self, place: Size, shade: u8) -> Point {
  require place < @places()
  claim @has(result) and @place_of(result) == place and result.shade == shade

  Point { x: u8(place % (@across + 1)), y: u8(place / (@across + 1)), shade }
}

pub fn Grid.is_corner(self, point: Point) -> Bool {
  (point.x == 0 or point.x == @across) and (point.y == 0 or point.y == @down)
}

// Whether both points are on the same side of the grid's border.
pub fn Grid.is_on_border(self, a: Point, b: Point) -> Bool {
  (a.x == b.x and (a.x == 0 or a.x == @across)) or (a.y == b.y and (a.y == 0 or a.y == @down))
}

// Sorts points into reading order, on any grid.
pub fn Point.rank(self) -> Int { Int(@y) * (max_cells + 1) + @x }

// Places and ranks put a grid's points in the same order.
pub proof fn Grid.places_follow_ranks(self, a: Point, b: Point) {
  require @has(a), @has(b)
  claim (@place_of(a) < @place_of(b)) == (a.rank() < b.rank())
}

pub fn Point.is_at(self, other: Point) -> Bool { @rank() == other.rank() }

// The square of the distance from the origin.
pub fn Point.squares(self) -> Int { Int(@x) * @x + Int(@y) * @y }

// Stretches five bits over a byte, so that 0 is black and 31 is pure white.
pub fn brightness(level: Level) -> u8 { level * 8 + level / 4 }

// Where a point at this place is in the list, or would go.
fn Picture.position_of(self, point: Point) -> Size {
  @points.partition_point(other => other.rank() < point.rank())
}

pub fn Picture.is_free(self, point: Point) -> Bool {
  not (@points.get(@position_of(point)) is some(other) and other.is_at(point))
}

// A change that the search can try.
pub type Move =
  | add(Point)
  | remove(Point)
  | relocate(Point, Point)  // The second replaces the first, and may have another shade.
  | recolor(Point)          // The point that's at this place gets this shade.
  | remix(u8, Color)        // This shade gets this color.

// Whether a move would leave each point at a place of its own, and the grid's corners in place.
pub fn Picture.allows(self, move: Move) -> Bool {
  match move {
    :add(point) => @is_free(point)
    :remove(point) => not @is_free(point) and not @grid.is_corner(point)
    :relocate(from, to) => not @is_free(from) and not @grid.is_corner(from) and @is_free(to)
    :recolor(point) => not @is_free(point)
    :remix(_, _) => true
  }
}

pub fn Picture.after(take self, move: Move) -> Picture {
  match move {
    :add(point) => @points.insert(@position_of(point), point)
    :remove(point) => _ = @points.remove(@position_of(point))
    :relocate(from, to) => {
      _ = @points.remove(@position_of(from))
      @points.insert(@position_of(to), to)
    }
    :recolor(point) => @points[@position_of(point)] = point
    :remix(shade, color) => @palette[shade] = color
  }

  self
}
