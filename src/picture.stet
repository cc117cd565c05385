// What a string holds: a grid, a palette, and colored points where the grid's lines cross.

pub const max_cells = 63
pub const max_places = (max_cells + 1) * (max_cells + 1)
pub const max_level = 31
pub const max_shade_bits = 7

// A grid's size along one side. Its lines are numbered from 0 to that size.
pub type Cells = Int where 1 <= it <= max_cells
pub type Line = u8 where it <= max_cells
pub type Level = u8 where it <= max_level
pub type ShadeBits = Int where 0 <= it <= max_shade_bits

pub data Grid { across: Cells, down: Cells }

// Red, green and blue, in a photo or in a drawing.
pub type Color = [u8; 3]

// The origin is the top left corner. A shade is a position in the palette.
pub data Point { x: Line, y: Line, shade: u8 }

// If it has a kept background, that's shade 0, which may be any color. The rest are coarse.
pub data Picture {
  grid: Grid,
  shade_bits: ShadeBits,
  palette: List<Color>,
  points: List<Point>,
  has_background: Bool = false,
}

pub const one_cell = Grid { across: 1, down: 1 }

pub spec fn Picture.is_valid(self) -> Bool {
  @palette.size == 1 << @shade_bits
    and are_storable(@palette, @has_background)
    and (has_own_grid(@shade_bits, @has_background) or @grid == one_cell)
    and (every point in @points { point.shade < @palette.size })
    and @grid.is_spanned_by(@points)
}

pub spec fn are_storable(palette: [Color], has_background: Bool) -> Bool {
  every shade, color in palette { is_background(shade, has_background) or is_coarse(color) }
}

pub fn is_background(shade: Int, has_background: Bool) -> Bool { has_background and shade == 0 }

pub spec fn Picture.kept_background(self) -> Color? {
  if @has_background { @palette.first() } else { none }
}

// A kept background by itself needs no grid, and the shortest strings have no room for both.
pub fn has_own_grid(shade_bits: ShadeBits, has_background: Bool) -> Bool {
  shade_bits > 0 or not has_background
}

// The points are in reading order, each at a place of its own, and include the grid's four corners.
pub spec fn Grid.is_spanned_by(self, points: [Point]) -> Bool {
  (every point in points { @has(point) })
    and is_in_reading_order(points)
    and points.size > 0
    and points[0].rank() == 0
    and points[points.size - 1].x == @across
    and points[points.size - 1].y == @down
    and (any point in points { point.x == @across and point.y == 0 })
    and (any point in points { point.x == 0 and point.y == @down })
}

pub spec fn is_in_reading_order(points: [Point]) -> Bool {
  every j in 0..points.size {
    every i in 0..j { points[i].rank() < points[j].rank() }
  }
}

pub fn Grid.has(self, point: Point) -> Bool { point.x <= @across and point.y <= @down }

// How many places there are for a point.
pub fn Grid.places(self) -> Size { (@across + 1) * (@down + 1) }

// Numbers the grid's places in reading order, from 0.
pub fn Grid.place_of(self, point: Point) -> Size { Int(point.y) * (@across + 1) + point.x }

pub fn Grid.point_at(self, place: Size, shade: u8) -> Point {
  require place < @places()
  claim @has(result) and @place_of(result) == place and result.shade == shade

  Point { x: u8(place % (@across + 1)), y: u8(place / (@across + 1)), shade }
}

pub fn Grid.is_corner(self, point: Point) -> Bool {
  (point.x == 0 or point.x == @across) and (point.y == 0 or point.y == @down)
}

// Whether both points are on the same one of the rim's four borders.
pub fn Grid.are_on_one_border(self, a: Point, b: Point) -> Bool {
  (a.x == b.x and (a.x == 0 or a.x == @across)) or (a.y == b.y and (a.y == 0 or a.y == @down))
}

// Sorts points into reading order, on any grid.
pub fn Point.rank(self) -> Int { Int(@y) * (max_cells + 1) + @x }

// Places and ranks put a grid's points in the same order.
pub proof fn Grid.places_follow_ranks(self, a: Point, b: Point) {
  require @has(a), @has(b)
  claim (@place_of(a) < @place_of(b)) == (a.rank() < b.rank())
}

pub fn Point.is_at(self, other: Point) -> Bool { @rank() == other.rank() }

// The square of the distance from the origin.
pub fn Point.squares(self) -> Int { Int(@x) * @x + Int(@y) * @y }

// Stretches five bits over a byte, so that 0 is black and 31 is pure white.
pub fn brightness(level: Level) -> u8 { level * 8 + level / 4 }

// The top five bits, which undoes `brightness`.
pub fn level_of(value: u8) -> Level { value / 8 }

pub fn coarse_color(levels: [Level; 3]) -> Color {
  [brightness(levels[0]), brightness(levels[1]), brightness(levels[2])]
}

// Whether five bits a channel can hold a color.
pub fn is_coarse(color: Color) -> Bool {
  color == coarse_color([level_of(color[0]), level_of(color[1]), level_of(color[2])])
}

// Where a point at this place is in the list, or would go.
fn Picture.position_of(self, point: Point) -> Size {
  claim if is_in_reading_order(@points) { is_position(@points, point, result) }

  @points.partition_point(other => other.rank() < point.rank())
}

spec fn is_position(points: [Point], point: Point, at: Int) -> Bool {
  at <= points.size
    and every index, other in points { (index < at) == (other.rank() < point.rank()) }
}

// The point is on the grid, and the palette has its shade.
fn Picture.can_hold(self, point: Point) -> Bool { @grid.has(point) and point.shade < @palette.size }

pub fn Picture.is_free(self, point: Point) -> Bool {
  claim if is_in_reading_order(@points) { result == not @has_point_at(point) }

  not (@points.get(@position_of(point)) is some(other) and other.is_at(point))
}

// A change that the search can try.
pub type Move =
  | add(Point)
  | remove(Point)
  | relocate(Point, Point)  // The second replaces the first, and may have another shade.
  | recolor(Point)          // The point that's at this place gets this shade.
  | remix(u8, Color)        // This shade gets this color.

// Whether a move would leave the picture valid, so that a string can hold it.
pub fn Picture.allows(self, move: Move) -> Bool {
  match move {
    :add(point) => @can_hold(point) and @is_free(point)
    :remove(point) => @allows_removing(point)
    :relocate(from, to) => @allows_removing(from) and @can_hold(to) and @is_free(to)
    :recolor(point) => @can_hold(point) and not @is_free(point)
    :remix(shade, color) => shade < @palette.size and is_coarse(color)
  }
}

fn Picture.allows_removing(self, point: Point) -> Bool {
  not @is_free(point) and not @grid.is_corner(point)
}

pub fn Picture.after(take self, move: Move) -> Picture {
  claim if @is_valid() and @allows(move) { result.is_valid() }
  claim result.has_background == @has_background
  claim result.grid == @grid and result.palette.size == @palette.size
  claim every shade, color in @palette {
    result.palette[shade] == color or (move is :remix(changed, _) and changed == shade)
  }

  match move {
    :add(point) => @add(point)
    :remove(point) => @remove(point)
    :relocate(from, to) => {
      @remove(from)
      @add(to)
    }
    :recolor(point) => @recolor(point)
    :remix(shade, color) => @palette[shade] = color
  }

  self
}

fn Picture.add(edit self, point: Point) {
  claim if (old self).is_valid()
      and (old self).can_hold(point)
      and not (old self).has_point_at(point) {
    @is_valid()
  }

  claim @grid == old @grid

  @points.insert(@position_of(point), point)
}

fn Picture.remove(edit self, point: Point) {
  claim if (old self).is_valid() and (old self).allows_removing(point) { @is_valid() }
  claim every other in @points { (old @points).has(other) }
  claim @grid == old @grid and @palette == old @palette

  _ = @points.remove(@position_of(point))
}

fn Picture.recolor(edit self, point: Point) {
  claim if (old self).is_valid() and (old self).allows(:recolor(point)) { @is_valid() }
  claim @grid == old @grid

  @points[@position_of(point)] = point
}

spec fn Picture.has_point_at(self, point: Point) -> Bool {
  any other in @points { other.is_at(point) }
}
