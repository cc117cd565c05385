// The bits that a picture is written as, for the proof that it reads back.

part of format

spec fn side_code(side: Side) -> List<Bool> {
  bits_of(u64((side - 1) / 65_536), 4)
    + bits_of(u64((side - 1) / 256 % 256), 8)
    + bits_of(u64((side - 1) % 256), 8)
}

// The version, and the size if there is one.
spec fn version_code(photo_size: Shape?, has_background: Bool) -> List<Bool> {
  size = photo_size else return bits_of(if has_background { 2 } else { 0 }, 3)
  bits_of(if has_background { 3 } else { 1 }, 3) + side_code(size.width) + side_code(size.height)
}

spec fn grid_code(grid: Grid) -> List<Bool> {
  bits_of(u64(grid.across), 6) + bits_of(u64(grid.down), 6)
}

spec fn header_code(header: Header) -> List<Bool> {
  version_code(header.photo_size, header.has_background)
    + bits_of(u64(header.shade_bits), 3)
    + (if has_own_grid(header.shade_bits, header.has_background) {
      grid_code(header.grid)
    } else {
      []
    })
    + bits_of(u64(header.gap_bits), 3)
}

spec fn color_code(color: Color, is_exact: Bool) -> List<Bool> {
  [red, green, blue] = color
  if is_exact {
    return bits_of(red, 8) + bits_of(green, 8) + bits_of(blue, 8)
  }

  bits_of(level_of(red), 5) + bits_of(level_of(green), 5) + bits_of(level_of(blue), 5)
}

// The colors from this one on.
spec fn palette_code(palette: [Color], has_background: Bool, from: Int) -> List<Bool> {
  require from >= 0
  decreases palette.size - from

  if from >= palette.size { return [] }
  color_code(palette[from], has_background and from == 0)
    + palette_code(palette, has_background, from + 1)
}

spec fn gap_code(gap: u16, gap_bits: GapBits) -> List<Bool> {
  opaque

  unary(gap >> gap_bits) + bits_of(gap % (1 << gap_bits), gap_bits)
}

spec fn gap_between(grid: Grid, before: Point, point: Point) -> u16 {
  u16.wrap(grid.place_of(point) - grid.place_of(before) - 1)
}

// The points from this one on, each with the gap before it.
spec fn points_code(header: Header, points: [Point], from: Int) -> List<Bool> {
  require from >= 1
  decreases points.size - from

  if from >= points.size { return [] }
  gap_code(gap_between(header.grid, points[from - 1], points[from]), header.gap_bits)
    + bits_of(points[from].shade, header.shade_bits)
    + points_code(header, points, from + 1)
}

spec fn all_points_code(header: Header, points: [Point]) -> List<Bool> {
  opaque

  first = points.first() else return []
  bits_of(first.shade, header.shade_bits) + points_code(header, points, 1)
}

// A string's contents, and the number of low bits that its gaps are written with.
data Written { picture: Picture, photo_size: Shape?, gap_bits: GapBits }

spec fn Written.header(self) -> Header {
  Header {
    photo_size: @photo_size,
    has_background: @picture.has_background,
    grid: @picture.grid,
    shade_bits: @picture.shade_bits,
    gap_bits: @gap_bits,
  }
}

spec fn Written.code(self) -> List<Bool> {
  header_code(@header())
    + palette_code(@picture.palette, @picture.has_background, 0)
    + all_points_code(@header(), @picture.points)
}

// What comes after the palette.
spec fn Written.tail(self) -> List<Bool> {
  all_points_code(@header(), @picture.points) + bits.padding(@code().size)
}

// Nothing but padding comes after the code.
spec fn is_just(unread: [Bool], code: [Bool]) -> Bool {
  code.is_prefix_of(unread)
    and unread.size < code.size + 6
    and every at in code.size..unread.size { not unread[at] }
}

spec fn Header.is_storable(self) -> Bool {
  has_own_grid(@shade_bits, @has_background) or @grid == one_cell
}

spec fn Header.can_have(self, palette: [Color]) -> Bool {
  palette.size == 1 << @shade_bits and are_storable(palette, @has_background)
}

spec fn Header.can_hold(self, points: [Point]) -> Bool {
  opaque

  @grid.is_spanned_by(points) and every point in points { point.shade < 1 << @shade_bits }
}
