// Turns a picture into a string, and back. Shops store these strings, so any change to what one
// means needs a new version number. The bits are:
//
//   3          the version: 1 if the string keeps the photo's size, plus 2 if it keeps a background
//   20, 20     with a size only, the photo's width and height, each less one
//   3          s, the number of bits in a shade
//   6, 6       the grid's cells across and down, each from 1 to 63
//   3          g, the number of low bits in a gap
//   15 * 2^s   the palette: red, green and blue, in five bits each
//   s          the shade of the top left corner
//
// Each further point follows in reading order, up to the bottom right corner. Its gap is the number
// of empty places since the point before it, in a Rice code:
//
//   a 1 for each 2^g in the gap, and then a 0
//   g          the rest of the gap
//   s          its shade
//
// A kept background is the palette's first color, and has eight bits a channel. If it's the only
// color, the grid is one cell and isn't written.
//
// There's no checksum, so a changed character may give another picture.

part proofs/format

import ./bits { Reader, Width, Writer, bits_of, spells, unary }
import ./picture {
  Cells, Color, Grid, Picture, Point, ShadeBits, are_storable, coarse_color, has_own_grid,
  is_background, is_coarse, is_in_reading_order, level_of, max_places, one_cell,
}
import ./raster { Side }

// The most characters that the photo's size adds to a string.
pub const size_length = size_bits.ceil_div(6)

const header_bits = 9  // Without the photo's size or the grid.
const grid_bits = 12
const size_bits = 40
const color_bits = 15
const background_bits = 24

type GapBits = Int where 0 <= it <= 7

pub data Shape { width: Side, height: Side }

// What a string holds.
pub data Contents { picture: Picture, photo_size: Shape? }

data Header {
  photo_size: Shape?,
  has_background: Bool,
  grid: Grid,
  shade_bits: ShadeBits,
  gap_bits: GapBits,
}

// Why a string was refused.
pub type Damaged =
  | bad_character(Size)  // The byte at this position isn't in the alphabet.
  | unknown_version
  | truncated
  | bad_grid  // The grid is empty, lacks a corner or has a point past its end.
  | trailing_data

Damaged is Shown {
  fn text(self) -> Text {
    match self {
      :bad_character(at) => "byte {at} of the placeholder isn't a letter, a digit, - or _"
      :unknown_version => "this isn't a placeholder, or it's from a later version"
      :truncated => "the placeholder is cut short"
      :bad_grid => "the placeholder's points don't fit its grid"
      :trailing_data => "there's more data after the placeholder's last point"
    }
  }
}

// The number of characters that `write` would return, without the photo's size.
pub fn length_of(picture: Picture) -> Size {
  proved require picture.is_valid()
  claim never panics
  claim terminates

  gaps = gaps_in(picture)
  point_bits = picture.shade_bits * picture.points.size + gaps_size(gaps, best_gap_bits(gaps))
  (bits_before_points(picture) + point_bits).ceil_div(6)
}

fn bits_before_points(picture: Picture) -> Size {
  proved require picture.is_valid()

  header_bits
    + grid_bits * Int(has_own_grid(picture.shade_bits, picture.has_background))
    + color_bits * picture.palette.size
    + (background_bits - color_bits) * Int(picture.has_background)
}

// Colors and shades don't change a string's length.
pub proof fn same_places_same_length(a: Picture, b: Picture) {
  require a.is_valid(), b.is_valid(), a.grid == b.grid, a.shade_bits == b.shade_bits
  require a.has_background == b.has_background
  require a.points.size == b.points.size, every at, point in a.points { point.is_at(b.points[at]) }
  claim length_of(a) == length_of(b)

  prove gaps_in(a) == gaps_in(b)
}

// False if the string would be too long with one more point, wherever that went. It would split a
// gap, which saves at most one of the ones.
pub fn may_fit_another(picture: Picture, max_length: Int) -> Bool {
  proved require picture.is_valid()

  gaps = gaps_in(picture)
  fixed_bits = bits_before_points(picture) + picture.shade_bits * (picture.points.size + 1)
  for gap_bits in 0..=7 {
    if (fixed_bits + gaps_size(gaps, gap_bits) + gap_bits).ceil_div(6) <= max_length { return true }
  }

  false
}

pub fn write(picture: Picture, photo_size: Shape? = none) -> Text {
  proved require picture.is_valid()
  claim if photo_size is none { result.size == length_of(picture) }
  claim result.size <= length_of(picture) + size_length
  claim bits.is_safe(result.bytes)
  claim read(result.bytes) == Contents { picture, photo_size }

  gaps = gaps_in(picture)
  header = Header {
    photo_size,
    has_background: picture.has_background,
    grid: picture.grid,
    shade_bits: picture.shade_bits,
    gap_bits: best_gap_bits(gaps),
  }

  var writer = Writer.new()
  write_header(edit writer, header)
  write_palette(edit writer, picture.palette, picture.has_background)
  write_points(edit writer, header, picture.points, gaps)
  prove writer.bits == Written { picture, photo_size, gap_bits: header.gap_bits }.code()
  writer.text()
}

fn write_header(edit writer: Writer, header: Header) {
  claim writer.bits == old writer.bits + header_code(header)

  writer.put(2 * Int(header.has_background) + Int(header.photo_size is not none), 3)
  if header.photo_size is some(size) {
    write_side(edit writer, size.width)
    write_side(edit writer, size.height)
  }

  writer.put(header.shade_bits, 3)
  if has_own_grid(header.shade_bits, header.has_background) {
    writer.put(header.grid.across, 6)
    writer.put(header.grid.down, 6)
  }

  writer.put(header.gap_bits, 3)
}

// A field has at most eight bits, so a side takes three.
fn write_side(edit writer: Writer, side: Side) {
  claim writer.bits == old writer.bits + side_code(side)

  writer.put((side - 1) / 65_536, 4)
  writer.put((side - 1) / 256 % 256, 8)
  writer.put((side - 1) % 256, 8)
}

fn write_palette(edit writer: Writer, palette: [Color], has_background: Bool) {
  claim writer.size()
    == (old writer).size()
      + color_bits * palette.size
      + (background_bits - color_bits) * Int(has_background and palette.size > 0)
  claim writer.bits == old writer.bits + palette_code(palette, has_background, 0)

  for shade, color in palette {
    write_color(edit writer, color, is_background(shade, has_background))
  }
}

fn write_color(edit writer: Writer, color: Color, is_exact: Bool) {
  claim writer.size() == (old writer).size() + if is_exact { background_bits } else { color_bits }
  claim writer.bits == old writer.bits + color_code(color, is_exact)

  for value in color {
    if is_exact { writer.put(value, 8) } else { writer.put(level_of(value), 5) }
  }
}

fn write_points(edit writer: Writer, header: Header, points: [Point], gaps: [u16]) {
  proved require points.size == gaps.size + 1
  proved require every index, gap in gaps {
    gap == gap_between(header.grid, points[index], points[index + 1])
  }

  claim writer.size()
    == (old writer).size() + header.shade_bits * points.size + coded_size(gaps, header.gap_bits)
  claim writer.bits == old writer.bits + all_points_code(header, points)

  writer.put(points[0].shade, header.shade_bits)
  spec start = writer.bits
  for index, gap in gaps {
    invariant writer.size()
      == start.size + header.shade_bits * index + coded_size(gaps[..index], header.gap_bits)
    invariant writer.bits + points_code(header, points, index + 1)
      == start + points_code(header, points, 1)

    write_gap(edit writer, gap, header.gap_bits)
    writer.put(points[index + 1].shade, header.shade_bits)
  }
}

inline fn write_gap(edit writer: Writer, gap: u16, gap_bits: GapBits) {
  claim writer.size() == (old writer).size() + (Int(gap) >> gap_bits) + 1 + gap_bits
  claim writer.bits == old writer.bits + gap_code(gap, gap_bits)

  writer.put_unary(gap >> gap_bits)
  writer.put(gap % (1 << gap_bits), gap_bits)
}

// The empty places between each point and the next.
fn gaps_in(picture: Picture) -> List<u16> {
  proved require picture.is_valid()
  claim never panics
  claim result.size == picture.points.size - 1 and result.size < max_places
  claim every index, gap in result {
    gap == gap_between(picture.grid, picture.points[index], picture.points[index + 1])
  }

  List.filled_by(picture.points.size - 1, index => {
    before = picture.grid.place_of(picture.points[index])
    u16(picture.grid.place_of(picture.points[index + 1]) - before - 1)
  })
}

fn gaps_size(gaps: [u16], gap_bits: GapBits) -> Int {
  require gaps.size < max_places
  claim result == coded_size(gaps, gap_bits)

  var size: u32 = 0
  for gap in gaps { size += (u32(gap) >> gap_bits) + u32(1 + gap_bits) }

  size
}

// The same sum, in a form that a proof can use on any part of the gaps.
spec fn coded_size(gaps: [u16], gap_bits: GapBits) -> Int {
  gaps.sum(gap => (Int(gap) >> gap_bits) + 1 + gap_bits)
}

// Each further low bit saves less than the one before, so the first that saves nothing ends it.
fn best_gap_bits(gaps: [u16]) -> GapBits {
  var size = gaps_size(gaps, 0)
  for best in 0..7 {
    next = gaps_size(gaps, best + 1)
    if next >= size { return best }
    size = next
  }

  7
}

pub fn read(text: [u8]) -> Contents fails Damaged {
  claim never panics
  claim terminates
  claim if succeeds { result.picture.is_valid() }
  claim every written: Written {
    if written.picture.is_valid() and spells(text, written.code()) {
      succeeds and result.picture == written.picture and result.photo_size == written.photo_size
    }
  }

  var reader = Reader.new(text) catch e { fail Damaged.bad_character(e.at) }
  header = read_header(edit reader)
  prove every written: Written {
    if written.picture.is_valid() and spells(text, written.code()) {
      header == written.header()
        and reader.unread()
          == palette_code(written.picture.palette, header.has_background, 0) + written.tail()
    }
  }

  palette = read_palette(edit reader, header)
  prove every written: Written {
    if written.picture.is_valid() and spells(text, written.code()) {
      palette == written.picture.palette and reader.unread() == written.tail()
    }
  }

  points = read_points(edit reader, header)
  prove every written: Written {
    if written.picture.is_valid() and spells(text, written.code()) {
      points == written.picture.points
    }
  } by {
    prove header.can_hold(written.picture.points)
  }

  if not reader.is_finished() { fail :trailing_data }
  picture = Picture {
    grid: header.grid,
    shade_bits: header.shade_bits,
    palette,
    points,
    has_background: header.has_background,
  }

  Contents { picture, photo_size: header.photo_size }
}

inline fn read_header(edit reader: Reader) -> Header fails Damaged {
  claim if succeeds { result.is_storable() }
  claim every header: Header {
    if header.is_storable() and header_code(header).is_prefix_of((old reader).unread()) {
      succeeds
        and result == header
        and (old reader).unread() == header_code(header) + reader.unread()
    }
  }

  (photo_size, has_background) = read_version(edit reader)
  shade_bits = Int(field(edit reader, 3))
  grid = if has_own_grid(shade_bits, has_background) { read_grid(edit reader) } else { one_cell }
  Header { photo_size, has_background, grid, shade_bits, gap_bits: Int(field(edit reader, 3)) }
}

// Returns the photo's size, if one follows the version, and whether a background is kept.
inline fn read_version(edit reader: Reader) -> (Shape?, Bool) fails Damaged {
  claim every size: Shape? {
    every has_background: Bool {
      if version_code(size, has_background).is_prefix_of((old reader).unread()) {
        succeeds
          and result == (size, has_background)
          and (old reader).unread() == version_code(size, has_background) + reader.unread()
      }
    }
  }

  version = field(edit reader, 3)
  photo_size: Shape? = match version {
    0 | 2 => none
    1 | 3 => Shape { width: read_side(edit reader), height: read_side(edit reader) }
    else => fail :unknown_version
  }

  (photo_size, version >= 2)
}

inline fn read_grid(edit reader: Reader) -> Grid fails Damaged {
  claim every grid: Grid {
    if grid_code(grid).is_prefix_of((old reader).unread()) {
      succeeds and result == grid and (old reader).unread() == grid_code(grid) + reader.unread()
    }
  }

  across = Cells.of(field(edit reader, 6)) else fail :bad_grid
  down = Cells.of(field(edit reader, 6)) else fail :bad_grid
  Grid { across, down }
}

inline fn read_side(edit reader: Reader) -> Side fails Damaged {
  claim every side: Side {
    if side_code(side).is_prefix_of((old reader).unread()) {
      succeeds and result == side and (old reader).unread() == side_code(side) + reader.unread()
    }
  }

  high = Int(field(edit reader, 4))
  middle = Int(field(edit reader, 8))
  65_536 * high + 256 * middle + field(edit reader, 8) + 1
}

inline fn read_palette(edit reader: Reader, header: Header) -> List<Color> fails Damaged {
  spec all = (old reader).unread()
  claim if succeeds { header.can_have(result) }
  claim every palette: List<Color> {
    if header.can_have(palette)
        and palette_code(palette, header.has_background, 0).is_prefix_of(all) {
      succeeds
        and result == palette
        and all == palette_code(palette, header.has_background, 0) + reader.unread()
    }
  }

  has_background = header.has_background
  var found = List<Color>()
  for shade in 0..1 << header.shade_bits {
    invariant found.size == shade and are_storable(found, has_background)
    invariant every palette: List<Color> {
      if header.can_have(palette) and palette_code(palette, has_background, 0).is_prefix_of(all) {
        found == palette[..shade]
          and reader.unread()
            == palette_code(palette, has_background, shade)
              + all[palette_code(palette, has_background, 0).size..]
      }
    }

    found.push(read_color(edit reader, is_background(shade, has_background)))
  }

  found
}

inline fn read_color(edit reader: Reader, is_exact: Bool) -> Color fails Damaged {
  spec all = (old reader).unread()
  claim if succeeds { is_exact or is_coarse(result) }
  claim every color: Color {
    if (is_exact or is_coarse(color)) and color_code(color, is_exact).is_prefix_of(all) {
      succeeds and result == color and all == color_code(color, is_exact) + reader.unread()
    }
  }

  if is_exact {
    return [field(edit reader, 8), field(edit reader, 8), field(edit reader, 8)]
  }

  coarse_color([field(edit reader, 5), field(edit reader, 5), field(edit reader, 5)])
}

inline fn read_points(edit reader: Reader, header: Header) -> List<Point> fails Damaged {
  spec all = (old reader).unread()
  claim if succeeds { header.can_hold(result) }
  claim every points: List<Point> {
    if header.can_hold(points) and is_just(all, all_points_code(header, points)) {
      succeeds and result == points and is_just(reader.unread(), [])
    }
  }

  grid = header.grid
  var found: List<Point> = [grid.point_at(0, field(edit reader, header.shade_bits))]
  var place = 0
  while place < grid.places() - 1 {
    invariant found.size > 0 and found[0].rank() == 0 and is_in_reading_order(found)
    invariant grid.place_of(found[found.size - 1]) == place
    invariant every point in found { grid.has(point) and point.shade < 1 << header.shade_bits }
    invariant every points: List<Point> {
      if header.can_hold(points) and is_just(all, all_points_code(header, points)) {
        found.is_prefix_of(points)
          and is_just(reader.unread(), points_code(header, points, found.size))
      }
    }

    place += read_gap(edit reader, header.gap_bits, grid.places() - 1 - place) + 1
    point = grid.point_at(place, field(edit reader, header.shade_bits))
    proof grid.places_follow_ranks(found[found.size - 1], point)
    found.push(point)
  }

  if not found.any(point => point.x == grid.across and point.y == 0) { fail :bad_grid }
  if not found.any(point => point.x == 0 and point.y == grid.down) { fail :bad_grid }
  found
}

// `room` is the number of places that are left.
inline fn read_gap(edit reader: Reader, gap_bits: GapBits, room: Size) -> Size fails Damaged {
  spec all = (old reader).unread()
  proved require room < max_places
  claim if succeeds { result < room }
  claim every gap: u16 {
    if gap < room and gap_code(gap, gap_bits).is_prefix_of(all) {
      succeeds and result == gap and all == gap_code(gap, gap_bits) + reader.unread()
    }
  }

  var ones = 0
  while ones << gap_bits <= room and field(edit reader, 1) == 1 {
    invariant 0 <= ones <= room + 1 and ones <= all.size and reader.unread() == all[ones..]
    invariant every at in 0..ones { all[at] }
    decreases room + 1 - ones

    ones += 1
  }

  found = (ones << gap_bits) + field(edit reader, gap_bits)
  if found >= room { fail :bad_grid }
  found
}

inline fn field(edit reader: Reader, width: Width) -> u8 fails Damaged {
  spec all = (old reader).unread()
  claim if succeeds {
    result < 1 << width and all == bits_of(result, width) + reader.unread()
  }

  claim if fails { all.size < width }
  claim every number: u64 {
    if number < 1 << width and bits_of(number, width).is_prefix_of(all) {
      succeeds and result == number
    }
  }

  found = reader.next(width) else fail :truncated
  prove every number: u64 {
    if number < 1 << width and bits_of(number, width).is_prefix_of(all) { found == number }
  } by {
    bits.same_bits_same_number(found, u8(number), width)
  }

  found
}
