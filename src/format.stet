// Turns a picture into a string, and back. Shops store these strings, so any change to what one
// means needs a new version number. The bits are:
//
//   3          the version, which is 0
//   3          s, the number of bits in a shade
//   6, 6       the grid's cells across and down, each from 1 to 63
//   3          g, the number of low bits in a gap
//   15 * 2^s   the palette: red, green and blue, in five bits each
//   s          the shade of the top left corner
//
// Each further point follows in reading order, up to the bottom right corner. Its gap is the number
// of empty places since the point before it, in a Rice code:
//
//   a 1 for each 2^g in the gap, and then a 0
//   g          the rest of the gap
//   s          its shade
//
// There's no checksum, so a changed character may give another picture.

import ./bits { Reader, Width, Writer }
import ./picture { Cells, Color, Grid, Level, Picture, Point, is_in_reading_order, max_cells }

const version = 0
const header_bits = 21
const color_bits = 15
const max_places = (max_cells + 1) * (max_cells + 1)

type GapBits = Int where 0 <= it <= 7

// Why a string was refused.
pub type Damaged =
  | bad_character(Size)  // The byte at this position isn't in the alphabet.
  | unknown_version
  | truncated
  | bad_grid  // The grid is empty, lacks a corner or has a point past its end.
  | trailing_data

Damaged is Shown {
  fn text(self) -> Text {
    match self {
      :bad_character(at) => "byte {at} of the placeholder isn't a letter, a digit, - or _"
      :unknown_version => "this isn't a placeholder, or it's from a later version"
      :truncated => "the placeholder is cut short"
      :bad_grid => "the placeholder's points don't fit its grid"
      :trailing_data => "there's more data after the placeholder's last point"
    }
  }
}

// The number of characters that `write` would return.
pub fn length_of(picture: Picture) -> Size {
  gaps = gaps_in(picture)
  point_bits = picture.shade_bits * picture.points.size + gaps_size(gaps, best_gap_bits(gaps))
  (header_bits + color_bits * picture.palette.size + point_bits).ceil_div(6)
}

// False if the string would be too long with one more point, wherever that went. It would split a
// gap, which saves at most one of the ones.
pub fn may_fit_another(picture: Picture, max_length: Int) -> Bool {
  gaps = gaps_in(picture)
  fixed_bits =
    header_bits + color_bits * picture.palette.size + picture.shade_bits * (picture.points.size + 1)
  for gap_bits in 0..=7 {
    if (fixed_bits + gaps_size(gaps, gap_bits) + gap_bits).ceil_div(6) <= max_length { return true }
  }

  false
}

pub fn write(picture: Picture) -> Text {
  claim result.size == length_of(picture)
  claim bits.is_safe(result.bytes)

  gaps = gaps_in(picture)
  gap_bits = best_gap_bits(gaps)
  var writer = Writer.new()
  writer.put(version, 3)
  writer.put(picture.shade_bits, 3)
  writer.put(picture.grid.across, 6)
  writer.put(picture.grid.down, 6)
  writer.put(gap_bits, 3)
  for index, color in picture.palette {
    invariant writer.size() == header_bits + color_bits * index

    for channel, level in color {
      invariant writer.size() == header_bits + color_bits * index + 5 * channel

      writer.put(level, 5)
    }
  }

  writer.put(picture.points[0].shade, picture.shade_bits)
  spec start = writer.size()
  for index, gap in gaps {
    invariant writer.size()
      == start + picture.shade_bits * index + coded_size(gaps[..index], gap_bits)

    writer.put_unary(gap >> gap_bits)
    writer.put(gap % (1 << gap_bits), gap_bits)
    writer.put(picture.points[index + 1].shade, picture.shade_bits)
  }

  writer.text()
}

// The empty places between each point and the next.
fn gaps_in(picture: Picture) -> List<u16> {
  List.filled_by(picture.points.size - 1, index => {
    before = picture.grid.place_of(picture.points[index])
    u16(picture.grid.place_of(picture.points[index + 1]) - before - 1)
  })
}

fn gaps_size(gaps: [u16], gap_bits: GapBits) -> Int {
  require gaps.size < max_places
  claim result == coded_size(gaps, gap_bits)

  var size: u32 = 0
  for gap in gaps { size += (u32(gap) >> gap_bits) + u32(1 + gap_bits) }

  size
}

// The same sum, in a form that a proof can use on any part of the gaps.
spec fn coded_size(gaps: [u16], gap_bits: GapBits) -> Int {
  gaps.sum(gap => (Int(gap) >> gap_bits) + 1 + gap_bits)
}

// Each further low bit saves less than the one before, so the first that saves nothing ends it.
fn best_gap_bits(gaps: [u16]) -> GapBits {
  var size = gaps_size(gaps, 0)
  for best in 0..7 {
    next = gaps_size(gaps, best + 1)
    if next >= size { return best }
    size = next
  }

  7
}

pub fn read(text: [u8]) -> Picture fails Damaged {
  claim never panics
  claim terminates
  claim if succeeds { result.is_valid() }

  var reader = Reader.new(text) catch e { fail Damaged.bad_character(e.at) }
  if field(edit reader, 3) != version { fail :unknown_version }
  shade_bits = Int(field(edit reader, 3))
  across = Cells.of(field(edit reader, 6)) else fail :bad_grid
  down = Cells.of(field(edit reader, 6)) else fail :bad_grid
  grid = Grid { across, down }
  gap_bits = Int(field(edit reader, 3))

  var palette = List<Color>()
  for index in 0..1 << shade_bits {
    invariant palette.size == index

    var color: Color = [0; 3]
    for edit level in color { level = field(edit reader, 5) }
    palette.push(color)
  }

  var points: List<Point> = [grid.point_at(0, field(edit reader, shade_bits))]
  var place = 0
  while place < grid.places() - 1 {
    invariant points.size > 0 and points[0].rank() == 0 and is_in_reading_order(points)
    invariant grid.place_of(points[points.size - 1]) == place
    invariant every point in points { grid.has(point) and point.shade < palette.size }

    while place < grid.places() and field(edit reader, 1) == 1 { place += 1 << gap_bits }
    place += field(edit reader, gap_bits) + 1
    if place >= grid.places() { fail :bad_grid }
    point = grid.point_at(place, field(edit reader, shade_bits))
    proof grid.places_follow_ranks(points[points.size - 1], point)
    points.push(point)
  }

  if not points.any(point => point.x == across and point.y == 0) { fail :bad_grid }
  if not points.any(point => point.x == 0 and point.y == down) { fail :bad_grid }
  if not reader.is_finished() { fail :trailing_data }
  Picture { grid, shade_bits, palette, points }
}

inline fn field(edit reader: Reader, width: Width) -> u8 fails Damaged {
  claim if succeeds { result < 1 << width }

  reader.next(width) else fail :truncated
}
