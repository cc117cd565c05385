// Remembers the errors of triangles that were drawn lately. Each round of the search tries many of
// the same moves as the last, and nearby moves share triangles.
//
// A key has the corners' places and actual colors, which are all that the error depends on. So an
// entry can't go stale, even when the palette changes.

import ./picture { Color }
import ./triangle { Triangle }

// A new entry replaces whatever had its slot.
pub type Memo { entries: List<Entry> }

// No triangle has all three corners at place 0, so a blank entry matches nothing.
data Entry { places: u64 = 0, colors: u64 = 0, error: Int = 0 }

const entries_per_triangle = 128

pub fn Memo.new(triangles: Size) -> Memo {
  Memo { entries: List.filled(entries_per_triangle * (triangles + 16), Entry {}) }
}

pub inline fn Memo.get_or_compute(
  edit self,
  triangle: Triangle,
  palette: [Color],
  compute: fn() -> Int,
) -> Int {
  var places: u64 = 0, colors: u64 = 0
  for corner in triangle.corners() {
    [red, green, blue] = palette[corner.shade]
    places = (places << 12) | u64(corner.rank())
    colors = (colors << 15) | (u64(red) << 10) | (u64(green) << 5) | u64(blue)
  }

  hash = (places *% 0x9e37_79b9_7f4a_7c15) +% (colors *% 0xc2b2_ae3d_27d4_eb4f)
  edit entry = @entries[Int(hash.mul_high(u64(@entries.size)))]
  if entry.places != places or entry.colors != colors {
    entry = Entry { places, colors, error: compute() }
  }

  entry.error
}
