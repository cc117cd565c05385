// Moves that are being compared. Each has bounds on its gain, and its triangles are drawn only
// while those leave a question open. So every answer is the one that drawing them all would give.

import ./bounds { Bounds }
import ./edge_sums { EdgeSums }
import ./moments { MomentTable, Moments, lanes, minus, plus }
import ./picture { Color }
import ./piece { Piece, a_to_b, c_to_a, c_to_b, corner_a, corner_b, corner_c, face_of, piece_words }
import ./scorer { Scorer }

// Errors are whole numbers, so their sums in floats are exact.
pub type Shortlist {
  entries: List<Entry> = [],
  // These have an item for each triangle that a move would add.
  pieces: List<Piece> = [],
  lows: List<F64> = [],
  highs: List<F64> = [],
}

// A move adds the triangles from `first` up to `end`, and gains from `least` to `most`.
data Entry {
  first: Size,
  end: Size,
  least: F64,
  most: F64,
  looked_at: Size = 0,
  is_taken: Bool = false,
}

pub fn Shortlist.new() -> Shortlist { Shortlist {} }

pub fn Shortlist.clear(edit self) {
  @entries.clear()
  @pieces.clear()
}

// Adds a triangle to the move that's being listed.
pub inline fn Shortlist.add_piece(edit self, piece: Piece) { @pieces.push(piece) }

// Ends a move, given the error of the triangles that it takes out. Moves are numbered from 0.
pub inline fn Shortlist.end_move(edit self, removed: F64) {
  first = @entries.last()?.end else 0
  @entries.push(Entry { first, end: @pieces.size, least: removed, most: removed })
}

// Call this once, after the moves are listed and their edges summed, and before any question.
pub simd fn Shortlist.estimate(edit self, sums: EdgeSums, shade_zero: Color) {
  @pieces.grow_to(@pieces.size.round_up(lanes), [0; piece_words])
  @lows.grow_to(max(@pieces.size, @lows.size), 0.0)
  @highs.grow_to(max(@pieces.size, @highs.size), 0.0)
  for block in 0..@pieces.size / lanes {
    found = bound_errors(sums.table, @pieces.chunk(block, lanes), sums.registers, shade_zero)
    @lows.chunk(block, lanes).copy_from(found.lows)
    @highs.chunk(block, lanes).copy_from(found.highs)
  }

  for edit entry in @entries {
    var least = entry.least, most = entry.most
    for index in entry.first..entry.end {
      least -= @highs[index]
      most -= @lows[index]
    }

    (entry.least, entry.most) = (least, most)
  }
}

// Turns a block of pieces on its side, so that each is in a lane.
inline fn bound_errors(
  table: MomentTable,
  pieces: [Piece],
  moments: [Moments],
  shade_zero: Color,
) -> Bounds {
  require pieces.size == lanes

  var inside: [Moments; lanes] = [[0; 16]; lanes]
  for k in 0..lanes {
    inside[k] = minus(
      plus(moments[pieces[k][c_to_a]], moments[pieces[k][a_to_b]]),
      moments[pieces[k][c_to_b]],
    )
  }

  var sums = [[i32(0); lanes]; 16], words = [[u32(0); lanes]; piece_words]
  for index in 0..16 {
    for k in 0..lanes { sums[index][k] = inside[k][index] }
  }

  for index in 0..piece_words {
    for k in 0..lanes { words[index][k] = pieces[k][index] }
  }

  corners = [words[corner_a], words[corner_b], words[corner_c]]
  bounds.of(table.across, table.down, corners, shade_zero, sums)
}

// Whether a move would lower the error.
pub fn Shortlist.gains(edit self, move: Size, scorer: Scorer) -> Bool {
  while @entries[move].least <= 0.0 < @entries[move].most { @narrow(move, scorer) }
  @entries[move].least > 0.0
}

// Returns the move that gains most, or the first of those that tie, and doesn't return it again.
pub fn Shortlist.take_best(edit self, scorer: Scorer) -> Size? {
  loop {
    var leader: Size = 0, most = hopeless, rival = hopeless
    for move, entry in @entries {
      hope = if entry.is_taken { hopeless } else { entry.most }
      lesser = if hope > most { most } else { hope }
      rival = if lesser > rival { lesser } else { rival }
      leader = if hope > most { move } else { leader }
      most = if hope > most { hope } else { most }
    }

    if most == hopeless { return none }
    edit entry = @entries[leader]
    if entry.least == most or entry.least > rival {
      entry.is_taken = true
      return leader
    }

    @narrow(leader, scorer)
  }
}

// Less than any move can gain.
const hopeless = -F64.max_value()

// Draws one more triangle of a move whose gain isn't known. It goes over them twice, and the first
// time passes over those with less than their share of the doubt.
fn Shortlist.narrow(edit self, move: Size, scorer: Scorer) {
  edit entry = @entries[move]
  count = entry.end - entry.first
  loop {
    is_first_pass = entry.looked_at < count
    index = entry.first + entry.looked_at - if is_first_pass { 0 } else { count }
    entry.looked_at += 1
    doubt = @highs[index] - @lows[index]
    if doubt == 0.0 or (is_first_pass and doubt * F64(count) < entry.most - entry.least) {
      continue
    }

    error = F64(scorer.clean_error_of(face_of(@pieces[index])))
    entry.least += @highs[index] - error
    entry.most -= error - @lows[index]
    (@lows[index], @highs[index]) = (error, error)
    return
  }
}
