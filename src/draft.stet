// The picture that the search has so far. The search can propose what it likes, but only
// `try_move` changes the picture, and it enforces the rules.
//
// A move is judged by the scorer, whose triangles aren't proved to be the decoder's. Decoding after
// each move would take longer than the search, so the scorer's count is checked against the decoder
// for the first picture and the last.

import ./bits
import ./decoder
import ./exact { ExactColors, Target }
import ./format { Contents, Shape }
import ./picture { Move, Picture, Point }
import ./rim { Stretch }
import ./scorer { Scorer }
import ./thumbnail { Thumbnail }

pub type Draft {
  pub readonly picture: Picture,
  pub readonly max_length: Int,
  pub readonly error: Int,
  pub readonly scorer: Scorer,
  // The picture that the search started from.
  pub readonly start: ProofOnly<Picture>,
  pub readonly exact: ExactColors,
  start_error: Int,
  // If those have noise, a second scorer whose thumbnail is without it. A move has to help both.
  clean_scorer: Scorer?,
  // Where no move may tint the rim.
  stretches: List<Stretch>,
}
  claim @start.is_valid() and @start_error == decoded_error(@start, @scorer.thumbnail)
  claim @error < @start_error or @picture == @start
  claim @error <= @start_error
  claim @picture.is_valid() and @picture.kept_background() == @start.kept_background()
  claim @picture.palette.size == @start.palette.size and @exact.are_in(@picture)
  claim format.length_of(@picture) <= @max_length
  claim every method {
    @error < old @error or (@error == old @error and @picture == old @picture)
  }

pub fn Draft.new(take picture: Picture, target: Target, max_length: Int) -> Draft {
  proved require picture.is_valid(), format.length_of(picture) <= max_length
  proved require target.exact.are_in(picture)
  claim result.max_length == max_length and result.picture == picture
  claim result.exact == target.exact

  has_noise = target.clean != target.thumbnail
  clean_scorer = if has_noise { some(Scorer.new(picture, target.clean)) } else { none }
  scorer = Scorer.new(picture, target.thumbnail)
  error = decoded_error(picture, scorer.thumbnail)
  if scorer.errors.sum() != error { miscounted() }
  Draft {
    picture,
    max_length,
    error,
    scorer,
    start: proof_only(picture),
    exact: target.exact,
    start_error: error,
    clean_scorer,
    stretches: target.stretches,
  }
}

// How far the pixels that a visitor gets are from the photo, at the thumbnail's size.
pub fn decoded_error(picture: Picture, thumbnail: Thumbnail) -> Int {
  proved require picture.is_valid()
  claim never panics
  claim terminates

  thumbnail.error_of(decoder.draw(picture, thumbnail.width, thumbnail.height))
}

fn miscounted() -> never { panic("the search's error isn't the decoded picture's") }

pub fn Draft.text(self, photo_size: Shape? = none) -> Text {
  spec thumbnail = @scorer.thumbnail
  claim result.size <= @max_length + if photo_size is none { 0 } else { format.size_length }
  claim bits.is_safe(result.bytes)
  claim format.read(result) == Contents { picture: @picture, photo_size }
  claim decoded_error(format.read(result).picture, thumbnail) == @error

  // If the search changed anything, what's decoded is closer to the photo than its start was.
  claim format.read(result).picture == @start
    or decoded_error(format.read(result).picture, thumbnail) < decoded_error(@start, thumbnail)

  if not @is_count_right() { miscounted() }
  format.write(@picture, photo_size)
}

fn Draft.is_count_right(self) -> Bool { decoded_error(@picture, @scorer.thumbnail) == @error }

// The scorer that the search looks for moves with.
pub fn Draft.guide(self) -> read Scorer {
  if @clean_scorer is some(clean) { clean } else { @scorer }
}

// How much a move would lower the guide's error, if it's allowed and that's more than
// `to_beat`.
pub fn Draft.gain(edit self, move: Move, to_beat: Int = Int.min_value()) -> Int? {
  if not @picture.allows(move) { return none }
  if move is :remix(shade, _) and not @exact.can_change(shade) { return none }
  if edit @clean_scorer is some(clean) { return clean.gain(move, to_beat) }
  @scorer.gain(move, to_beat)
}

// Keeps a move if it lowers the error and the guide's, doesn't tint the rim, and the string still
// fits. Returns whether it did.
pub fn Draft.try_move(edit self, move: Move) -> Bool {
  claim if result { @error < old @error } else { @error == old @error and @picture == old @picture }

  var gain = @gain(move, to_beat: 0) else return false
  if @would_tint_rim() { return false }
  if @clean_scorer is not none { gain = @scorer.gain(move, 0) else return false }
  changed = @picture.after(move)
  if format.length_of(changed) > @max_length { return false }
  @scorer.keep()
  if edit @clean_scorer is some(clean) { clean.keep() }
  @picture = changed
  @error -= gain
  true
}

// Whether the rim would be tinted without this point.
pub fn Draft.shields_rim(edit self, point: Point) -> Bool {
  not @stretches.is_empty() and @gain(:remove(point)) is not none and @would_tint_rim()
}

// This is about the move that `gain` last scored.
fn Draft.would_tint_rim(self) -> Bool {
  @guide().patch.added.any(triangle => rim.is_tinted_by(@stretches, triangle))
}
