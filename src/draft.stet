// The picture that the search has so far. The search can propose what it likes, but only
// `try_move` changes the picture, and it enforces the rules.
//
// A move is judged by the scorer, whose triangles aren't proved to be the decoder's. Decoding after
// each move would take longer than the search, so the scorer's count is checked against the decoder
// for the first picture and the last.

import ./bits
import ./decoder
import ./exact { ExactColors, Goal }
import ./format { Contents, Shape }
import ./picture { Move, Picture, Point }
import ./rim { Stretch }
import ./scorer { Change, Scorer }
import ./thumbnail { Thumbnail }

pub type Draft {
  pub readonly picture: Picture,
  pub readonly max_length: Int,
  pub readonly error: Int,
  pub readonly scorer: Scorer,
  // The picture that the search started from.
  pub readonly start: ProofOnly<Picture>,
  pub readonly exact: ExactColors,
  start_error: Int,
  // Where no move may tint the rim.
  stretches: List<Stretch>,
}
  claim @start.is_valid() and @start_error == decoded_error(@start, @scorer.actual.thumbnail)
  claim @error < @start_error or @picture == @start
  claim @error <= @start_error
  claim @picture.is_valid() and @picture.kept_background() == @start.kept_background()
  claim @picture.palette.size == @start.palette.size and @exact.are_in(@picture)
  claim format.length_of(@picture) <= @max_length
  claim every method {
    @error < old @error or (@error == old @error and @picture == old @picture)
  }

pub fn Draft.new(take picture: Picture, goal: Goal, max_length: Int) -> Draft {
  proved require picture.is_valid(), format.length_of(picture) <= max_length
  proved require goal.exact.are_in(picture)
  claim result.max_length == max_length and result.picture == picture
  claim result.exact == goal.exact

  scorer = Scorer.new(picture, goal.thumbnail, goal.clean)
  error = decoded_error(picture, scorer.actual.thumbnail)
  if scorer.actual.errors.sum() != error { miscounted() }
  Draft {
    picture,
    max_length,
    error,
    scorer,
    start: proof_only(picture),
    exact: goal.exact,
    start_error: error,
    stretches: goal.stretches,
  }
}

// Keeps a move if it's allowed, lowers the error both with the backdrop's noise and without,
// doesn't tint the rim, and leaves a string that fits. Returns whether it did.
pub fn Draft.try_move(edit self, move: Move) -> Bool {
  claim if result { @error < old @error } else { @error == old @error and @picture == old @picture }

  change = @plan(move) else return false
  improvement = @scorer.judge(change) else return false
  if @tints_rim(improvement.change) { return false }
  changed = @picture.after(move)
  if format.length_of(changed) > @max_length { return false }

  @picture = changed
  @error -= improvement.gain()
  @scorer.keep(improvement)
  true
}

// Returns none for a move that a string couldn't hold, or that would change an exact color.
fn Draft.plan(self, move: Move) -> Change? {
  if not @picture.allows(move) { return none }
  if move is :remix(shade, _) and not @exact.can_change(shade) { return none }
  @scorer.plan(move)
}

fn Draft.tints_rim(self, change: Change) -> Bool {
  change.patch.added.any(triangle => rim.is_tinted_by(@stretches, triangle))
}

// Whether the rim would be tinted without this point.
pub fn Draft.shields_rim(self, point: Point) -> Bool {
  not @stretches.is_empty() and @plan(:remove(point)) is some(change) and @tints_rim(change)
}

// How much a move would lower the error without the noise, or none if it isn't allowed. A shortlist
// has to agree with this.
pub fn Draft.clean_gain(self, move: Move) -> Int? { @scorer.clean_gain(try @plan(move)) }

// How far the pixels that a visitor gets are from the photo, at the thumbnail's size.
pub fn decoded_error(picture: Picture, thumbnail: Thumbnail) -> Int {
  proved require picture.is_valid()
  claim never panics
  claim terminates

  thumbnail.error_of(decoder.draw(picture, thumbnail.width, thumbnail.height))
}

fn miscounted() -> never { panic("the search's error isn't the decoded picture's") }

pub fn Draft.text(self, photo_size: Shape? = none) -> Text {
  spec thumbnail = @scorer.actual.thumbnail
  claim result.size <= @max_length + if photo_size is none { 0 } else { format.size_length }
  claim bits.is_safe(result.bytes)
  claim format.read(result) == Contents { picture: @picture, photo_size }
  claim decoded_error(format.read(result).picture, thumbnail) == @error

  // If the search changed anything, what's decoded is closer to the photo than its start was.
  claim format.read(result).picture == @start
    or decoded_error(format.read(result).picture, thumbnail) < decoded_error(@start, thumbnail)

  if not @is_count_right() { miscounted() }
  format.write(@picture, photo_size)
}

fn Draft.is_count_right(self) -> Bool {
  decoded_error(@picture, @scorer.actual.thumbnail) == @error
}
