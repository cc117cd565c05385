// The picture that the search has so far. The search can propose what it likes, but only
// `try_move` changes the picture, and it enforces the rules.

import ./format
import ./picture { Move, Picture }
import ./scorer { Scorer }
import ./thumbnail { Thumbnail }

pub type Draft {
  pub readonly picture: Picture,
  pub readonly max_length: Int,
  pub readonly error: Int,
  pub readonly scorer: Scorer,
}
  claim @picture.is_valid()
  claim format.length_of(@picture) <= @max_length
  claim every method {
    @error < old @error or (@error == old @error and @picture == old @picture)
  }

pub fn Draft.new(take picture: Picture, take thumbnail: Thumbnail, max_length: Int) -> Draft {
  require format.length_of(picture) <= max_length
  proved require picture.is_valid()
  claim result.max_length == max_length

  scorer = Scorer.new(picture, thumbnail)
  Draft { picture, max_length, error: scorer.errors.sum(), scorer }
}

// How much a move would lower the error, if the picture allows it and that's more than `to_beat`.
pub fn Draft.gain(edit self, move: Move, to_beat: Int = Int.min_value()) -> Int? {
  if not @picture.allows(move) { return none }
  @scorer.gain(move, to_beat)
}

// Keeps a move if it lowers the error, and the string still fits. Returns whether it did.
pub fn Draft.try_move(edit self, move: Move) -> Bool {
  claim if result { @error < old @error } else { @error == old @error and @picture == old @picture }

  gain = @gain(move, to_beat: 0) else return false
  changed = @picture.after(move)
  if format.length_of(changed) > @max_length { return false }
  @scorer.keep()
  @picture = changed
  @error -= gain
  true
}
