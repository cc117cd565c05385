// Tries many moves on grids of every size, and compares each verdict with what decoding the whole
// string says. `encode` only makes that comparison for its first picture and its last.

import random
import ../bench/product
import ../src/draft { Draft, decoded_error }
import ../src/format
import ../src/photo { Photo }
import ../src/picture { Move }
import ../src/start
import ../tests/common { random_move }

const moves_each = 500

fn main() -> u8 {
  var rng = random.new(1), kept = 0
  for seed in 0..60 {
    (width, height) = [(240, 180), (200, 200), (30, 400), (600, 10)][seed % 4]
    made = product.photo(seed, width, height, product.Backdrop.busy)
    photo = Photo {
      pixels: made.pixels,
      width,
      height,
      channels: made.pixels.size / (width * height),
    }

    var draft = start.first_draft(photo, [255, 255, 255], [12, 40, 130, 300, 900][seed % 5])
    for _ in 0..moves_each {
      move = random_move(draft.picture, edit rng)
      if not is_judged_right(edit draft, move, edit kept) {
        Console.print("photo {seed}: {move} is misjudged in {format.write(draft.picture)}")
        return 1
      }
    }
  }

  Console.print("{kept} moves were kept")
  u8(kept < 1000)
}

fn is_judged_right(edit draft: Draft, move: Move, edit kept: Int) -> Bool {
  if not draft.picture.allows(move) { return not draft.try_move(move) }
  before = format.write(draft.picture)
  after = format.write(draft.picture.after(move))
  gain = error_of(before, draft) - error_of(after, draft)
  should_keep = gain > 0 and after.size <= draft.max_length
  kept += Int(should_keep)
  draft.clean_gain(move) == gain
    and draft.try_move(move) == should_keep
    and draft.text() == if should_keep { after } else { before }
}

fn error_of(text: Str, draft: Draft) -> Int {
  contents = format.read(text) catch _ { panic("a written string reads back") }
  decoded_error(contents.picture, draft.scorer.actual.thumbnail)
}
