import ./samples { decoded_error, noise }
import ./photo { Photo }

// A real search repeats triangles all the time, so this is what tries the memo.
test "after a search, the error that it was going by is the decoded string's" {
  photo = Photo { pixels: noise(3 * 9 * 7, each(1, 2)), width: 9, height: 7, channels: 3 }
  var draft = start.first_draft(photo, [0, 0, 0], each(7, 24, 60, 140))
  for _ in 0..3 {
    before = draft.error
    improve(edit draft, 1)
    expect draft.error == decoded_error(draft.picture, draft.scorer.thumbnail)
    expect draft.error <= before
  }
}
