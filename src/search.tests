import ./plain_search
import ./samples { SmallGrid, decoded_error, draft_of, noise, noisy_thumbnail, random_picture }
import ./photo { Photo }
import ./thumbnail { Thumbnail, side_for }

test "after a search, the error that it was going by is the decoded string's" {
  photo = Photo { pixels: noise(3 * 9 * 7, each(1, 2)), width: 9, height: 7, channels: 3 }
  var draft = start.first_draft(photo, [0, 0, 0], each(7, 24, 60, 140))
  for _ in 0..3 {
    before = draft.error
    improve(edit draft, 1)
    expect draft.error == decoded_error(draft.picture, draft.scorer.actual.thumbnail)
    expect draft.error <= before
  }
}

type SmallSide = Int where 1 <= it <= 14
type ShortLength = Int where 7 <= it <= 70

fn expect_plain_search(take draft: Draft, rounds: Size) {
  var plain = copy draft
  improve(edit draft, rounds)
  plain_search.improve(edit plain, rounds)
  expect draft.picture == plain.picture
}

// Few levels leave flat areas, where moves tie, and faint ones leave it to rounding.
test "the search keeps the moves that the plain one does" (
  width: SmallSide,
  height: SmallSide,
  max_length: ShortLength,
  look: u8,
  seed: u32,
) {
  mask = u8([0xff, 0x80, 0x0f][look % 3])
  pixels = noise(3 * width * height, seed).map(value => value & mask)
  photo = Photo { pixels, width, height, channels: 3 }
  expect_plain_search(start.first_draft(photo, [255, 255, 255], max_length), 2)
}

test "the search keeps the plain one's moves with a kept background" (
  grid: SmallGrid,
  background: Color,
  seed: u32,
) {
  picture = random_picture(grid, 2, 20, seed, background)
  max_length = format.length_of(picture) + 5
  expect_plain_search(draft_of(picture, noisy_thumbnail(grid, seed), max_length), 2)
}

test "the search keeps the plain one's moves where a backdrop's noise is most of the error" (
  grid: SmallGrid,
  seed: u32,
) {
  var picture = random_picture(grid, 2, 20, seed, [3, 3, 3])
  picture.palette = [[3, 3, 3], [0, 0, 0], [16, 8, 8], [0, 16, 0]]
  pixels = noise(3 * 9 * 7, seed).map(value => value % 6 + 1)
  photo = Photo { pixels, width: 9, height: 7, channels: 3 }
  thumbnail = Thumbnail.of(photo, [0, 0, 0], side_for(grid.across), side_for(grid.down))
  expect_plain_search(draft_of(picture, thumbnail, format.length_of(picture) + 5), 2)
}

test "the search keeps the plain one's moves around a plate that nearly touches the rim" {
  pixels = List.filled_by(3 * 60 * 60, at => {
    is_plate = (at / 3 % 60 - 30).pow(2) + (at / 3 / 60 - 30).pow(2) < 28 * 28
    u8(if is_plate { 2 * (at / 3 % 60) } else { 255 })
  })

  photo = Photo { pixels, width: 60, height: 60, channels: 3 }
  draft = start.first_draft(photo, [255, 255, 255], each(64, 100))
  expect draft.picture.points.any(point => draft.shields_rim(point))
  expect_plain_search(draft, 2)
}
