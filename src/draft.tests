import random
import ../tests/common { random_move }
import ./samples { Percent, SmallGrid, draft_of, noise, random_picture }
import ./photo { Photo }

test "a move is kept exactly when the decoded string gets closer, and still fits" (
  grid: SmallGrid,
  percent: Percent,
  seed: u32,
) {
  photo = Photo { pixels: noise(3 * 5 * 4, seed), width: 5, height: 4, channels: 3 }
  expect_kept_when_closer(random_picture(grid, 2, percent, seed), photo, photo, seed)
}

test "with a noisy backdrop, a move also has to get closer to the photo without the noise" (
  grid: SmallGrid,
  percent: Percent,
  seed: u32,
) {
  pixels = noise(3 * 5 * 4, seed).map(value => value % 6 + 1)
  var clean = copy pixels
  for at in 0..5 * 4 {
    if not clean.chunk(at, 3).has(6) { clean.chunk(at, 3).fill(3) }
  }

  var start = random_picture(grid, 2, percent, seed, [3, 3, 3])
  start.palette = [[3, 3, 3], [0, 0, 0], [8, 8, 8], [0, 8, 0]]
  photo = Photo { pixels, width: 5, height: 4, channels: 3 }
  expect_kept_when_closer(start, photo, Photo { ..photo, pixels: clean }, seed)
}

fn expect_kept_when_closer(start: Picture, photo: Photo, clean: Photo, seed: u32) {
  thumbnail = Thumbnail.of(photo, [0, 0, 0], 19, 12)
  thumbnails: List<Thumbnail> = [thumbnail, Thumbnail.of(clean, [0, 0, 0], 19, 12)]
  max_length = format.write(start).size + 1
  var draft = draft_of(start, thumbnail, max_length)
  var rng = random.new(seed)
  for _ in 0..30 {
    before = copy draft.picture
    move = random_move(before, edit rng, is_blind: true)
    is_background_remix = before.has_background and move is :remix(0, _)
    after = if before.allows(move) and not is_background_remix {
      before.after(move)
    } else {
      before
    }

    is_closer = thumbnails.all(
      target => samples.decoded_error(after, target) < samples.decoded_error(before, target)
    )
    should_keep = is_closer and format.write(after).size <= max_length
    expect draft.try_move(move) == should_keep
    expect draft.picture == if should_keep { after } else { before }
    expect draft.error == samples.decoded_error(draft.picture, thumbnail)
  }
}

test "a move that changes no pixel isn't kept" {
  photo = Photo { pixels: noise(3, 1), width: 1, height: 1, channels: 3 }
  start = random_picture(picture.Grid { across: 4, down: 4 }, 0, 0, 1)
  var draft = draft_of(start, Thumbnail.of(photo, [0, 0, 0], 8, 8), 100)
  expect draft.clean_gain(:add(Point { x: 2, y: 1, shade: 0 })) == 0
  expect not draft.try_move(:add(Point { x: 2, y: 1, shade: 0 }))
}

test "a move that's off the grid or the palette isn't kept" {
  photo = Photo { pixels: noise(3, 1), width: 1, height: 1, channels: 3 }
  start = random_picture(picture.Grid { across: 4, down: 4 }, 1, 0, 1)
  var draft = draft_of(start, Thumbnail.of(photo, [0, 0, 0], 8, 8), 100)
  move = each(
    Move.add(Point { x: 5, y: 1, shade: 0 }),
    Move.add(Point { x: 1, y: 1, shade: 2 }),
    Move.recolor(Point { x: 0, y: 0, shade: 2 }),
    Move.remix(2, [0, 0, 0]),
  )
  expect not draft.try_move(move)
}

test "the last check notices a count that has drifted from the decoded picture's error" {
  photo = Photo { pixels: noise(3, 1), width: 1, height: 1, channels: 3 }
  start = random_picture(picture.Grid { across: 4, down: 4 }, 1, 50, 1)
  var draft = draft_of(start, Thumbnail.of(photo, [0, 0, 0], 8, 8), 100)
  expect draft.text() == format.write(start)
  draft.error -= 1
  expect not draft.is_count_right()
}

test "a color that a string can't hold isn't kept, however close it is" {
  photo = Photo { pixels: [243, 243, 243], width: 1, height: 1, channels: 3 }
  start = random_picture(picture.Grid { across: 4, down: 4 }, 0, 0, 1)
  var draft = draft_of(start, Thumbnail.of(photo, [0, 0, 0], 8, 8), 100)
  expect not draft.try_move(:remix(0, [243, 243, 243]))
  expect draft.try_move(:remix(0, [247, 247, 247]))
}

test "an exact color stays as it is, even if another would be closer" {
  photo = Photo { pixels: [0, 0, 0], width: 1, height: 1, channels: 3 }
  var start = random_picture(picture.one_cell, 0, 0, 1, [243, 243, 243])
  var exact = ExactColors.new(start.palette[0])
  if each(false, true) {
    start = Picture { ..start, palette: [[255; 3]], has_background: false }
    exact = ExactColors.new(none, start.palette)
  }

  goal = Goal.new(start.grid, Thumbnail.of(photo, [0, 0, 0], 8, 8), exact)
  var draft = Draft.new(start, goal, 100)
  expect not draft.try_move(:remix(0, [0, 0, 0]))
}
