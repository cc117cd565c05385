import ./decoder
import ./photo { Photo }
import ./samples { Percent, random_picture }
import ./search
import ./draft { Draft }
import ./exact { ExactColors, Goal }

const backdrop: Color = [255, 255, 255]
const grid = Grid { across: 32, down: 32 }

// A thumbnail with three pixels for each cell. `is_product` is given a cell's column and row.
fn thumbnail_of(is_product: fn(Int, Int) -> Bool) -> Thumbnail {
  pixels = List.filled_by(3 * 96 * 96, at => {
    if is_product(at / 9 % 32, at / 9 / 96) { u8(40 * (at % 3)) } else { 255 }
  })

  Thumbnail.of(Photo { pixels, width: 96, height: 96, channels: 3 }, backdrop, 96, 96)
}

fn spans_on(border: Border, thumbnail: Thumbnail) -> List<(Int, Int)> {
  found = stretches(grid, thumbnail, [backdrop]).filter(stretch => stretch.border == border)
  found.map(stretch => (stretch.from, stretch.to))
}

test "a margin of one cell is a stretch from corner to corner" {
  thumbnail = thumbnail_of((x, y) => 1 <= x < 31 and 1 <= y < 31)
  expect spans_on(each(Border.all), thumbnail) == [(0, 32)]
}

test "a product that runs off the photo splits a stretch" {
  thumbnail = thumbnail_of((x, y) => 10 <= x < 20 and y >= 8)
  expect spans_on(:bottom, thumbnail) == [(0, 9), (21, 32)]
  expect spans_on(each(Border.top, Border.left, Border.right), thumbnail) == [(0, 32)]
}

test "a thin product that lies next to the rim splits a stretch" {
  expect spans_on(:right, thumbnail_of((x, y) => x == 30 and 5 <= y < 25)) == [(0, 4), (26, 32)]
}

type FewPoints = Percent where it <= 6
type Cell = Int where 0 <= it <= 32

// The first picture has any shades at all, and may leave no room for more points.
test "the cells along a stretch are exact, in the first picture and after a search" (
  edges: [Cell; 4],
  percent: FewPoints,
  room: Cell,
  seed: u32,
) {
  thumbnail = thumbnail_of((x, y) => edges[0] <= x < edges[1] and edges[2] <= y < edges[3])
  goal = Goal.new(grid, thumbnail, ExactColors.new(backdrop, guards_rim: true))
  rim = stretches(grid, thumbnail, [backdrop])
  blank = random_picture(grid, 2, percent, seed, backdrop)
  max_length = format.length_of(blank) + room
  var draft = Draft.new(framed(blank, rim, max_length), goal, max_length)
  expect_exact(draft.picture, rim)
  search.improve(edit draft, 1)
  expect_exact(draft.picture, rim)
}

fn expect_exact(picture: Picture, rim: [Stretch]) {
  drawing = decoder.draw(picture, 64, 64)
  for stretch in rim {
    for along in 2 * stretch.from..2 * stretch.to {
      for depth in 0..2 {
        (column, row) = stretch.border.turned(along, stretch.border.flipped(depth, 63))
        expect drawing.chunk(64 * row + column, 4)[..3] == backdrop
      }
    }
  }
}
