import ./decoder
import ./picture { Color, Grid, Picture }
import ./plain_raster
import ./raster { Side }
import ./samples { Percent, random_picture }

type SmallSide = Int where 1 <= it <= 70

fn expect_plain_drawing(picture: Picture, width: Side, height: Side) {
  expect decoder.draw(picture, width, height) == plain_raster.draw(picture, width, height)
}

test "a drawing has the plain version's pixels" (
  grid: Grid,
  percent: Percent,
  seed: u32,
  width: SmallSide,
  height: SmallSide,
  background: Color?,
) {
  expect_plain_drawing(
    random_picture(grid, seed % 4, percent / 10, seed, background),
    width,
    height,
  )
}

test "a drawing that's painted in strips has the plain version's pixels" {
  (width, height) = each((1001, 751), (250_001, 3))
  expect 4 * width * height >= min_shared_bytes
  expect_plain_drawing(random_picture(Grid { across: 51, down: 52 }, 3, 4, 1), width, height)
}
