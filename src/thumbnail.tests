import ./mesh { Mesh }
import ./paint
import ./picture { Grid, Picture }
import ./samples { Percent, SmallGrid, noise, plain_error, random_picture }

const white: Color = [255, 255, 255]

type SmallSide = Int where 1 <= it <= 40

test "a thumbnail's pixel is the mean of its box" {
  pixels: List<u8> = [
    0, 10, 255, 1, 20, 255, 9, 9, 9, 9, 9, 9, 2, 30, 255, 4, 40, 255, 9, 9, 9, 9, 9, 9,
  ]
  thumbnail = Thumbnail.of(Photo { pixels, width: 4, height: 2, channels: 3 }, white, 2, 1)
  expect thumbnail.color_at(0, 0) == [2, 25, 255] and thumbnail.color_at(1, 0) == [9, 9, 9]
}

test "a small photo is stretched" {
  pixels: List<u8> = [1, 1, 1, 2, 2, 2]
  thumbnail = Thumbnail.of(Photo { pixels, width: 2, height: 1, channels: 3 }, white, 4, 3)
  expect List.filled_by(4, column => thumbnail.color_at(column, 2)[0]) == [1, 1, 2, 2]
}

test "the background shows through what's transparent" {
  pixels: List<u8> = [9, 9, 9, 0, 0, 0, 255, 51, 1, 2, 3, 255]
  thumbnail = Thumbnail.of(Photo { pixels, width: 3, height: 1, channels: 4 }, [100, 200, 0], 3, 1)
  expect List.filled_by(3, column => thumbnail.color_at(column, 0))
    == [[100, 200, 0], [80, 160, 51], [1, 2, 3]]
}

fn expect_error_of_drawing(picture: Picture, thumbnail: Thumbnail) {
  canvas = Canvas.new(picture.grid, thumbnail.width, thumbnail.height)
  triangles = Mesh.of(picture).triangles
  drawing = paint.draw(canvas, triangles, picture.palette)
  expected = plain_error(drawing, thumbnail)
  expect thumbnail.error_of(drawing) == expected
  expect triangles.sum(triangle => thumbnail.error_in(canvas, triangle, picture.palette))
    == expected
}

test "the triangles' errors add up to the drawing's" (
  grid: SmallGrid,
  percent: Percent,
  seed: u32,
  width: SmallSide,
  height: SmallSide,
) {
  pixels = noise(3 * width * height, seed)
  thumbnail = Thumbnail.of(Photo { pixels, width, height, channels: 3 }, white, width, height)
  expect_error_of_drawing(random_picture(grid, 2, percent, seed), thumbnail)
}

test "the largest possible error doesn't wrap" {
  thumbnail =
    Thumbnail.of(Photo { pixels: white, width: 1, height: 1, channels: 3 }, white, 256, 256)
  black = Picture { ..random_picture(Grid { across: 1, down: 1 }, 0, 0, 0), palette: [[0, 0, 0]] }
  expect_error_of_drawing(black, thumbnail)
}
