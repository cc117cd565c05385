import ./mesh { Mesh }
import ./photo { Photo }
import ./picture { Picture, Point }
import ./plain_raster
import ./samples { Percent, SmallGrid, noise, random_picture }
import ./thumbnail { ThumbnailSide }

type SmallSide = Int where 1 <= it <= 40

fn plain_moments(canvas: Canvas, thumbnail: Thumbnail, face: Face) -> List<Int> {
  var sums = List.filled(16, 0)
  canvas.each_band(corner.unpack(face).0, 0, canvas.height, band => {
    for k in 0..band.size {
      y = band.top + k
      for x in Int(band.from[k])..Int(band.to[k]) {
        [r, g, b] = thumbnail.color_at(x, y).map(value => Int(value) - 128) else panic("it's RGB")
        terms = [1, x, y, x * x, x * y, y * y, r, g, b, x * r, x * g, x * b, y * r, y * g, y * b]
        for index, term in terms { sums[index] += term }
        sums[15] += r * r + g * g + b * b
      }
    }
  })

  sums
}

fn expect_true_bounds(picture: Picture, thumbnail: Thumbnail) {
  canvas = Canvas.new(picture.grid, thumbnail.width, thumbnail.height)
  table = MomentTable.new(picture.grid, thumbnail)
  for index, triangle in Mesh.of(picture).triangles {
    var face = corner.face_of(triangle, picture.palette), lows = [0.0; lanes], highs = [0.0; lanes]
    face.rotate_left(index % 3)
    moments = table.inside(face)
    expect moments.map(sum => Int(sum)) == plain_moments(canvas, thumbnail, face)

    table.bound_errors([face; lanes], [moments; lanes], edit lows, edit highs)
    error = F64(thumbnail.error_in(canvas, triangle, picture.palette))
    (low, high) = (lows[index % lanes], highs[index % lanes])
    expect low <= error <= high

    // They're no further apart than rounding calls for.
    values = 3.0 * F64(moments[count])
    expect high - low <= 2.1 * (values * error).sqrt() + 3.0 * values
    if triangle.corners().all(point => point.shade == triangle.a.shade) { expect low == high }
  }
}

fn noisy_thumbnail(width: ThumbnailSide, height: ThumbnailSide, seed: u32) -> Thumbnail {
  photo = Photo { pixels: noise(3 * 9 * 7, seed), width: 9, height: 7, channels: 3 }
  Thumbnail.of(photo, [0, 0, 0], width, height)
}

test "a triangle's error is within its bounds" (
  grid: Grid,
  percent: Percent,
  seed: u32,
  width: SmallSide,
  height: SmallSide,
) {
  expect_true_bounds(
    random_picture(grid, 1, percent / 25, seed),
    noisy_thumbnail(width, height, seed),
  )
}

test "it is when centers are right on the edges" (grid: SmallGrid, percent: Percent, seed: u32) {
  thumbnail = noisy_thumbnail(3 * grid.across, 3 * grid.down, seed)
  expect_true_bounds(random_picture(grid, 2, percent, seed), thumbnail)
}

// The error is then nothing but rounding, and rounding works against the plane's error.
test "it is when the photo is the drawing itself" (grid: SmallGrid, percent: Percent, seed: u32) {
  picture = random_picture(grid, 2, percent, seed)
  pixels = plain_raster.draw(picture, 23, 19)
  photo = Photo { pixels, width: 23, height: 19, channels: 4 }
  expect_true_bounds(picture, Thumbnail.of(photo, [0, 0, 0], 23, 19))
}

test "it is on the largest thumbnail, for the largest and the thinnest triangles" {
  var picture = random_picture(Grid { across: 63, down: 63 }, 1, 0, 1)
  if each(false, true) {
    for x in [1, 2, 62] {
      picture = picture.after(:add(Point { x: u8(x), y: 63, shade: u8(x % 2) }))
    }
  }

  picture.palette = [[0, 0, 0], [31, 31, 31]]
  black = Photo { pixels: [0, 0, 0], width: 1, height: 1, channels: 3 }
  expect_true_bounds(picture, Thumbnail.of(black, [0, 0, 0], 256, each(1, 255, 256)))
}
