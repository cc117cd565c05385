import ./mesh { Mesh }
import ./picture { Grid, Picture }
import ./samples { Percent, SmallGrid, in_order, random_picture }

fn expect_triangles_of_mesh(picture: Picture) {
  expect in_order(triangles(picture.grid, picture.points)) == in_order(Mesh.of(picture).triangles)
}

test "a sweep finds the mesh's triangles on a crowded grid" (
  grid: SmallGrid,
  percent: Percent,
  seed: u32,
) {
  expect_triangles_of_mesh(random_picture(grid, 2, percent, seed))
}

test "a sweep finds the mesh's triangles on a sparse grid" (
  grid: Grid,
  percent: Percent,
  seed: u32,
) {
  expect_triangles_of_mesh(random_picture(grid, 2, percent / 8, seed))
}

test "a sweep finds the mesh's triangles on the largest grid, both empty and full" {
  expect_triangles_of_mesh(random_picture(Grid { across: 63, down: 63 }, 2, each(0, 100), 1))
}
