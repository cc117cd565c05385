const gray: Color = [243, 243, 243]

test "a color can step toward the backdrop's, but not next to it or past it" {
  expect allows_step([222, 239, 239], [231, 239, 239], gray)
  expect not allows_step([231, 239, 239], [239, 239, 239], gray)
  expect not allows_step([239, 0, 0], [247, 0, 0], gray)
  expect not allows_step([247, 0, 0], [255, 0, 0], gray)
}

test "one that's plainly lighter or darker can step further away" {
  expect allows_step([140, 0, 0], [148, 0, 0], [131, 131, 131])
  expect allows_step([123, 0, 0], [115, 0, 0], [131, 131, 131])
}
