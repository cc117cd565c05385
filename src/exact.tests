const gray: Color = [243, 243, 243]

fn can_step(from: Color, to: Color, background: Color) -> Bool {
  ExactColors.new(background).allows_step(from, to)
}

test "a color can step toward a kept background, but not next to it or past it" {
  expect can_step([222, 239, 239], [231, 239, 239], gray)
  expect not can_step([231, 239, 239], [239, 239, 239], gray)
  expect not can_step([239, 0, 0], [247, 0, 0], gray)
  expect not can_step([247, 0, 0], [255, 0, 0], gray)
}

test "a color that's plainly lighter or darker than a kept background can step further away" {
  expect can_step([140, 0, 0], [148, 0, 0], [131, 131, 131])
  expect can_step([123, 0, 0], [115, 0, 0], [131, 131, 131])
}
