test "a file of 1 by 2 pixels, worked by hand" {
  file = encode(Image { width: 1, height: 2, pixels: [1, 2, 3, 4, 5, 6] })
  expect file[..14] == ['B', 'M', 62, 0, 0, 0, 0, 0, 0, 0, 54, 0, 0, 0]
  expect file[14..30] == [40, 0, 0, 0, 1, 0, 0, 0, 2, 0, 0, 0, 1, 0, 24, 0]
  expect file[30..54].all(byte => byte == 0)
  expect file[54..] == [6, 5, 4, 0, 3, 2, 1, 0]
}
