test "an image reads back as it was written" {
  // The first pixel's bytes are blanks, which aren't part of the header.
  image = Image { width: 2, height: 1, pixels: [10, 32, 10, 1, 2, 3] }
  expect decode(encode(image)) == image
}

test "a header may have comments" {
  expect decode("P6\n# by GIMP\n1 1\n255\nabc")
    == Image { width: 1, height: 1, pixels: [97, 98, 99] }
}

test "a file that isn't a binary PPM of the right size is refused" {
  expect decode(
    each("", "P3 1 1 255 abc", "P6 1 1 255", "P6 1 1 255 ab", "P6 1 1 65535 abc")
  ) fails NotPpm {}
}
