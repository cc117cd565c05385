test "each point starts in the photo's color" {
  pixels: List<u8> = [255, 0, 0, 0, 0, 255]
  picture = first_draft(Photo { pixels, width: 2, height: 1, channels: 3 }, [0, 0, 0], 20).picture
  for point in picture.points {
    if point.x == 0 { expect picture.palette[point.shade] == [255, 0, 0] }
    if point.x == picture.grid.across { expect picture.palette[point.shade] == [0, 0, 255] }
  }
}
