test "bits are packed highest first, and padded with zeros" {
  var writer = Writer.new()
  writer.put(1, 6)
  writer.put(63, 6)
  writer.put_unary(2)
  expect writer.text() == "B_w"
}

test "numbers read back as they were written" (fields: List<(u8, Width)>) {
  var writer = Writer.new()
  for (number, width) in fields { writer.put(Int(number) % (1 << width), width) }
  var reader = Reader.new(writer.text())
  for (number, width) in fields { expect reader.next(width) == u8(Int(number) % (1 << width)) }
  expect reader.is_finished()
  expect reader.next(6) is none
}

test "only the 64 safe characters are read" {
  for c in 0..256 {
    if c is 48..=57 | 65..=90 | 97..=122 | 45 | 95 {
      expect Reader.new(['A', u8(c)]) succeeds
    } else {
      expect Reader.new(['A', u8(c)]) fails Foreign { at: 1 }
    }
  }
}
