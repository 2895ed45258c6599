type Field = flag(Bool) | fixed(Number, Width) | number(Number) | signed(Signed)

test "the code, worked by hand" {
  // The order starts at 2, so 5 is written as 0 and 1001. It's then still 2, so 1 is 101.
  var writer = Writer(), scale = Scale(3)
  writer.number(5, edit scale)
  writer.signed(-1, edit scale)
  expect writer.finish() == [0b0_1001_101]
}

test "fields read back as they were written" (fields: List<Field>, usual_width: Width) {
  var writer = Writer(), scale = Scale(usual_width)
  for field in fields {
    match field {
      :flag(is_set) => writer.flag(is_set)
      :fixed(value, width) => writer.fixed(value, width)
      :number(number) => writer.number(number, edit scale)
      :signed(value) => writer.signed(value, edit scale)
    }
  }

  bytes = writer.finish()
  var reader = Reader(bytes)
  scale = Scale(usual_width)
  for field in fields {
    match field {
      :flag(is_set) => expect reader.flag() == is_set
      :fixed(value, width) => expect reader.fixed(width) == value % (1 << width)
      :number(number) => expect reader.number(edit scale) == number
      :signed(value) => expect reader.signed(edit scale) == value
    }
  }

  expect reader.finish() succeeds
}

test "the largest number fits at every scale" {
  usual_width = each(0..=max_width)
  var writer = Writer(), write_scale = Scale(usual_width), read_scale = Scale(usual_width)
  writer.number((1 << max_width) - 1, edit write_scale)
  bytes = writer.finish()
  var reader = Reader(bytes)
  expect reader.number(edit read_scale) == (1 << max_width) - 1
}

test "a scale adapts to its numbers" {
  var writer = Writer(), scale = Scale(0)
  for _ in 0..800 { writer.number(1_000_000, edit scale) }

  // Without adapting, each would take 39 bits.
  expect writer.finish().size <= 100 * 23
}

test "a number that's cut short or too large is refused" {
  bytes = each([], [0], [0b0000_0001], List.filled(8, u8(0)) + List.filled(9, u8(255)))
  var reader = Reader(bytes), scale = Scale(0)
  expect reader.number(edit scale) fails Malformed {}
}

test "bits after the end are refused" {
  bytes: List<u8> = each([0b1000_0001], [0b1000_0000, 0])
  var reader = Reader(bytes)
  expect reader.flag()
  expect reader.finish() fails Malformed {}
}

test "a choice has to be one of those on offer" {
  bytes: List<u8> = [0b10_11_0000]
  var reader = Reader(bytes)
  expect reader.choice(1) == 0
  expect reader.choice(3) == 2
  expect reader.choice(3) fails Malformed {}
  expect reader.choice(0) fails Malformed {}
}
