test "codes, worked by hand" {
  var writer = Writer.new(8)
  expect writer.write(0, 0)  // 1
  expect writer.write(5, 0)  // 6 is 110, so this is 0, 0, 1, and then 0, 1.
  expect writer.write(1, 2)  // 5 is 101, so this is 1, and then 1, 0.
  expect writer.bytes() == [0b11_10100_1, 0b0]
}

test "numbers read back as they were written" (numbers: List<(u32, Order)>) {
  var writer = Writer.new(max_bytes)
  written = numbers.first_items(400) + [(u32.max_value(), 0), (u32.max_value(), 8), (0, 0)]
  for (number, order) in written { expect writer.write(number, order) }

  var reader = Reader.new(writer.bytes())
  for (number, order) in written {
    expect not reader.is_at_end()
    expect reader.read(order) == number
  }

  expect reader.is_at_end() and reader.read(0) is none
}

test "a number that doesn't fit isn't written" {
  var writer = Writer.new(1)
  expect writer.write(7, 0) and not writer.write(1, 0)
  expect writer.write(0, 0) and not writer.write(0, 0)
  expect writer.bytes() == [0b1_0001000]
}

test "what's taken back leaves no trace" (first: u32, dropped: u32, last: u32) {
  var writer = Writer.new(32), direct = Writer.new(32)
  expect writer.write(first, 1) and writer.write(dropped, 1) and direct.write(first, 1)
  writer.truncate(direct.bit_count)
  expect writer.bytes() == direct.bytes()
  expect writer.write(last, 1) and direct.write(last, 1)
  expect writer.bytes() == direct.bytes()
}

test "a code that's cut short or too large is refused" {
  bytes = each<List<u8>>([], [0b10000], [0, 0, 0, 0, 2, 0, 0, 0, 0], [0, 0, 0, 0, 3, 0, 0, 0, 0])
  var reader = Reader.new(bytes)
  expect reader.read(0) is none
}

test zigzag {
  0            => 0
  -1           => 1
  1            => 2
  -0x8000_0000 => 0xffff_ffff
}
