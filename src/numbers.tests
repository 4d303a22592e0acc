test "numbers are written whole and in order, however many blocks they take" {
  count = each(0, 1, numbers_per_block, 2 * numbers_per_block + 1)
  values = List.filled_by(count, i => F32(i) - 0.5)
  var written = List<u8>()
  write(values, encoded => written.extend(encoded))
  expect written.load_le32s(bits => F32.from_bits(bits)) == values
  expect checksum(values) == crc.crc64(0, written)
}

test "a checksum tells the order of the weights, and the sign of a zero" {
  expect checksum([1.0, 2.0]) != checksum([2.0, 1.0]) and checksum([0.0]) != checksum([-0.0])
}
