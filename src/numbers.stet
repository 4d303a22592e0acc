// Checks and encodes long lists of F32s, such as inputs, weights and moments.
import crc

pub simd fn find_not_finite(values: [F32]) -> Int? {
  values.find_where(value => not value.is_finite())
}

// Numbers are turned into bytes a block at a time, so that there's never a copy of them all.
pub const numbers_per_block = 1 << 14

// Passes `add` the bits of each number in turn, as 4 bytes with the lowest first.
pub fn write<E>(values: [F32], add: fn([u8]) fails E) fails E {
  var encoded = List<u8>()
  for block in values.chunks(numbers_per_block) {
    encoded.clear()
    encoded.put_le32s(block, value => value.bits())
    add(encoded)
  }
}

// The CRC-64 of the bytes that `write` gives.
pub fn checksum(values: [F32]) -> u64 {
  var sum: u64 = 0
  write(values, encoded => { sum = crc.crc64(sum, encoded) })
  sum
}
