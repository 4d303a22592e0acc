// Turns weights and moments into bytes a block at a time, so that there's never a copy of them all.
import crc

// How many numbers a block holds.
pub const block_size = 1 << 14

// Passes `add` the bits of each number in turn, as 4 bytes with the lowest first.
pub fn write<E>(values: [F32], add: fn([u8]) fails E) fails E {
  var encoded = List<u8>()
  for block in values.chunks(block_size) {
    encoded.clear()
    encoded.put_le32s(block, value => value.bits())
    add(encoded)
  }
}

// The CRC-64 of the bytes that `write` gives.
pub fn checksum(values: [F32]) -> u64 {
  var sum: u64 = 0
  write(values, encoded => { sum = crc.crc64(sum, encoded) })
  sum
}
