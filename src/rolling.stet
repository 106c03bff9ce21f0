// The rolling checksum. It's the usual CRC-32, so a client can use zlib's.
import crc

// Moves the CRC-32 of a window of one fixed size along a file, a byte at a time.
pub type Roller { entering: [u32; 256], leaving: [u32; 256] }

pub fn Roller.new(window_size: Size) -> Roller {
  // A CRC is linear, apart from a constant that depends on the length. So the share that a byte has
  // in a checksum can be measured against a window of zeros, and later taken out by an XOR.
  zeros = List.filled(window_size, u8(0))
  of_zeros = crc.crc32(0, zeros)
  var entering: [u32; 256] = [0; 256], leaving: [u32; 256] = [0; 256]
  for byte in 0..256 {
    entering[byte] = crc.crc32(0, [u8(byte)])
    leaving[byte] = crc.crc32(entering[byte], zeros) ^ of_zeros
  }

  Roller { entering, leaving }
}

// Returns the checksum of the next window, which loses its first byte and gains one at the end.
pub fn Roller.roll(self, checksum: u32, lost: u8, gained: u8) -> u32 {
  (checksum >> 8) ^ @entering[u8.wrap(checksum) ^ gained] ^ @leaving[lost]
}

expect crc.crc32(0, "123456789") == 0xCBF43926  // zlib's answer

test "rolling gives each window's own CRC-32" (first: List<u8>, rest: List<u8>) {
  bytes = first + rest
  roller = Roller(first.size)
  var checksum = crc.crc32(0, first)
  for at in 0..rest.size {
    checksum = roller.roll(checksum, bytes[at], rest[at])
    expect checksum == crc.crc32(0, bytes[at + 1..at + 1 + first.size])
  }
}
