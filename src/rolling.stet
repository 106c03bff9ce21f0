// The rolling checksum. It's the usual CRC-32, so a client can use zlib's.
import crc { Crc, crc32_of }

// Moves the CRC-32 of a window of one fixed size along a file, a byte at a time.
pub type Roller { entering: [u32; 256], leaving: [u32; 256], pub readonly window_size: Size }
  claim every byte in 0..256 { @entering[byte] == crc32_of(0, [u8(byte)]) }
  claim every byte in 0..256 {
    @leaving[byte] == share(@entering[byte], repeated_byte(0, @window_size))
  }

// How much an earlier CRC changes the CRC of these bytes.
spec fn share(earlier: u32, bytes: [u8]) -> u32 { crc32_of(earlier, bytes) ^ crc32_of(0, bytes) }

pub fn Roller.new(window_size: Size) -> Roller {
  claim result.window_size == window_size

  // A CRC is linear, apart from a constant that depends on the length. So the share that a byte has
  // in a checksum can be measured against a window of zeros, and later taken out by an XOR.
  zeros = List.filled(window_size, u8(0))
  of_zeros = crc.crc32(0, zeros)
  var entering: [u32; 256] = [0; 256], leaving: [u32; 256] = [0; 256]
  for byte in 0..256 {
    entering[byte] = crc.crc32(0, [u8(byte)])
    leaving[byte] = crc.crc32(entering[byte], zeros) ^ of_zeros
  }

  Roller { entering, leaving, window_size }
}

// Returns the checksum of the next window, which loses its first byte and gains one at the end.
pub fn Roller.roll(self, checksum: u32, lost: u8, gained: u8) -> u32 {
  (checksum >> 8) ^ @entering[u8.wrap(checksum) ^ gained] ^ @leaving[lost]
}

// Rolling one window's CRC-32 gives the next window's.
pub proof fn rolls_to_next(roller: Roller, file: [u8], at: Int) {
  spec size = roller.window_size

  require 0 <= at and at + size < file.size

  claim roller.roll(crc32_of(0, file[at..at + size]), file[at], file[at + size])
    == crc32_of(0, file[at + 1..at + 1 + size])

  spec (window, next) = (file[at..at + size], file[at + 1..at + 1 + size])
  spec (lost, gained) = (file[at], file[at + size])

  // The window and the gained byte are the lost byte and the next window, so they have one CRC.
  crc.crc32_of_concatenation(0, window, [gained])
  crc.crc32_of_concatenation(0, [lost], next)
  one_more_byte(crc32_of(0, window), gained)
  share_is_by_size(crc32_of(0, [lost]), next, repeated_byte(0, size), size)
  spec (checksum, longer) = (crc32_of(0, window), crc32_of(0, window + [gained]))

  // A roll first lengthens the window by the gained byte, and then takes out the lost one's share.
  prove roller.roll(checksum, lost, gained) == longer ^ roller.leaving[lost]

  // That share is just what sets the longer window's CRC apart from the next window's.
  prove roller.leaving[lost] == longer ^ crc32_of(0, next)
  xor_cancels(longer, crc32_of(0, next))
}

proof fn xor_cancels(a: u32, b: u32) { claim a ^ (a ^ b) == b }

const poly: u32 = 0xedb8_8320

proof fn one_more_byte(earlier: u32, byte: u8) {
  claim crc32_of(earlier, [byte]) == (earlier >> 8) ^ crc32_of(0, [u8.wrap(earlier) ^ byte])
}

proof fn share_is_by_size(earlier: u32, first: [u8], second: [u8], size: Int) {
  require first.size == size and second.size == size
  claim share(earlier, first) == share(earlier, second)

  registers_differ(~earlier, 0xffff_ffff, first, size)
  registers_differ(~earlier, 0xffff_ffff, second, size)
}

proof fn registers_differ(a: u32, b: u32, bytes: [u8], count: Int) {
  require 0 <= count <= bytes.size
  decreases count
  claim Crc.register_after(a, poly, bytes, count) ^ Crc.register_after(b, poly, bytes, count)
    == Crc.shift_bits(a ^ b, poly, 8 * count)

  if count > 0 {
    registers_differ(a, b, bytes, count - 1)
    crc.shift_bits_add(a ^ b, poly, 8 * (count - 1), 8)
  }
}

expect crc.crc32(0, "123456789") == 0xCBF43926  // zlib's answer

test "rolling gives each window's own CRC-32" (first: List<u8>, rest: List<u8>) {
  bytes = first + rest
  roller = Roller(first.size)
  var checksum = crc.crc32(0, first)
  for at in 0..rest.size {
    checksum = roller.roll(checksum, bytes[at], rest[at])
    expect checksum == crc.crc32(0, bytes[at + 1..at + 1 + first.size])
  }
}
