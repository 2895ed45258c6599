// Ways to forge an upload or a part.

import crc
import random
import ../../coder/upload { checksum_size }

// Gives changed bytes the right checksum, as a forger would.
pub fn resealed(bytes: [u8]) -> List<u8> {
  var sealed = copy bytes[..bytes.size - checksum_size]
  sealed.put_le32(crc.crc32(0, sealed))
  sealed
}

// Makes up to `most` changes between the header and the checksum, which is left as it was.
pub fn tampered(edit rng: random.Rng, bytes: [u8], header_size: Size, most: Size) -> List<u8> {
  var forged = copy bytes
  for _ in 0..=rng.below(most) {
    at = header_size + rng.below(forged.size - header_size - checksum_size)
    match rng.below(3) {
      0 => forged[at] ^= u8(1) << rng.below(8)
      1 => forged[at] = u8(rng.below(256))
      else => for _ in 0..rng.below(8) { forged.insert(at, 0) }
    }
  }

  forged
}
