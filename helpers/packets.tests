// Packets that are made by hand, or altered.

import codec
import crc
import ../format { Draft }

pub fn sealed(draft: Draft) -> List<u8> {
  var bytes = List<u8>()
  _ = draft.seal(packet => bytes.extend(packet))
  bytes
}

// Mends the checksum, so that a test gets past it to the checks that follow.
pub fn resealed(take bytes: List<u8>) -> List<u8> {
  end = bytes.size - 4
  bytes.store_le32(end, crc.crc32(0, bytes[..end]))
  bytes
}

// Flips a bit in the checksum.
pub fn with_bad_checksum(take bytes: List<u8>) -> List<u8> {
  bytes[bytes.size - 1] ^= 1
  bytes
}

pub fn from_hex(lines: [Str]) -> List<u8> {
  codec.from_hex(lines.join("")) else panic("the hex is mistyped")
}
