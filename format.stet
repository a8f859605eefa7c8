// The layout of a packet, and its writer. Numbers in the header are little-endian.
//
//   1 byte    0xd1, which names this version of the format
//   2 bytes   the packet's size in bytes, from 30 to 4096
//   5 bytes   the number of its first sample
//   2 bytes   how many samples it has, which is at least 1
//   16 bytes  the decoded orientation before the first sample: w, x, y and z, each an i32 with
//             30 bits after the point
//   entries   padded with zeros to a whole byte
//   4 bytes   the CRC-32 of all the above
//
// Most samples have no contact marker, and repeat the turn of the one before. Those aren't written
// at all. Any other has an entry, which is these numbers, in the codes of bits.stet:
//
//   order 3   how many samples have gone by since the last entry, or the start of the packet
//   order 0   the kind: 2 for a landing or 4 for a takeoff, plus 1 if the turn is unchanged
//
// If the turn changed, these follow, each zigzagged:
//
//   order 1   the change's coarseness, less that of the change before it
//   order 3   the steps on x, then on y, and then on z
//
// The turn and the coarseness are 0 at the start of each packet, so it needs nothing from another.

import crc
import ./bits
import ./rotation { Orientation }
import ./turn { Change, Coarseness }

pub const version: u8 = 0xd1

pub const size_at = 1
pub const first_sample_at = 3
pub const sample_count_at = 8
pub const checkpoint_at = 10
pub const header_size = 26
pub const checksum_size = 4
pub const overhead = header_size + checksum_size

pub const gap_order = 3
pub const kind_order = 0
pub const coarseness_order = 1
pub const steps_order = 3

pub const max_size = 4096

// A first entry takes at most 26 bytes, so even the smallest packet has room for any one sample.
pub type PacketSize = Int where 64 <= it <= max_size

// At 1,000 samples a second, this lasts for 34 years.
pub const max_recording = 1 << 40

pub type SampleNumber = Int where 0 <= it < max_recording

pub const max_samples = 65_535

pub type SampleCount = Int where 0 <= it <= max_samples

// The moment at which the foot meets the ground, or leaves it.
pub type Contact = landing | takeoff

// An orientation, as a header holds it.
pub data Checkpoint { w: i32, x: i32, y: i32, z: i32 }

pub fn Checkpoint.near(orientation: Orientation) -> Checkpoint {
  Orientation { w, x, y, z } = orientation
  Checkpoint { w: round(w), x: round(x), y: round(y), z: round(z) }
}

fn round(component: rotation.Component) -> i32 {
  i32((component + (1 << (turn.dropped_bits - 1))) >> turn.dropped_bits)
}

pub fn Checkpoint.orientation(self) -> Orientation {
  unit = 1 << turn.dropped_bits
  Orientation { w: unit * @w, x: unit * @x, y: unit * @y, z: unit * @z }
}

// One packet, as it's being filled.
pub type Draft {
  pub readonly first_sample: SampleNumber,
  pub readonly sample_count: SampleCount = 0,
  checkpoint: Checkpoint,
  entries: bits.Writer,
  gap: SampleCount = 0,
  coarseness: Coarseness = 0,
}

pub fn Draft.new(size: PacketSize, first_sample: SampleNumber, checkpoint: Checkpoint) -> Draft {
  Draft { first_sample, checkpoint, entries: bits.Writer.new(size - overhead) }
}

// Adds a sample, or returns false if there's no room for it.
pub inline fn Draft.add(edit self, contact: Contact?, change: Change?) -> Bool {
  if @sample_count == max_samples { return false }

  if contact is none and change is none {
    @gap += 1
  } else {
    if not @add_entry(contact, change) { return false }
    @gap = 0
  }

  @sample_count += 1
  true
}

fn Draft.add_entry(edit self, contact: Contact?, change: Change?) -> Bool {
  start = @entries.bit_count
  var fits = @entries.write(u32(@gap), gap_order)
    and @entries.write(kind_of(contact) + u32(change is none), kind_order)

  if fits and change is some(next) {
    fits = @entries.write(bits.zigzag(i32(next.coarseness - @coarseness)), coarseness_order)
      and @entries.write(bits.zigzag(next.x), steps_order)
      and @entries.write(bits.zigzag(next.y), steps_order)
      and @entries.write(bits.zigzag(next.z), steps_order)

    if fits { @coarseness = next.coarseness }
  }

  if not fits { @entries.truncate(start) }
  fits
}

table kind_of(contact: Contact?) -> u32 {
  none           => 0
  some(:landing) => 2
  some(:takeoff) => 4
}

// Passes the finished packet to `send`.
pub fn Draft.seal<E>(self, send: fn([u8]) fails E) fails E {
  require @sample_count > 0

  entries = @entries.bytes()
  end = header_size + entries.size
  var packet = [u8(0); max_size]
  packet[0] = version
  packet.store_le16(size_at, u16(end + checksum_size))
  packet[first_sample_at..sample_count_at].copy_from(u64(@first_sample).le_bytes()[..5])
  packet.store_le16(sample_count_at, u16(@sample_count))
  for i, component in [@checkpoint.w, @checkpoint.x, @checkpoint.y, @checkpoint.z] {
    packet.store_le32(checkpoint_at + 4 * i, u32.wrap(component))
  }

  packet[header_size..end].copy_from(entries)
  packet.store_le32(end, crc.crc32(0, packet[..end]))
  send(packet[..end + checksum_size])
}
