// The layout of a packet, and its writer. Numbers in the header are little-endian.
//
//   1 byte    0xd1, which names this version of the format
//   2 bytes   the packet's size in bytes, from 30 to 4096
//   5 bytes   the number of its first sample
//   2 bytes   how many samples it has, which is at least 1
//   16 bytes  the decoded orientation before the first sample: w, x, y and z, each an i32 with
//             30 bits after the point
//   entries   padded with zeros to a whole byte
//   4 bytes   the CRC-32 of all the above
//
// Most samples have no contact marker, and repeat the turn of the one before. Those aren't written
// at all. Any other has an entry, which is these numbers, in the codes of bits.stet:
//
//   order 3   how many samples have gone by since the last entry, or the start of the packet
//   order 0   the kind: 2 for a landing or 4 for a takeoff, plus 1 if the turn is unchanged
//
// If the turn changed, these follow, each zigzagged:
//
//   order 1   the change's coarseness, less that of the change before it
//   order 3   the steps on x, then on y, and then on z
//
// The turn and the coarseness are 0 at the start of each packet, so it needs nothing from another.

import crc
import ./bits
import ./rotation { Orientation }
import ./turn { Change, Coarseness, Turn }

part proofs/format

pub const version: u8 = 0xd1

pub const size_at = 1
pub const first_sample_at = 3
pub const sample_count_at = 8
pub const checkpoint_at = 10
pub const header_size = 26
pub const checksum_size = 4
pub const overhead = header_size + checksum_size

pub const gap_order = 3
pub const kind_order = 0
pub const coarseness_order = 1
pub const steps_order = 3

pub const max_size = 4096

// A first entry takes at most 26 bytes, so even the smallest packet has room for any one sample.
pub type PacketSize = Int where 64 <= it <= max_size

// At 1,000 samples a second, this lasts for 34 years.
pub const max_recording = 1 << 40

pub type SampleNumber = Int where 0 <= it < max_recording

pub const max_samples = 65_535

pub type SampleCount = Int where 0 <= it <= max_samples

// The moment at which the foot meets the ground, or leaves it.
pub type Contact = landing | takeoff

// `orientation` is the previous sample's, followed by `turn`.
pub data Sample { number: SampleNumber, turn: Turn, orientation: Orientation, contact: Contact? }

// An orientation, as a header holds it.
pub data Checkpoint { w: i32, x: i32, y: i32, z: i32 }

// The most that its rounding moves an orientation, and the most slack that it leaves.
pub const checkpoint_error = 1 << 30
pub const checkpoint_slack = 3 << 30

internal fn Checkpoint.near(orientation: Orientation) -> Checkpoint {
  proved require orientation.slack() <= rotation.fresh_slack

  claim result.orientation().is_near(checkpoint_error, orientation)
      and result.orientation().slack() <= checkpoint_slack by {
    rotation.rounding_stays_near(result.orientation(), orientation)
  }

  claim never panics

  Orientation { w, x, y, z } = orientation
  Checkpoint { w: round(w), x: round(x), y: round(y), z: round(z) }
}

inline fn round(component: rotation.Component) -> i32 {
  i32((component + (1 << (turn.dropped_bits - 1))) >> turn.dropped_bits)
}

pub fn Checkpoint.orientation(self) -> Orientation {
  unit = 1 << turn.dropped_bits
  Orientation { w: unit * @w, x: unit * @x, y: unit * @y, z: unit * @z }
}

// One packet, as it's being filled.
pub type Draft {
  pub readonly first_sample: SampleNumber,
  pub readonly sample_count: SampleCount = 0,
  pub readonly checkpoint: Checkpoint,
  entries: bits.Writer,
  gap: SampleCount = 0,
  coarseness: Coarseness = 0,
  pub readonly log: ProofOnly<List<Added>> = proof_only([]),
  pub readonly end: ProofOnly<Position>,
} where gap <= sample_count and 64 <= overhead + entries.capacity <= max_size
  claim @log.size == @sample_count and leads_to(@start(), @log, @end)
  claim @end.number == @first_sample + @sample_count and @end.number <= max_recording
  claim @end.gap == @gap and @end.coarseness == @coarseness
  claim if @log.last() is some(added) { added.sample.orientation == @end.orientation }
  claim @entries.written() == code_of(@log)

// The samples that a reader should get from this packet.
pub spec fn Draft.samples(self) -> List<Sample> { @log.map(added => added.sample) }

pub spec fn Draft.size_limit(self) -> Int { overhead + @entries.capacity }

pub fn Draft.new(size: PacketSize, first_sample: SampleNumber, checkpoint: Checkpoint) -> Draft {
  claim result.size_limit() == size and result.sample_count == 0
  claim result.first_sample == first_sample and result.checkpoint == checkpoint
  claim result.end.turn == turn.still and result.end.orientation == checkpoint.orientation()

  Draft {
    first_sample,
    checkpoint,
    entries: bits.Writer.new(size - overhead),
    end: proof_only(Position.at_start(first_sample, checkpoint.orientation())),
  }
}

// Adds a sample, or returns false if there's no room for it.
internal inline fn Draft.add(edit self, contact: Contact?, change: Change?) -> Bool {
  proved require @end.number < max_recording, turn_after(@end.turn, change) is not none

  spec before = old @end
  claim if result {
    @samples() == (old self).samples() + [before.sample(contact, change)]
      and @sample_count == old @sample_count + 1
      and @end.turn == before.sample(contact, change).turn
      and @end.orientation == before.sample(contact, change).orientation
  } else {
    @samples() == (old self).samples() and @end == before and @sample_count == old @sample_count
  }

  // An empty packet has room for any one sample.
  claim if old @sample_count == 0 { result }
  claim @size_limit() == (old self).size_limit()
  claim @first_sample == old @first_sample and @checkpoint == old @checkpoint

  if @sample_count == max_samples { return false }

  if contact is none and change is none {
    @gap += 1
  } else {
    if not write_entry(edit @entries, @gap, @coarseness, contact, change) { return false }
    if change is some(next) { @coarseness = next.coarseness }
    @gap = 0
  }

  @sample_count += 1
  spec added = Added { before, change, sample: before.sample(contact, change) }
  proof one_more(Position.at_start(@first_sample, @checkpoint.orientation()), @log, added)
  @log = proof_only(@log + [added])
  @end = proof_only(added.after())
  true
}

// Returns false, and writes nothing, if there's no room for all of the entry.
fn write_entry(
  edit entries: bits.Writer,
  gap: SampleCount,
  coarseness: Coarseness,
  contact: Contact?,
  change: Change?,
) -> Bool {
  spec before = (old entries).written()
  claim entries.written()
    == if result { before + entry_code(gap, coarseness, contact, change) } else { before }
  claim if before.size == 0 and entries.capacity >= 64 - overhead { result }
  claim entries.capacity == old entries.capacity

  start = entries.bit_count
  var fits = entries.write(u32(gap), gap_order)
    and entries.write(kind_of(contact) + u32(change is none), kind_order)

  if fits and change is some(next) {
    fits = entries.write(bits.zigzag(i32(next.coarseness - coarseness)), coarseness_order)
      and entries.write(bits.zigzag(next.x), steps_order)
      and entries.write(bits.zigzag(next.y), steps_order)
      and entries.write(bits.zigzag(next.z), steps_order)
  }

  if not fits { entries.truncate(start) }
  fits
}

table kind_of(contact: Contact?) -> u32 {
  none           => 0
  some(:landing) => 2
  some(:takeoff) => 4
}

// Passes the finished packet to `send`. It returns the same bytes, for proofs.
pub fn Draft.seal<E>(self, send: fn([u8]) fails E) -> ProofOnly<List<u8>> fails E {
  require @sample_count > 0

  claim if succeeds { result.size <= @size_limit() and @is_written_as(result) }

  var packet = [u8(0); max_size]
  size = @write_to(edit packet)
  send(packet[..size])
  proof_only(packet[..size])
}

// Returns the packet's size.
fn Draft.write_to(self, edit packet: [u8; max_size]) -> Size {
  claim result <= max_size
  claim result <= @size_limit() and @is_written_as(packet[..result])

  entries = @entries.bytes()
  end = header_size + entries.size
  packet[..header_size].copy_from(@header(u16(end + checksum_size)))
  packet[header_size..end].copy_from(entries)
  packet.store_le32(end, crc.crc32(0, packet[..end]))
  end + checksum_size
}

fn Draft.header(self, size: u16) -> [u8; header_size] {
  claim @has_header(result, size)

  var header = [u8(0); header_size]
  header[0] = version
  header.store_le16(size_at, size)
  header[first_sample_at..sample_count_at].copy_from(u64(@first_sample).le_bytes()[..5])
  header.store_le16(sample_count_at, u16(@sample_count))
  for i, component in [@checkpoint.w, @checkpoint.x, @checkpoint.y, @checkpoint.z] {
    header.store_le32(checkpoint_at + 4 * i, u32.wrap(component))
  }

  header
}
