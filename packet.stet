// Checks a packet, whose layout is described in format.stet. This module has two more parts:
// samples.stet decodes a packet's samples, and salvage.stet finds the good packets among damage.

import crc
import ./bits
import ./format { Checkpoint, Contact, Sample, SampleCount, SampleNumber }
import ./rotation { Orientation }
import ./turn { Change, Coarseness, Turn }

part samples, salvage, proofs/packet

// A packet is :malformed if its checksum is right, but no encoder could have written it.
pub type Damaged = not_a_packet | truncated | bad_checksum | malformed

Damaged is Shown {
  fn text(self) -> Text {
    match self {
      :not_a_packet => "these bytes don't start a packet"
      :truncated => "the packet is cut short"
      :bad_checksum => "the packet's checksum is wrong"
      :malformed => "the packet's contents are impossible"
    }
  }
}

// A packet that has passed every check. It borrows the bytes that it was read from. Its fields
// leave out nothing that can vary, so two packets are equal just when their bytes are.
pub type Packet {
  pub readonly size: Size,
  pub readonly first_sample: SampleNumber,
  pub readonly sample_count: SampleCount,
  start: Orientation,
  entries: [u8],
}
  claim @start.slack() <= start_slack
  claim @sample_count > 0 and @first_sample + @sample_count <= format.max_recording
  claim Entries.new(@entries, @sample_count).remaining() is not none

// A checkpoint's rounding leaves its squared length within 2^-29 of 1.
const length_tolerance = rotation.one >> 28
const start_slack = length_tolerance + 1

// Reads the packet at the start of `bytes`, which may go on with others. All of it is checked here,
// so that a caller never gets some of a bad packet's samples.
pub fn Packet.read(bytes: [u8]) -> Packet fails Damaged {
  claim if succeeds { format.overhead <= result.size <= bytes.size }
  claim if succeeds {
    crc.crc32(0, bytes[..result.size - 4]) == bytes.load_le32(result.size - 4)
  }

  claim never panics
  claim never allocates
  claim terminates

  if (bytes.first() else fail :truncated) != format.version { fail :not_a_packet }
  size = Int(bytes.le16(format.size_at) else fail :truncated)
  if size < format.overhead or size > format.max_size { fail :not_a_packet }
  if size > bytes.size { fail :truncated }
  end = size - format.checksum_size
  if crc.crc32(0, bytes[..end]) != bytes.load_le32(end) { fail :bad_checksum }

  first_sample = Int(bytes.load_le64(format.first_sample_at) % (1 << 40))
  sample_count = Int(bytes.load_le16(format.sample_count_at))
  if sample_count == 0 or SampleNumber.of(first_sample + sample_count - 1) is none {
    fail :malformed
  }

  start = read_checkpoint(bytes[format.checkpoint_at..format.header_size]).orientation()
  if (start.squared_length() - rotation.one).abs() > length_tolerance { fail :malformed }

  entries = bytes[format.header_size..end]
  check_entries(entries, sample_count)
  Packet { size, first_sample, sample_count, start, entries }
}

fn read_checkpoint(bytes: [u8]) -> Checkpoint {
  require bytes.size == 16

  Checkpoint {
    w: i32.wrap(bytes.load_le32(0)),
    x: i32.wrap(bytes.load_le32(4)),
    y: i32.wrap(bytes.load_le32(8)),
    z: i32.wrap(bytes.load_le32(12)),
  }
}

fn check_entries(bytes: [u8], sample_count: SampleCount) fails Damaged {
  claim succeeds == (Entries.new(bytes, sample_count).remaining() is not none)

  var entries = Entries.new(bytes, sample_count)
  while not entries.reader.is_at_end() {
    invariant (entries.remaining() is none)
      == (Entries.new(bytes, sample_count).remaining() is none)
    decreases entries.reader.bits_left()

    if entries.read() is none { fail :malformed }
  }
}

// ## How one packet follows another

// The number that the next packet should start with.
internal fn Packet.next_sample(self) -> Int { @first_sample + @sample_count }

internal type Numbering = goes_back | follows_on | skips_ahead

// How this packet's numbers stand to those of the one before it. Decoding, salvaging and reports
// all go by this.
internal fn Packet.numbering_after(self, before: Packet) -> Numbering {
  if @first_sample == before.next_sample() { return :follows_on }
  if @first_sample < before.next_sample() { :goes_back } else { :skips_ahead }
}

// The chord for 0.0001 degrees, less enough to allow for lengths that are a little under 1.
internal const max_jump = 1_006_113_800_000

// Whether the orientation before this packet's first turn is within 0.0001 degrees of `end`. A
// quaternion's negation is the same orientation, so either may be the one that's near.
internal fn Packet.starts_at(self, end: Orientation) -> Bool {
  @start.is_within(max_jump, end) or @start.negated().is_within(max_jump, end)
}

// ## Definitions for claims

// The samples that `samples` gives.
pub spec fn Packet.contents(self) -> List<Sample> {
  opaque

  claim result.size == @sample_count
  claim every at, sample in result { sample.number == @first_sample + at }

  entries = Entries.new(@entries, @sample_count).remaining() else []
  samples_from(entries, @first_sample, 0, @sample_count, turn.still, @start)
}

// The orientation of the last sample.
internal spec fn Packet.end(self) -> Orientation { @contents().last()?.orientation else @start }

// Whether this packet's numbers and its angle both carry on from another's.
internal spec fn Packet.follows(self, before: Packet) -> Bool {
  @first_sample == before.first_sample + before.sample_count
    and (@start.is_near(max_jump, before.end()) or @start.negated().is_near(max_jump, before.end()))
}

// The packet that's all of `bytes`, or none if they aren't one.
internal spec fn packet_in(bytes: [u8]) -> Packet? {
  opaque
  if bytes.size > format.max_size { return none }
  packet = Packet.read(bytes) catch _ { return none }
  if packet.size == bytes.size { packet } else { none }
}

// That packet's samples.
pub spec fn samples_in(bytes: [u8]) -> List<Sample>? {
  opaque
  packet_in(bytes)?.contents()
}
