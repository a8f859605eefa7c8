// Checks a packet, and decodes its samples. The layout is described in format.stet.

import crc
import ./bits
import ./format { Checkpoint, Contact, Sample, SampleCount, SampleNumber }
import ./rotation { Orientation }
import ./turn { Change, Coarseness, Turn }

part proofs/packet

// A packet is :malformed if its checksum is right, but no encoder could have written it.
pub type Damaged = not_a_packet | truncated | bad_checksum | malformed

Damaged is Shown {
  fn text(self) -> Text {
    match self {
      :not_a_packet => "these bytes don't start a packet"
      :truncated => "the packet is cut short"
      :bad_checksum => "the packet's checksum is wrong"
      :malformed => "the packet's contents are impossible"
    }
  }
}

// A packet that has passed every check. It borrows the bytes that it was read from. Its fields
// leave out nothing that can vary, so two packets are equal just when their bytes are.
pub type Packet {
  pub readonly size: Size,
  pub readonly first_sample: SampleNumber,
  pub readonly sample_count: SampleCount,
  start: Orientation,
  entries: [u8],
}
  claim @start.slack() <= start_slack
  claim @sample_count > 0 and @first_sample + @sample_count <= format.max_recording
  claim Entries.new(@entries, @sample_count).remaining() is not none

// The samples that `samples` gives.
pub spec fn Packet.contents(self) -> List<Sample> {
  opaque

  claim result.size == @sample_count
  claim every at, sample in result { sample.number == @first_sample + at }

  entries = Entries.new(@entries, @sample_count).remaining() else []
  samples_from(entries, @first_sample, 0, @sample_count, turn.still, @start)
}

// The orientation of the last sample.
internal spec fn Packet.end(self) -> Orientation { @contents().last()?.orientation else @start }

// Whether this packet's numbers and its angle both carry on from another's.
internal spec fn Packet.follows(self, before: Packet) -> Bool {
  @first_sample == before.first_sample + before.sample_count
    and (@start.is_near(max_jump, before.end()) or @start.negated().is_near(max_jump, before.end()))
}

// The packet that's all of `bytes`, or none if they aren't one.
internal spec fn packet_in(bytes: [u8]) -> Packet? {
  opaque
  if bytes.size > format.max_size { return none }
  packet = Packet.read(bytes) catch _ { return none }
  if packet.size == bytes.size { packet } else { none }
}

// That packet's samples.
pub spec fn samples_in(bytes: [u8]) -> List<Sample>? {
  opaque
  packet_in(bytes)?.contents()
}

// A checkpoint's rounding leaves its squared length within 2^-29 of 1.
const length_tolerance = rotation.one >> 28
const start_slack = length_tolerance + 1

// Reads the packet at the start of `bytes`, which may go on with others. All of it is checked here,
// so that a caller never gets some of a bad packet's samples.
pub fn Packet.read(bytes: [u8]) -> Packet fails Damaged {
  claim if succeeds { format.overhead <= result.size <= bytes.size }
  claim if succeeds {
    crc.crc32(0, bytes[..result.size - 4]) == bytes.load_le32(result.size - 4)
  }

  claim never panics
  claim never allocates
  claim terminates

  if (bytes.first() else fail :truncated) != format.version { fail :not_a_packet }
  size = Int(bytes.le16(format.size_at) else fail :truncated)
  if size < format.overhead or size > format.max_size { fail :not_a_packet }
  if size > bytes.size { fail :truncated }
  end = size - format.checksum_size
  if crc.crc32(0, bytes[..end]) != bytes.load_le32(end) { fail :bad_checksum }

  first_sample = Int(bytes.load_le64(format.first_sample_at) % (1 << 40))
  sample_count = Int(bytes.load_le16(format.sample_count_at))
  if sample_count == 0 or SampleNumber.of(first_sample + sample_count - 1) is none {
    fail :malformed
  }

  start = read_checkpoint(bytes[format.checkpoint_at..format.header_size]).orientation()
  if (start.squared_length() - rotation.one).abs() > length_tolerance { fail :malformed }

  entries = bytes[format.header_size..end]
  check_entries(entries, sample_count)
  Packet { size, first_sample, sample_count, start, entries }
}

// The chord for 0.0001 degrees, less enough to allow for lengths that are a little under 1.
internal const max_jump = 1_006_113_800_000

// Whether the orientation before this packet's first turn is within 0.0001 degrees of `end`. A
// quaternion's negation is the same orientation, so either may be the one that's near.
internal fn Packet.starts_at(self, end: Orientation) -> Bool {
  @start.is_within(max_jump, end) or @start.negated().is_within(max_jump, end)
}

// Returns where the first good packet starts. To get all that follow it too, use Packet.salvage,
// since going on by each one's size can miss a good packet after damage.
pub fn Packet.find(bytes: [u8]) -> Size? {
  claim if result is some(start) { start < bytes.size and Packet.read(bytes[start..]) succeeds }

  // No good packet is passed over.
  claim every at in 0..(result else bytes.size) { Packet.read(bytes[at..]) fails }

  claim never panics
  claim never allocates
  claim terminates

  for at, byte in bytes {
    if byte != format.version { continue }
    _ = Packet.read(bytes[at..]) catch _ { continue }
    return at
  }

  none
}

// The good packets in bytes that may be damaged, which are found one at a time as a `for` asks for
// them.
pub type Salvage {
  internal readonly bytes: [u8],
  internal readonly from: Size = 0,
  internal readonly latest: Packet? = none,
} where from <= bytes.size

// Gives every good packet, in the order that they're stored, and passes over anything else. A loss
// shows only as a gap in the samples' numbers. A packet that's the same as the good one before it
// isn't given again, since a send can fail after its bytes have gone out, and then be repeated.
// Nothing checks that a packet follows on, so the caller has to keep each shoe's packets apart.
pub fn Packet.salvage(bytes: [u8]) -> Salvage { Salvage { bytes } }

pub Salvage is Iterator {
  fn next(edit self) -> Packet? {
    claim @bytes == old @bytes
    claim if result is none {
      @from == @bytes.size and @latest == old @latest
    } else {
      @from > old @from and @latest == result and result != old @latest
    }

    // No good packet is passed over, wherever it starts, unless it's a repeat. None is made up.
    claim every at in old @from..@from {
      if Packet.read(@bytes[at..]) returns good { result == good or old @latest == good }
    }

    claim if result is some(given) {
      @from > 0 and Packet.read(@bytes[@from - 1..]) returns good and given == good
    }

    claim never panics
    claim never allocates
    claim terminates

    // Every byte is tried, even inside a good packet. One that has lost its end can still be good,
    // if the next packet starts with the same bytes, and then the two overlap.
    while @from < @bytes.size {
      rest = @bytes[@from..]
      @from += 1
      found = Packet.read(rest) catch _ { continue }
      if @latest == found { continue }
      @latest = found
      return found
    }

    none
  }
}

// The packets that are still to come.
internal spec fn Salvage.remaining(self) -> List<Packet> {
  decreases @bytes.size - @from

  var later = self
  first = later.next() else return []
  [first] + later.remaining()
}

// Where the packet that `next` has just given starts.
internal fn Salvage.latest_offset(self) -> Size {
  require @from > 0

  @from - 1
}

fn read_checkpoint(bytes: [u8]) -> Checkpoint {
  require bytes.size == 16

  Checkpoint {
    w: i32.wrap(bytes.load_le32(0)),
    x: i32.wrap(bytes.load_le32(4)),
    y: i32.wrap(bytes.load_le32(8)),
    z: i32.wrap(bytes.load_le32(12)),
  }
}

fn check_entries(bytes: [u8], sample_count: SampleCount) fails Damaged {
  claim succeeds == (Entries.new(bytes, sample_count).remaining() is not none)

  var entries = Entries.new(bytes, sample_count)
  while not entries.reader.is_at_end() {
    invariant (entries.remaining() is none)
      == (Entries.new(bytes, sample_count).remaining() is none)
    decreases entries.reader.bits_left()

    if entries.read() is none { fail :malformed }
  }
}

// `index` counts samples from the start of the packet.
type Entry { index: SampleCount, contact: Contact?, turn: Turn }

type Entries {
  reader: bits.Reader,
  sample_count: SampleCount,
  samples_passed: SampleCount = 0,
  turn: Turn = turn.still,
  coarseness: Coarseness = 0,
}

fn Entries.new(bytes: [u8], sample_count: SampleCount) -> Entries {
  Entries { reader: bits.Reader.new(bytes), sample_count }
}

// The entries that are still to be read, or none if any of them is malformed.
spec fn Entries.remaining(self) -> List<Entry>? {
  decreases @reader.bits_left()

  if @reader.is_at_end() { return [] }
  var later = self
  entry = try later.read()
  [entry] + (try later.remaining())
}

// Returns none if the entry is malformed.
fn Entries.read(edit self) -> Entry? {
  claim if result is not none { @reader.bits_left() < (old self).reader.bits_left() }
  claim @sample_count == old @sample_count
  claim never panics
  claim terminates

  index = @samples_passed + (try @reader.read(format.gap_order))
  if index >= @sample_count { return none }
  @samples_passed = index + 1

  kind = try @reader.read(format.kind_order)
  contact: Contact? = match kind / 2 {
    0 => none
    1 => :landing
    2 => :takeoff
    else => return none
  }

  if kind % 2 == 0 {
    change = try read_change(edit @reader, @coarseness)
    @coarseness = change.coarseness
    @turn = try @turn.changed(change)
  }

  Entry { index, contact, turn: @turn }
}

fn read_change(edit reader: bits.Reader, previous: Coarseness) -> Change? {
  spec before = (old reader).rest()
  claim every change: Change {
    if format.change_code(previous, change).is_prefix_of(before) {
      result == change and before == format.change_code(previous, change) + reader.rest()
    }
  }

  claim if result is not none { reader.bits_left() < (old reader).bits_left() }

  coarseness = try Coarseness.of(previous + (try read_signed(edit reader, format.coarseness_order)))
  x = try read_signed(edit reader, format.steps_order)
  y = try read_signed(edit reader, format.steps_order)
  z = try read_signed(edit reader, format.steps_order)
  Change { coarseness, x, y, z }
}

fn read_signed(edit reader: bits.Reader, order: bits.Order) -> i32? {
  spec before = (old reader).rest()
  claim every number: i32 {
    if bits.signed_code(number, order).is_prefix_of(before) {
      result == number and before == bits.signed_code(number, order) + reader.rest()
    }
  }

  claim if result is not none { reader.bits_left() < (old reader).bits_left() }

  bits.unzigzag(try reader.read(order))
}

// For entries that have been checked. Returns none at their end.
fn Entries.read_checked(edit self) -> Entry? {
  proved require @remaining() is not none

  claim @remaining() is some(later) and (old self).remaining() == queue(result, later)
  claim if result is none { @remaining() == [] }
  claim @sample_count == old @sample_count
  claim never panics

  if @reader.is_at_end() { return none }
  @read() else panic("Packet.read let a malformed entry through")
}

spec fn queue(first: Entry?, later: [Entry]) -> List<Entry> {
  if first is some(entry) { [entry] + later } else { later }
}

// The samples of one packet, which are decoded one at a time as a `for` asks for them.
pub type Samples {
  first_sample: SampleNumber,
  index: SampleCount = 0,
  entries: Entries,
  upcoming: Entry?,
  turn: Turn = turn.still,
  step: Orientation = rotation.unrotated,
  orientation: Orientation,
}
  claim @index <= @entries.sample_count <= format.max_recording - @first_sample
  claim @entries.remaining() is some(later) and (@upcoming is not none or later.is_empty())
  claim @step == @turn.rotation()
  claim @orientation.slack() <= start_slack + @index * rotation.slack_per_step

// The samples that are still to come.
pub spec fn Samples.remaining(self) -> List<Sample> {
  entries = queue(@upcoming, @entries.remaining() else [])
  samples_from(entries, @first_sample, @index, @entries.sample_count, @turn, @orientation)
}

pub fn Packet.samples(self) -> Samples {
  claim result.remaining() == @contents()
  claim never panics
  claim never allocates

  var entries = Entries.new(@entries, @sample_count)
  upcoming = entries.read_checked()
  Samples { first_sample: @first_sample, entries, upcoming, orientation: @start }
}

pub Samples is Iterator {
  fn next(edit self) -> Sample? {
    claim (old self).remaining()
      == if result is some(sample) { [sample] + @remaining() } else { [] }
    claim never panics
    claim never allocates

    if @index == @entries.sample_count { return none }

    var contact: Contact? = none
    if @upcoming is some(entry) and entry.index == @index {
      (contact, @turn, @step) = (entry.contact, entry.turn, entry.turn.rotation())
      @upcoming = @entries.read_checked()
    }

    @orientation = @orientation.then(@step)
    number = @first_sample + @index
    @index += 1
    Sample { number, turn: @turn, orientation: @orientation, contact }
  }
}
