// Checks a packet, and decodes its samples. The layout is described in format.stet.

import crc
import ./bits
import ./format { Checkpoint, Contact, Sample, SampleCount, SampleNumber }
import ./rotation { Orientation }
import ./turn { Change, Coarseness, Turn }

part proofs/packet

// A packet is :malformed if its checksum is right, but no encoder could have written it.
pub type Damaged = not_a_packet | truncated | bad_checksum | malformed

Damaged is Shown {
  fn text(self) -> Text {
    match self {
      :not_a_packet => "these bytes don't start a packet"
      :truncated => "the packet is cut short"
      :bad_checksum => "the packet's checksum is wrong"
      :malformed => "the packet's contents are impossible"
    }
  }
}

// A packet that has passed every check. It borrows the bytes that it was read from. Its fields
// leave out nothing that can vary, so two packets are equal just when their bytes are.
pub type Packet {
  pub readonly size: Size,
  pub readonly first_sample: SampleNumber,
  pub readonly sample_count: SampleCount,
  start: Orientation,
  entries: [u8],
}
  claim @start.slack() <= start_slack
  claim @sample_count > 0 and @first_sample + @sample_count <= format.max_recording
  claim Entries.new(@entries, @sample_count).remaining() is not none

// The samples that `samples` gives.
pub spec fn Packet.contents(self) -> List<Sample> {
  opaque

  claim result.size == @sample_count
  claim every at, sample in result { sample.number == @first_sample + at }

  entries = Entries.new(@entries, @sample_count).remaining() else []
  samples_from(entries, @first_sample, 0, @sample_count, turn.still, @start)
}

// The orientation of the last sample.
internal spec fn Packet.end(self) -> Orientation { @contents().last()?.orientation else @start }

// Whether this packet's numbers and its angle both carry on from another's.
internal spec fn Packet.follows(self, before: Packet) -> Bool {
  @first_sample == before.first_sample + before.sample_count
    and (@start.is_near(max_jump, before.end()) or @start.negated().is_near(max_jump, before.end()))
}

// The packet that's all of `bytes`, or none if they aren't one.
internal spec fn packet_in(bytes: [u8]) -> Packet? {
  opaque
  if bytes.size > format.max_size { return none }
  packet = Packet.read(bytes) catch _ { return none }
  if packet.size == bytes.size { packet } else { none }
}

// That packet's samples.
pub spec fn samples_in(bytes: [u8]) -> List<Sample>? {
  opaque
  packet_in(bytes)?.contents()
}

// A checkpoint's rounding leaves its squared length within 2^-29 of 1.
const length_tolerance = rotation.one >> 28
const start_slack = length_tolerance + 1

// Reads the packet at the start of `bytes`, which may go on with others. All of it is checked here,
// so that a caller never gets some of a bad packet's samples.
pub fn Packet.read(bytes: [u8]) -> Packet fails Damaged {
  claim if succeeds { format.overhead <= result.size <= bytes.size }
  claim if succeeds {
    crc.crc32(0, bytes[..result.size - 4]) == bytes.load_le32(result.size - 4)
  }

  claim never panics
  claim never allocates
  claim terminates

  if (bytes.first() else fail :truncated) != format.version { fail :not_a_packet }
  size = Int(bytes.le16(format.size_at) else fail :truncated)
  if size < format.overhead or size > format.max_size { fail :not_a_packet }
  if size > bytes.size { fail :truncated }
  end = size - format.checksum_size
  if crc.crc32(0, bytes[..end]) != bytes.load_le32(end) { fail :bad_checksum }

  first_sample = Int(bytes.load_le64(format.first_sample_at) % (1 << 40))
  sample_count = Int(bytes.load_le16(format.sample_count_at))
  if sample_count == 0 or SampleNumber.of(first_sample + sample_count - 1) is none {
    fail :malformed
  }

  start = read_checkpoint(bytes[format.checkpoint_at..format.header_size]).orientation()
  if (start.squared_length() - rotation.one).abs() > length_tolerance { fail :malformed }

  entries = bytes[format.header_size..end]
  check_entries(entries, sample_count)
  Packet { size, first_sample, sample_count, start, entries }
}

// The chord for 0.0001 degrees, less enough to allow for lengths that are a little under 1.
internal const max_jump = 1_006_113_800_000

// Whether the orientation before this packet's first turn is within 0.0001 degrees of `end`. A
// quaternion's negation is the same orientation, so either may be the one that's near.
internal fn Packet.starts_at(self, end: Orientation) -> Bool {
  @start.is_within(max_jump, end) or @start.negated().is_within(max_jump, end)
}

// Returns where the first good packet starts. To get all that follow it too, use Packet.salvage,
// since going on by each one's size can miss a good packet after damage.
pub fn Packet.find(bytes: [u8]) -> Size? {
  claim if result is some(start) { start < bytes.size and Packet.read(bytes[start..]) succeeds }

  // No good packet is passed over.
  claim every at in 0..(result else bytes.size) { Packet.read(bytes[at..]) fails }

  claim never panics
  claim never allocates
  claim terminates

  for at, byte in bytes {
    if byte != format.version { continue }
    _ = Packet.read(bytes[at..]) catch _ { continue }
    return at
  }

  none
}

// The good packets in bytes that may be damaged, which are found one at a time as a `for` asks for
// them.
pub type Salvage {
  internal readonly bytes: [u8],

  // The packet that was given last, and where the latest copy of it starts.
  internal readonly latest: Packet? = none,
  internal readonly offset: Size = 0,
}
  claim if @latest is not none { packet_at(@bytes, @offset) == @latest }

// Gives the good packets, in the order that they're stored, and passes over anything else. A loss
// shows only as a gap in the samples' numbers. A packet that's the same as the good one before it
// isn't given again, since a send can fail after its bytes have gone out, and then be repeated.
// Nothing checks that a packet follows on, so the caller has to keep each shoe's packets apart.
//
// A packet's markers and turns can spell another that was never sent. So one that starts inside a
// good packet is given only if that packet may have lost its end.
pub fn Packet.salvage(bytes: [u8]) -> Salvage { Salvage { bytes } }

pub Salvage is Iterator {
  fn next(edit self) -> Packet? {
    claim @bytes == old @bytes
    claim (old self).remaining() == if result is some(given) { [given] + @remaining() } else { [] }
    claim if result is none {
      @latest == old @latest
    } else {
      @passed() > (old self).passed() and @latest == result and result != old @latest
    }

    // No good packet is passed over, unless it's a repeat or is spelled by the one before.
    claim every at in (old self).passed()..(if result is none { @bytes.size } else { @offset }) {
      if packet_at(@bytes, at) is some(good) {
        old @latest is some(before) and (good == before or is_spelled_by(before, @bytes, at))
      }
    }

    claim never panics
    claim never allocates
    claim terminates

    while @upcoming() is some((offset, found)) {
      invariant @bytes == old @bytes and @latest == old @latest
      invariant @passed() >= (old self).passed() and @remaining() == (old self).remaining()
      invariant every at in (old self).passed()..@passed() {
        if packet_at(@bytes, at) is some(good) {
          @latest is some(before) and (good == before or is_spelled_by(before, @bytes, at))
        }
      }

      decreases @bytes.size - @passed()

      is_repeat = @latest == found
      (@offset, @latest) = (offset, found)
      if not is_repeat { return found }
    }

    none
  }
}

// Returns the next packet to take, which may be a repeat, and where it starts.
internal fn Salvage.upcoming(self) -> (Size, Packet)? {
  claim if result is some((at, found)) {
    @passed() <= at and packet_at(@bytes, at) == found and at + found.size > @end()
  }

  claim every at in @passed()..(result?.0 else @bytes.size) {
    packet_at(@bytes, at) is none or (@latest is some(before) and is_spelled_by(before, @bytes, at))
  }

  claim never panics
  claim terminates

  before = @latest else return first_ending_after(@bytes, 0, 0)
  end = @offset + before.size

  // A packet that has lost its last byte is still good if the next one starts with the same byte.
  // Then a false one could start at its end, and only the numbers can tell the two apart.
  if packet_at(@bytes, end) is some(next)
      and (next.is_expected_after(before) or packet_at(@bytes, end - 1) is none) {
    return (end, next)
  }

  // If it did lose its end, by one byte or more, the next one starts inside it.
  first_ending_after(@bytes, @offset + 1, end)
}

fn Packet.is_expected_after(self, before: Packet) -> Bool {
  self == before or @first_sample == before.first_sample + before.sample_count
}

// Returns the first good packet, starting at `from` or later, that goes past `end`.
fn first_ending_after(bytes: [u8], from: Size, end: Size) -> (Size, Packet)? {
  claim if result is some((at, found)) {
    from <= at and packet_at(bytes, at) == found and at + found.size > end
  }

  claim every at in from..(result?.0 else bytes.size) {
    if packet_at(bytes, at) is some(good) { at + good.size <= end }
  }

  for at in from..bytes.size {
    if packet_at(bytes, at) is some(found) and at + found.size > end { return (at, found) }
  }

  none
}

internal fn packet_at(bytes: [u8], at: Size) -> Packet? {
  claim if result is some(good) { format.overhead <= good.size <= bytes.size - at }
  claim never panics

  if at > bytes.size { return none }
  Packet.read(bytes[at..]) catch _ { none }
}

// Whether the good packet that's here starts inside a copy of `outer`, and either ends inside it
// too, or runs on into a good packet that starts just where `outer` ends. If it starts at the last
// byte of `outer`, that packet also has to be a repeat or have the next numbers.
internal spec fn is_spelled_by(outer: Packet, bytes: [u8], at: Size) -> Bool {
  opaque
  packet_at(bytes, at) is some(inner) and any start in 0..at {
    end = start + outer.size
    packet_at(bytes, start) == outer
      and (at + inner.size <= end
        or (at < end
          and packet_at(bytes, end) is some(next)
          and (at < end - 1
            or next == outer
            or next.first_sample == outer.first_sample + outer.sample_count)))
  }
}

// The packets that are still to come.
internal spec fn Salvage.remaining(self) -> List<Packet> {
  decreases @bytes.size - @passed()

  (offset, found) = @upcoming() else return []
  (if @latest == found { [] } else { [found] }) + @moved_to(offset, found).remaining()
}

fn read_checkpoint(bytes: [u8]) -> Checkpoint {
  require bytes.size == 16

  Checkpoint {
    w: i32.wrap(bytes.load_le32(0)),
    x: i32.wrap(bytes.load_le32(4)),
    y: i32.wrap(bytes.load_le32(8)),
    z: i32.wrap(bytes.load_le32(12)),
  }
}

fn check_entries(bytes: [u8], sample_count: SampleCount) fails Damaged {
  claim succeeds == (Entries.new(bytes, sample_count).remaining() is not none)

  var entries = Entries.new(bytes, sample_count)
  while not entries.reader.is_at_end() {
    invariant (entries.remaining() is none)
      == (Entries.new(bytes, sample_count).remaining() is none)
    decreases entries.reader.bits_left()

    if entries.read() is none { fail :malformed }
  }
}

// `index` counts samples from the start of the packet.
type Entry { index: SampleCount, contact: Contact?, turn: Turn }

type Entries {
  reader: bits.Reader,
  sample_count: SampleCount,
  samples_passed: SampleCount = 0,
  turn: Turn = turn.still,
  coarseness: Coarseness = 0,
}

fn Entries.new(bytes: [u8], sample_count: SampleCount) -> Entries {
  Entries { reader: bits.Reader.new(bytes), sample_count }
}

// The entries that are still to be read, or none if any of them is malformed.
spec fn Entries.remaining(self) -> List<Entry>? {
  decreases @reader.bits_left()

  if @reader.is_at_end() { return [] }
  var later = self
  entry = try later.read()
  [entry] + (try later.remaining())
}

// Returns none if the entry is malformed.
fn Entries.read(edit self) -> Entry? {
  claim if result is not none { @reader.bits_left() < (old self).reader.bits_left() }
  claim @sample_count == old @sample_count
  claim never panics
  claim terminates

  index = @samples_passed + (try @reader.read(format.gap_order))
  if index >= @sample_count { return none }
  @samples_passed = index + 1

  kind = try @reader.read(format.kind_order)
  contact: Contact? = match kind / 2 {
    0 => none
    1 => :landing
    2 => :takeoff
    else => return none
  }

  if kind % 2 == 0 {
    change = try read_change(edit @reader, @coarseness)
    @coarseness = change.coarseness
    @turn = try @turn.changed(change)
  }

  Entry { index, contact, turn: @turn }
}

fn read_change(edit reader: bits.Reader, previous: Coarseness) -> Change? {
  spec before = (old reader).rest()
  claim every change: Change {
    if format.change_code(previous, change).is_prefix_of(before) {
      result == change and before == format.change_code(previous, change) + reader.rest()
    }
  }

  claim if result is not none { reader.bits_left() < (old reader).bits_left() }

  coarseness = try Coarseness.of(previous + (try read_signed(edit reader, format.coarseness_order)))
  x = try read_signed(edit reader, format.steps_order)
  y = try read_signed(edit reader, format.steps_order)
  z = try read_signed(edit reader, format.steps_order)
  Change { coarseness, x, y, z }
}

fn read_signed(edit reader: bits.Reader, order: bits.Order) -> i32? {
  spec before = (old reader).rest()
  claim every number: i32 {
    if bits.signed_code(number, order).is_prefix_of(before) {
      result == number and before == bits.signed_code(number, order) + reader.rest()
    }
  }

  claim if result is not none { reader.bits_left() < (old reader).bits_left() }

  bits.unzigzag(try reader.read(order))
}

// For entries that have been checked. Returns none at their end.
fn Entries.read_checked(edit self) -> Entry? {
  proved require @remaining() is not none

  claim @remaining() is some(later) and (old self).remaining() == queue(result, later)
  claim if result is none { @remaining() == [] }
  claim @sample_count == old @sample_count
  claim never panics

  if @reader.is_at_end() { return none }
  @read() else panic("Packet.read let a malformed entry through")
}

spec fn queue(first: Entry?, later: [Entry]) -> List<Entry> {
  if first is some(entry) { [entry] + later } else { later }
}

// The samples of one packet, which are decoded one at a time as a `for` asks for them.
pub type Samples {
  first_sample: SampleNumber,
  index: SampleCount = 0,
  entries: Entries,
  upcoming: Entry?,
  turn: Turn = turn.still,
  step: Orientation = rotation.unrotated,
  orientation: Orientation,
}
  claim @index <= @entries.sample_count <= format.max_recording - @first_sample
  claim @entries.remaining() is some(later) and (@upcoming is not none or later.is_empty())
  claim @step == @turn.rotation()
  claim @orientation.slack() <= start_slack + @index * rotation.slack_per_step

// The samples that are still to come.
pub spec fn Samples.remaining(self) -> List<Sample> {
  entries = queue(@upcoming, @entries.remaining() else [])
  samples_from(entries, @first_sample, @index, @entries.sample_count, @turn, @orientation)
}

pub fn Packet.samples(self) -> Samples {
  claim result.remaining() == @contents()
  claim never panics
  claim never allocates

  var entries = Entries.new(@entries, @sample_count)
  upcoming = entries.read_checked()
  Samples { first_sample: @first_sample, entries, upcoming, orientation: @start }
}

pub Samples is Iterator {
  fn next(edit self) -> Sample? {
    claim (old self).remaining()
      == if result is some(sample) { [sample] + @remaining() } else { [] }
    claim never panics
    claim never allocates

    if @index == @entries.sample_count { return none }

    var contact: Contact? = none
    if @upcoming is some(entry) and entry.index == @index {
      (contact, @turn, @step) = (entry.contact, entry.turn, entry.turn.rotation())
      @upcoming = @entries.read_checked()
    }

    @orientation = @orientation.then(@step)
    number = @first_sample + @index
    @index += 1
    Sample { number, turn: @turn, orientation: @orientation, contact }
  }
}
