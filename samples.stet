// Decodes a packet's entries, and the samples that they stand for.

part of packet

// The samples of one packet, which are decoded one at a time as a `for` asks for them.
pub type Samples {
  first_sample: SampleNumber,
  index: SampleCount = 0,
  entries: Entries,
  upcoming: Entry?,
  turn: Turn = turn.still,
  step: Orientation = rotation.unrotated,
  orientation: Orientation,
}
  claim @index <= @entries.sample_count <= format.max_recording - @first_sample
  claim @entries.remaining() is some(later) and (@upcoming is not none or later.is_empty())
  claim @step == @turn.rotation()
  claim @orientation.slack() <= start_slack + @index * rotation.slack_per_step

// The samples that are still to come.
pub spec fn Samples.remaining(self) -> List<Sample> {
  entries = queue(@upcoming, @entries.remaining() else [])
  samples_from(entries, @first_sample, @index, @entries.sample_count, @turn, @orientation)
}

pub fn Packet.samples(self) -> Samples {
  claim result.remaining() == @contents()
  claim never panics
  claim never allocates

  var entries = Entries.new(@entries, @sample_count)
  upcoming = entries.read_checked()
  Samples { first_sample: @first_sample, entries, upcoming, orientation: @start }
}

pub Samples is Iterator {
  fn next(edit self) -> Sample? {
    claim (old self).remaining()
      == if result is some(sample) { [sample] + @remaining() } else { [] }
    claim never panics
    claim never allocates

    if @index == @entries.sample_count { return none }

    var contact: Contact? = none
    if @upcoming is some(entry) and entry.index == @index {
      (contact, @turn, @step) = (entry.contact, entry.turn, entry.turn.rotation())
      @upcoming = @entries.read_checked()
    }

    @orientation = @orientation.then(@step)
    number = @first_sample + @index
    @index += 1
    Sample { number, turn: @turn, orientation: @orientation, contact }
  }
}

// `index` counts samples from the start of the packet.
type Entry { index: SampleCount, contact: Contact?, turn: Turn }

type Entries {
  reader: bits.Reader,
  sample_count: SampleCount,
  samples_passed: SampleCount = 0,
  turn: Turn = turn.still,
  coarseness: Coarseness = 0,
}

fn Entries.new(bytes: [u8], sample_count: SampleCount) -> Entries {
  Entries { reader: bits.Reader.new(bytes), sample_count }
}

// The entries that are still to be read, or none if any of them is malformed.
spec fn Entries.remaining(self) -> List<Entry>? {
  decreases @reader.bits_left()

  if @reader.is_at_end() { return [] }
  var later = self
  entry = try later.read()
  [entry] + (try later.remaining())
}

// Returns none if the entry is malformed.
fn Entries.read(edit self) -> Entry? {
  claim if result is not none { @reader.bits_left() < (old self).reader.bits_left() }
  claim @sample_count == old @sample_count
  claim never panics
  claim terminates

  index = @samples_passed + (try @reader.read(format.gap_order))
  if index >= @sample_count { return none }
  @samples_passed = index + 1

  kind = try @reader.read(format.kind_order)
  contact: Contact? = match kind / 2 {
    0 => none
    1 => :landing
    2 => :takeoff
    else => return none
  }

  if kind % 2 == 0 {
    change = try read_change(edit @reader, @coarseness)
    @coarseness = change.coarseness
    @turn = try @turn.changed(change)
  }

  Entry { index, contact, turn: @turn }
}

fn read_change(edit reader: bits.Reader, previous: Coarseness) -> Change? {
  spec before = (old reader).rest()
  claim every change: Change {
    if format.change_code(previous, change).is_prefix_of(before) {
      result == change and before == format.change_code(previous, change) + reader.rest()
    }
  }

  claim if result is not none { reader.bits_left() < (old reader).bits_left() }

  coarseness = try Coarseness.of(previous + (try read_signed(edit reader, format.coarseness_order)))
  x = try read_signed(edit reader, format.steps_order)
  y = try read_signed(edit reader, format.steps_order)
  z = try read_signed(edit reader, format.steps_order)
  Change { coarseness, x, y, z }
}

fn read_signed(edit reader: bits.Reader, order: bits.Order) -> i32? {
  spec before = (old reader).rest()
  claim every number: i32 {
    if bits.signed_code(number, order).is_prefix_of(before) {
      result == number and before == bits.signed_code(number, order) + reader.rest()
    }
  }

  claim if result is not none { reader.bits_left() < (old reader).bits_left() }

  bits.unzigzag(try reader.read(order))
}

// For entries that have been checked. Returns none at their end.
fn Entries.read_checked(edit self) -> Entry? {
  proved require @remaining() is not none

  claim @remaining() is some(later) and (old self).remaining() == queue(result, later)
  claim if result is none { @remaining() == [] }
  claim @sample_count == old @sample_count
  claim never panics

  if @reader.is_at_end() { return none }
  @read() else panic("Packet.read let a malformed entry through")
}

spec fn queue(first: Entry?, later: [Entry]) -> List<Entry> {
  if first is some(entry) { [entry] + later } else { later }
}
