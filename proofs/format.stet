// The layout at the top of format.stet, in the words that claims use. The writer is proved to
// follow it, and the reader to get back what it describes.

part of format

// Whether `bytes` are this draft's whole packet.
pub spec fn Draft.is_written_as(self, bytes: [u8]) -> Bool {
  end = bytes.size - checksum_size
  overhead <= bytes.size <= max_size
    and @has_header(bytes, bytes.size)
    and bits.is_padded(
      bits.bits_of(bytes[header_size..end], 0, 8 * (end - header_size)),
      code_of(@log),
    )
    and bytes.load_le32(end) == crc.crc32(0, bytes[..end])
}

pub spec fn Draft.has_header(self, bytes: [u8], size: Int) -> Bool {
  bytes.size >= header_size
    and bytes[0] == version
    and bytes.load_le16(size_at) == size
    and bytes.load_le64(first_sample_at) % (1 << 40) == @first_sample
    and bytes.load_le16(sample_count_at) == @sample_count
    and i32.wrap(bytes.load_le32(checkpoint_at)) == @checkpoint.w
    and i32.wrap(bytes.load_le32(checkpoint_at + 4)) == @checkpoint.x
    and i32.wrap(bytes.load_le32(checkpoint_at + 8)) == @checkpoint.y
    and i32.wrap(bytes.load_le32(checkpoint_at + 12)) == @checkpoint.z
}

pub spec fn code_of(log: [Added]) -> [Int] { log.flat_map(added => added.code()) }

pub spec fn entry_code(
  gap: Int,
  coarseness: Coarseness,
  contact: Contact?,
  change: Change?,
) -> [Int] {
  opaque
  start = bits.code(u32.wrap(gap), gap_order)
    + bits.code(kind_of(contact) + u32(change is none), kind_order)
  if change is some(next) { start + change_code(coarseness, next) } else { start }
}

pub spec fn change_code(coarseness: Coarseness, change: Change) -> [Int] {
  bits.signed_code(i32(change.coarseness - coarseness), coarseness_order)
    + bits.signed_code(change.x, steps_order)
    + bits.signed_code(change.y, steps_order)
    + bits.signed_code(change.z, steps_order)
}

// What's known between two samples of a packet. `number` is the next one's.
pub spec data Position {
  number: Int,
  gap: Int,
  coarseness: Coarseness,
  turn: Turn,
  orientation: Orientation,
}

pub spec fn Position.at_start(number: Int, orientation: Orientation) -> Position {
  Position { number, gap: 0, coarseness: 0, turn: turn.still, orientation }
}

pub spec fn Draft.start(self) -> Position {
  Position.at_start(@first_sample, @checkpoint.orientation())
}

// The sample that comes next.
pub spec fn Position.sample(self, contact: Contact?, change: Change?) -> Sample {
  require 0 <= @number < max_recording

  next = turn_after(@turn, change) else @turn
  Sample { number: @number, turn: next, orientation: next.applied_to(@orientation), contact }
}

pub spec fn turn_after(current: Turn, change: Change?) -> Turn? {
  if change is some(next) { current.changed(next) } else { current }
}

// One call of Draft.add that found room.
pub spec data Added { before: Position, change: Change?, sample: Sample }

pub spec fn Added.has_entry(self) -> Bool { @sample.contact is not none or @change is not none }

pub spec fn Added.code(self) -> [Int] {
  if @has_entry() {
    entry_code(@before.gap, @before.coarseness, @sample.contact, @change)
  } else {
    []
  }
}

pub spec fn Added.after(self) -> Position {
  Position {
    number: @before.number + 1,
    gap: if @has_entry() { 0 } else { @before.gap + 1 },
    coarseness: @change?.coarseness else @before.coarseness,
    turn: @sample.turn,
    orientation: @sample.orientation,
  }
}

pub spec fn Added.is_valid(self) -> Bool {
  @sample.number == @before.number
    and turn_after(@before.turn, @change) == @sample.turn
    and @sample.orientation == @sample.turn.applied_to(@before.orientation)
}

// Whether each sample in a log follows on from the one before.
pub spec fn leads_to(start: Position, log: [Added], end: Position) -> Bool {
  if log.size == 0 { return start == end }
  log[0].before == start and log[0].is_valid() and leads_to(log[0].after(), log[1..], end)
}

proof fn one_more(start: Position, log: [Added], added: Added) {
  require leads_to(start, log, added.before), added.is_valid()

  claim leads_to(start, log + [added], added.after())

  if log.size > 0 { one_more(log[0].after(), log[1..], added) }
}
