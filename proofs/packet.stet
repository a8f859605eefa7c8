// Shows that the reader gets back what a draft was given.

part of packet

// A packet that a draft wrote is accepted whatever follows it, and has just that draft's samples.
pub proof fn reads_back(draft: format.Draft, bytes: [u8], size: Size) {
  require size <= bytes.size <= Size.max_items(),
    draft.is_written_as(bytes[..size]),
    draft.sample_count > 0
  require draft.checkpoint.orientation().slack() < length_tolerance

  claim Packet.read(bytes) returns packet
    and packet.size == size
    and packet.first_sample == draft.first_sample
    and packet.sample_count == draft.sample_count
    and packet.start == draft.checkpoint.orientation()
    and packet.contents() == draft.samples()

  end = size - format.checksum_size
  prove draft.has_header(bytes, size)
  prove bytes.load_le32(end) == crc.crc32(0, bytes[..end])
  prove read_checkpoint(bytes[format.checkpoint_at..format.header_size]) == draft.checkpoint
  entries = Entries.new(bytes[format.header_size..end], draft.sample_count)
  log_reads_back(entries, draft.first_sample, draft.start(), draft.log, draft.end)
}

pub proof fn later_bytes_are_ignored(alone: [u8], bytes: [u8]) {
  require packet_in(alone) is not none, alone.is_prefix_of(bytes), bytes.size <= Size.max_items()

  claim Packet.read(bytes) returns packet and packet_in(alone) == packet
  claim packet_in(alone)?.size == alone.size
}

// A packet's samples from `index` on, given its entries from there.
spec fn samples_from(
  entries: [Entry],
  first_sample: SampleNumber,
  index: Int,
  count: Int,
  current: Turn,
  from: Orientation,
) -> List<Sample> {
  decreases count - index

  claim if 0 <= index <= count <= format.max_recording - first_sample {
    result.size == count - index
      and every at, sample in result { sample.number == first_sample + index + at }
  }

  if not (0 <= index < count <= format.max_recording - first_sample) { return [] }
  has_entry = entries.size > 0 and entries[0].index == index
  next = if has_entry { entries[0].turn } else { current }
  contact = if has_entry { entries[0].contact } else { none }
  later = if has_entry { entries[1..] } else { entries }
  orientation = next.applied_to(from)
  [Sample { number: first_sample + index, turn: next, orientation, contact }]
    + samples_from(later, first_sample, index + 1, count, next, orientation)
}

// Whether the reader has read just the entries before this position.
spec fn Entries.is_at(self, first_sample: Int, position: format.Position) -> Bool {
  position.gap >= 0
    and position.number == first_sample + @samples_passed + position.gap
    and position.coarseness == @coarseness
    and position.turn == @turn
}

spec fn Entries.next_entry(self) -> Entry? {
  var later = self
  later.read()
}

spec fn Entries.after_next(self) -> Entries {
  var later = self
  _ = later.read()
  later
}

proof fn entry_reads_back(entries: Entries, first_sample: SampleNumber, added: format.Added) {
  require added.is_valid(), added.has_entry(), entries.is_at(first_sample, added.before)
  require added.before.number < first_sample + entries.sample_count
  require added.code().is_prefix_of(entries.reader.rest())

  later = entries.after_next()
  claim not entries.reader.is_at_end()
  claim entries.next_entry() is some(entry)
    and first_sample + entry.index == added.sample.number
    and entry.turn == added.sample.turn
    and entry.contact == added.sample.contact
  claim later.is_at(first_sample, added.after()) and later.sample_count == entries.sample_count
  claim entries.reader.rest() == added.code() + later.reader.rest()

  unfold format.entry_code
}

proof fn log_reads_back(
  entries: Entries,
  first_sample: SampleNumber,
  start: format.Position,
  log: [format.Added],
  end: format.Position,
) {
  require format.leads_to(start, log, end), entries.is_at(first_sample, start)
  require start.number + log.size == first_sample + entries.sample_count <= format.max_recording
  require bits.is_padded(entries.reader.rest(), format.code_of(log))
  decreases log.size

  index = start.number - first_sample
  claim entries.remaining() is some(list)
    and (list.size == 0 or list[0].index >= index)
    and samples_from(list, first_sample, index, entries.sample_count, start.turn, start.orientation)
      == log.map(added => added.sample)

  if log.size == 0 { return }
  first = log[0]
  prove format.code_of(log) == first.code() + format.code_of(log[1..])
  if first.has_entry() {
    entry_reads_back(entries, first_sample, first)
    log_reads_back(entries.after_next(), first_sample, first.after(), log[1..], end)
  } else {
    log_reads_back(entries, first_sample, first.after(), log[1..], end)
  }
}
