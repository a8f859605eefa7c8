// Defines the words that the encoder's claims use, and follows each sample from `push`, through the
// queue and into a packet.

part of encoder

// ## What a recording promises

// A sample that was pushed, and what the readings had added up to by then.
pub spec data Pushed { reading: Reading, contact: Contact?, original: Orientation }

spec fn Reading.added_to(self, sum: Orientation, tuning: Tuning) -> Orientation {
  opaque
  if sum.slack() <= rotation.max_slack { sum.then(@rotation(tuning)) } else { sum }
}

spec fn is_near_marker(tuning: Tuning, pushed: [Pushed], number: Int) -> Bool {
  any marked in 0..pushed.size {
    pushed[marked].contact is not none
      and -tuning.samples_before_contact <= number - marked <= tuning.samples_after_contact
  }
}

// The chord that a sample has to come within.
spec fn limit_of(tuning: Tuning, pushed: [Pushed], number: Int) -> Int {
  opaque
  chord = if is_near_marker(tuning, pushed, number) { tuning.contact_chord } else { tuning.chord }
  chord - settings.drift_per_sample * (number + 1)
}

// Whether these are the first samples that were pushed, each with its marker and within its limit.
internal spec fn are_faithful(samples: [Sample], tuning: Tuning, pushed: [Pushed]) -> Bool {
  opaque
  samples.size <= pushed.size and every number in 0..samples.size {
    sample = samples[number]
    limit = limit_of(tuning, pushed, number) + header_error
    sample.number == number
      and sample.contact == pushed[number].contact
      and sample.orientation.is_near(limit, pushed[number].original)
  }
}

// What a reader gets from a list of packets.
internal spec fn received(packets: [List<u8>]) -> List<Sample> {
  packets.flat_map(bytes => packet.samples_in(bytes) else [])
}

internal spec fn are_good_packets(packets: [List<u8>], tuning: Tuning) -> Bool {
  opaque
  every bytes in packets {
    bytes.size <= tuning.packet_size
      and packet.samples_in(bytes) is some(samples)
      and 1 <= samples.size <= tuning.packet_samples
  }
}

// Whether each packet follows on from the one before, as `decode` asks.
internal spec fn are_joined(packets: [List<u8>]) -> Bool {
  opaque
  every at in 1..packets.size {
    packet.packet_in(packets[at - 1]) is some(before)
      and packet.packet_in(packets[at]) is some(next)
      and next.follows(before)
  }
}

// ## What's true between two calls

spec fn Encoder.coded(self) -> List<Sample> {
  received(@sent) + if @stage == :sent { [] } else { @stream.draft.samples() }
}

// How many samples have been pushed, but not yet put in a packet.
internal spec fn Encoder.waiting(self) -> Int { @pushed.size - @coded().size }

// Whether the queue has the newest samples, each with its own marker and a limit that's tight
// enough.
spec fn is_queue_of(ahead: Lookahead, tuning: Tuning, pushed: [Pushed]) -> Bool {
  opaque
  ahead.size <= pushed.size and every index in 0..ahead.size {
    is_target_for(ahead.get(index), tuning, pushed, pushed.size - ahead.size + index)
  }
}

spec fn is_target_for(target: Target, tuning: Tuning, pushed: [Pushed], number: Int) -> Bool {
  0 <= number < pushed.size
    and target.contact == pushed[number].contact
    and target.original == pushed[number].original
    and steering.is_sane(target)
    and target.chord <= limit_of(tuning, pushed, number)
}

// Whether the window after every marker so far ends within this many more samples.
spec fn covers_windows(samples_left: Int, tuning: Tuning, pushed: [Pushed]) -> Bool {
  opaque
  samples_left <= tuning.samples_after_contact and every marked in 0..pushed.size {
    pushed[marked].contact is none
      or marked + tuning.samples_after_contact < pushed.size + max(samples_left, 0)
  }
}

// The chord that a sample has to come within if it's near a marker.
spec fn contact_limit_of(tuning: Tuning, number: Int) -> Int {
  tuning.contact_chord - settings.drift_per_sample * (number + 1)
}

// Whether those of the first samples that a later marker could reach are within the contact limit.
spec fn are_ready_for_marker(samples: [Sample], tuning: Tuning, pushed: [Pushed]) -> Bool {
  opaque
  samples.size <= pushed.size
    and every number in max(pushed.size - tuning.samples_before_contact, 0)..samples.size {
      limit = contact_limit_of(tuning, number) + header_error
      samples[number].orientation.is_near(limit, pushed[number].original)
    }
}

// Whether a queued sample is out of any later marker's reach, or has the contact limit already.
spec fn has_final_limit(ahead: Lookahead, index: Int, tuning: Tuning, sample_count: Int) -> Bool {
  0 <= index < ahead.size
    and (index < ahead.size - tuning.samples_before_contact
      or ahead.get(index).chord <= contact_limit_of(tuning, sample_count - 1))
}

spec fn has_lost_oldest(before: Lookahead, after: Lookahead) -> Bool {
  after.size == before.size - 1
    and every index in 0..after.size { after.get(index) == before.get(index + 1) }
}

// Whether a packet with this header would follow on from the last that was sent.
spec fn comes_next(first_sample: Int, checkpoint: Checkpoint, sent: [List<u8>]) -> Bool {
  opaque
  bytes = sent.last() else return true
  packet.packet_in(bytes) is some(before)
    and first_sample == before.first_sample + before.sample_count
    and checkpoint.orientation().is_near(packet.max_jump, before.end())
}

// Whether the last packet that was sent is this one.
spec fn is_last_of(draft: Draft, sent: [List<u8>]) -> Bool {
  opaque
  sent.last() is some(bytes)
    and packet.packet_in(bytes) is some(sealed)
    and sealed.first_sample == draft.first_sample
    and sealed.sample_count == draft.sample_count
    and sealed.end() == draft.end.orientation
}

// ## Lemmas

proof fn queue_is_tightened(before: Lookahead, after: Lookahead, tuning: Tuning, pushed: [Pushed]) {
  tight = contact_limit_of(tuning, pushed.size - 1)

  require is_queue_of(before, tuning, pushed), after.size == before.size, tight >= 0
  require every index in 0..before.size {
    (was, now) = (before.get(index), after.get(index))
    is_tightened = index >= before.size - tuning.samples_before_contact
    now.contact == was.contact
      and now.original == was.original
      and now.chord == if is_tightened { tight } else { was.chord }
  }

  claim is_queue_of(after, tuning, pushed)
}

proof fn window_moves_on(
  before: Int,
  after: Int,
  tuning: Tuning,
  pushed: [Pushed],
  newest: Pushed,
) {
  require covers_windows(before, tuning, pushed)
  require after
    == if newest.contact is not none {
      tuning.samples_after_contact
    } else if before > 0 {
      before - 1
    } else {
      before
    }

  drift = settings.drift_per_sample * (pushed.size + 1)
  is_tight = newest.contact is not none or before > 0
  claim covers_windows(after, tuning, pushed + [newest])
  claim limit_of(tuning, pushed + [newest], pushed.size)
    >= (if is_tight { tuning.contact_chord } else { tuning.chord }) - drift
}

proof fn queue_grows(
  before: Lookahead,
  after: Lookahead,
  tuning: Tuning,
  pushed: [Pushed],
  newest: Pushed,
) {
  tight = tuning.contact_chord - settings.drift_per_sample * (pushed.size + 1)

  require is_queue_of(before, tuning, pushed), after.size == before.size + 1, tight >= 0
  require is_target_for(after.get(before.size), tuning, pushed + [newest], pushed.size)
  require every index in 0..before.size {
    was = before.get(index)
    is_tightened =
      newest.contact is not none and index >= before.size - tuning.samples_before_contact
    now = after.get(index)
    now.contact == was.contact
      and now.original == was.original
      and now.chord == if is_tightened { tight } else { was.chord }
  }

  claim is_queue_of(after, tuning, pushed + [newest])
}

proof fn coded_stay_faithful(coded: [Sample], tuning: Tuning, pushed: [Pushed], newest: Pushed) {
  require are_faithful(coded, tuning, pushed)
  require are_ready_for_marker(coded, tuning, pushed)

  claim are_faithful(coded, tuning, pushed + [newest])
  claim are_ready_for_marker(coded, tuning, pushed + [newest])

  // A new marker changes a sample's limit only to the contact limit, and only within its reach.
  prove every number in 0..coded.size {
    limit = limit_of(tuning, pushed + [newest], number)
    limit == limit_of(tuning, pushed, number)
      or (limit == contact_limit_of(tuning, number)
        and number >= pushed.size - tuning.samples_before_contact)
  }
}

proof fn one_more_is_faithful(
  earlier: [Sample],
  before: Draft,
  after: Draft,
  target: Target,
  tuning: Tuning,
  pushed: [Pushed],
) {
  require are_faithful(earlier + before.samples(), tuning, pushed)
  require earlier.size + before.samples().size == before.end.number
  require is_target_for(target, tuning, pushed, before.end.number), has_added(before, after, target)

  claim are_faithful(earlier + after.samples(), tuning, pushed)

  if after.samples().last() is some(sample) {
    limit = limit_of(tuning, pushed, sample.number) + header_error
    rotation.looser_chord(sample.orientation, target.chord + header_error, target.original, limit)
  }
}

proof fn one_more_is_ready(
  earlier: [Sample],
  before: Draft,
  after: Draft,
  target: Target,
  tuning: Tuning,
  pushed: [Pushed],
) {
  number = before.end.number
  tight = contact_limit_of(tuning, number)

  require are_ready_for_marker(earlier + before.samples(), tuning, pushed)
  require earlier.size + before.samples().size == number
  require is_target_for(target, tuning, pushed, number), has_added(before, after, target)
  require number < pushed.size - tuning.samples_before_contact or target.chord <= tight

  claim are_ready_for_marker(earlier + after.samples(), tuning, pushed)

  if after.samples().last() is some(sample) and target.chord <= tight {
    limit = tight + header_error
    rotation.looser_chord(sample.orientation, target.chord + header_error, target.original, limit)
  }
}

proof fn packet_is_received(sent: [List<u8>], bytes: [u8], draft: Draft, tuning: Tuning) {
  require are_good_packets(sent, tuning),
    bytes.size <= tuning.packet_size,
    draft.is_written_as(bytes)
  require 1 <= draft.sample_count <= tuning.packet_samples
  require draft.checkpoint.orientation().slack() <= checkpoint_slack

  claim are_good_packets(sent + [bytes], tuning)
  claim received(sent + [bytes]) == received(sent) + draft.samples()

  packet.reads_back(draft, bytes, bytes.size)
}

proof fn packet_is_joined(sent: [List<u8>], bytes: [u8], draft: Draft) {
  require are_joined(sent), comes_next(draft.first_sample, draft.checkpoint, sent)
  require draft.is_written_as(bytes), draft.sample_count > 0
  require draft.checkpoint.orientation().slack() <= checkpoint_slack

  claim are_joined(sent + [bytes]) and is_last_of(draft, sent + [bytes])

  packet.reads_back(draft, bytes, bytes.size)
}

// The way from the next header to a reader's last sample undoes that header's rounding and the
// mending of its length, and then adds the rounding of the header before.
proof fn header_is_near_end(stream: Stream, header: Orientation) {
  require header.is_near(checkpoint_error, stream.decoded.normalized())

  end = stream.draft.end.orientation
  claim header.is_near(packet.max_jump, end)

  (decoded, mended) = (stream.decoded, stream.decoded.normalized())
  rotation.chords_add(header, checkpoint_error, mended, 2 * decoded.slack() + 16, decoded, 1 << 35)
  apart = checkpoint_error + 3 * stream.draft.sample_count
  rotation.chords_add(header, 1 << 35, decoded, apart, end, packet.max_jump)
}
