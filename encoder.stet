// Turns gyroscope readings into packets. It follows two orientations: the original, which the
// readings add up to, and the one that the decoder will work out from what has been written.

import ./format { Checkpoint, Contact, Draft, Sample, SampleNumber }
import ./lookahead { Lookahead, Target }
import ./rotation { Orientation }
import ./settings { BadSetting, Settings, Tuning }
import ./steering
import ./turn { Change, Turn }

part proofs/encoder

// The gyroscope's raw counts about its own three axes.
pub data Reading { x: i16, y: i16, z: i16 }

inline fn Reading.rotation(self, tuning: Tuning) -> Orientation {
  Orientation.of_turn(tuning.half_angle(@x), tuning.half_angle(@y), tuning.half_angle(@z))
}

pub type Encoder {
  tuning: Tuning,
  original: Orientation = rotation.unrotated,
  ahead: Lookahead = Lookahead.new(),
  sample_count: Int where 0 <= it <= format.max_recording = 0,
  tight_samples_left: Int = 0,
  stream: Stream,
  pub readonly is_finished: Bool = false,
  has_sent_last: Bool = false,
  pushed: ProofOnly<List<Pushed>> = proof_only([]),
}
  // A sample keeps its marker for as long as it's queued, and has the limit that it should.
  claim @pushed.size == @sample_count and is_queue_of(@ahead, @tuning, @pushed)
  claim covers_windows(@tight_samples_left, @tuning, @pushed)
  claim @stream.draft.end.number + @ahead.size == @sample_count
  claim @original.slack() <= slack_after(@stream.draft.sample_count + @ahead.size)

// A sample that was pushed, and what the readings had added up to by then.
pub spec data Pushed { reading: Reading, contact: Contact?, original: Orientation }

spec fn is_near_marker(tuning: Tuning, pushed: [Pushed], number: Int) -> Bool {
  any marked in 0..pushed.size {
    pushed[marked].contact is not none
      and -tuning.samples_before_contact <= number - marked <= tuning.samples_after_contact
  }
}

// The chord that a sample has to come within.
spec fn limit_of(tuning: Tuning, pushed: [Pushed], number: Int) -> Int {
  opaque
  chord = if is_near_marker(tuning, pushed, number) { tuning.contact_chord } else { tuning.chord }
  chord - settings.drift_per_sample * (number + 1)
}

// Each packet starts with orientations whose length has been brought back to 1.
spec fn slack_after(steps: Int) -> Int { rotation.fresh_slack + steps * rotation.slack_per_step }

pub fn Encoder.new(settings: Settings) -> Encoder fails BadSetting {
  tuning = Tuning.of_settings(settings)
  Encoder { tuning, stream: Stream.new(tuning, 0, rotation.unrotated) }
}

// Records the next sample, and passes `send` a packet if one has filled up. The packet's bytes last
// only for that call.
//
// If `send` fails, the sample hasn't been recorded and the packet isn't lost, so the same call can
// be tried again.
pub fn Encoder.push<E>(edit self, reading: Reading, contact: Contact?, send: fn([u8]) fails E)
    fails E {
  require not @is_finished, @sample_count < format.max_recording

  claim if fails { @original == old @original and identical(@ahead, old @ahead) }

  // The marker is queued with its own sample, which gets the contact limit, as do those before it.
  claim if succeeds {
    @ahead.size > 0 and @ahead.get(@ahead.size - 1).contact == contact
  }

  claim if succeeds and contact is not none {
    every index in max(@ahead.size - 1 - @tuning.samples_before_contact, 0)..@ahead.size {
      @ahead.get(index).chord == @tuning.contact_chord - settings.drift_per_sample * @sample_count
    }
  }

  if @ahead.size == lookahead.capacity { @code_oldest(send) }
  @queue(reading, contact)
}

inline fn Encoder.queue(edit self, reading: Reading, contact: Contact?) {
  require @ahead.size < lookahead.capacity, @sample_count < format.max_recording

  claim @pushed == old @pushed + [Pushed { reading, contact, original: @original }]
  claim @original == (old @original).then(reading.rotation(@tuning))

  @original = @original.then(reading.rotation(@tuning))
  @sample_count += 1

  drift = settings.drift_per_sample * @sample_count
  var chord = @tuning.contact_chord - drift
  if contact is not none {
    @ahead.limit_newest(@tuning.samples_before_contact, chord)
    @tight_samples_left = @tuning.samples_after_contact
  } else if @tight_samples_left > 0 {
    @tight_samples_left -= 1
  } else {
    chord = @tuning.chord - drift
  }

  @ahead.push(Target { original: @original, chord, contact })

  spec newest = Pushed { reading, contact, original: @original }
  proof {
    window_moves_on(old @tight_samples_left, @tight_samples_left, @tuning, @pushed, newest)
    queue_grows(old @ahead, @ahead, @tuning, @pushed, newest)
  }

  @pushed = proof_only(@pushed + [newest])
}

// Ends the recording, and passes `send` the packets for the samples that were being held back. If
// `send` fails, calling this again carries on with the same packet.
pub fn Encoder.finish<E>(edit self, send: fn([u8]) fails E) fails E {
  @is_finished = true
  while @ahead.size > 0 {
    decreases @ahead.size

    @code_oldest(send)
  }

  if not @has_sent_last and @stream.draft.sample_count > 0 { @stream.draft.seal(send) }
  @has_sent_last = true
}

inline fn Encoder.code_oldest<E>(edit self, send: fn([u8]) fails E) fails E {
  require @ahead.size > 0

  // A sample leaves the queue only once the turns that were written have come within its limit.
  spec oldest = old @ahead.get(0)
  claim if succeeds { @stream.decoded.is_within(oldest.chord, oldest.original) }
  claim if succeeds { @ahead.size == old @ahead.size - 1 } else { identical(@ahead, old @ahead) }

  if @try_oldest() { return }
  @stream.draft.seal(send)
  @start_packet()
  if not @try_oldest() { never }
}

// Codes the oldest sample, or returns false if the packet has no room for it.
inline fn Encoder.try_oldest(edit self) -> Bool {
  require @ahead.size > 0

  spec oldest = old @ahead.get(0)
  claim if result { @stream.decoded.is_within(oldest.chord, oldest.original) }
  claim if result { @ahead.size == old @ahead.size - 1 } else { identical(@ahead, old @ahead) }
  claim result or @stream.draft.sample_count == old @stream.draft.sample_count > 0

  proof oldest_is_next(@ahead, @tuning, @pushed)
  is_full = @stream.draft.sample_count == @tuning.packet_samples
  if is_full or not @stream.add(@ahead) { return false }
  @ahead.drop_oldest()
  proof queue_shrinks(old @ahead, @ahead, @tuning, @pushed)
  true
}

fn Encoder.start_packet(edit self) {
  require @ahead.size > 0

  claim @stream.draft.sample_count == 0

  // Left alone for years, the two lengths could drift far enough apart to use up a small limit.
  @original = @original.normalized()
  next = @stream.draft.first_sample + @stream.draft.sample_count
  @stream = Stream.new(@tuning, next, @stream.decoded.normalized())
}

// The packet that's being filled, and what the turns that have been written add up to.
type Stream {
  draft: Draft,
  decoded: Orientation,
  turn: Turn = turn.still,
  step: Orientation = rotation.unrotated,
}
  claim @turn == @draft.end.turn and @step == @turn.rotation()
  claim @decoded.slack() <= slack_after(@draft.sample_count)
  claim @draft.checkpoint.orientation().slack() <= 3 << 30
  claim @draft.end.orientation.slack() <= (3 << 30) + slack_after(@draft.sample_count)
  // A reader starts from the rounded header, and stays about that far from `decoded`.
  claim @draft.end.orientation.is_near((1 << 30) + 3 * @draft.sample_count, @decoded)

// The most that this comes to, which is about 10^-7 degrees.
const header_error = (1 << 30) + 3 * format.max_samples

// Whether a sample that's read from a packet has the right marker, and is close enough.
spec fn meets(sample: Sample, target: Target) -> Bool {
  sample.contact == target.contact
    and sample.orientation.is_near(target.chord + header_error, target.original)
}

// Whether `after` has one more sample than `before`, which meets the target.
spec fn has_added(before: Draft, after: Draft, target: Target) -> Bool {
  after.samples().last() is some(sample)
    and after.samples() == before.samples() + [sample]
    and sample.number == before.end.number
    and meets(sample, target)
}

// `decoded` carries on as the sum of every turn so far, and only the header is rounded. Starting
// again from the header would leave its rounding uncorrected for anyone who adds up the turns.
fn Stream.new(tuning: Tuning, first_sample: SampleNumber, decoded: Orientation) -> Stream {
  proved require decoded.slack() <= rotation.fresh_slack

  claim result.draft.first_sample == first_sample and result.draft.sample_count == 0

  Stream { draft: Draft.new(tuning.packet_size, first_sample, Checkpoint.near(decoded)), decoded }
}

// Codes the oldest sample, or returns false if the packet has no room for it.
inline fn Stream.add(edit self, ahead: Lookahead) -> Bool {
  require ahead.size > 0
  proved require @draft.end.number < format.max_recording, ahead.get(0).chord >= 0

  claim @draft.sample_count == old @draft.sample_count + Int(result)
  claim @draft.first_sample == old @draft.first_sample
  claim result or @draft.sample_count > 0
  claim if result {
    has_added(old @draft, @draft, ahead.get(0))
  } else {
    @draft.samples() == (old @draft).samples()
  }

  claim @draft.size_limit() == (old @draft).size_limit()

  claim if result {
    @decoded.is_within(ahead.get(0).chord, ahead.get(0).original)
  }

  target = ahead.get(0)
  repeated = @decoded.then(@step)
  if not repeated.is_within(target.chord, target.original) { return @add_with_change(ahead) }
  if not @draft.add(target.contact, none) { return false }
  proof reader_follows(
    (old @draft).end.orientation,
    old @draft.sample_count,
    @decoded,
    @turn,
    target,
  )
  @decoded = repeated
  true
}

fn Stream.add_with_change(edit self, ahead: Lookahead) -> Bool {
  require ahead.size > 0
  proved require @draft.end.number < format.max_recording, ahead.get(0).chord >= 0

  claim @draft.sample_count == old @draft.sample_count + Int(result)
  claim @draft.first_sample == old @draft.first_sample
  claim result or @draft.sample_count > 0
  claim if result {
    has_added(old @draft, @draft, ahead.get(0))
  } else {
    @draft.samples() == (old @draft).samples()
  }

  claim @draft.size_limit() == (old @draft).size_limit()

  claim if result {
    @decoded.is_within(ahead.get(0).chord, ahead.get(0).original)
  }

  change = steering.choose_change(@decoded, @turn, ahead)
  if not @draft.add(ahead.get(0).contact, change) { return false }
  @turn = @turn.changed(change) else never
  @step = @turn.rotation()
  proof reader_follows(
    (old @draft).end.orientation,
    old @draft.sample_count,
    @decoded,
    @turn,
    ahead.get(0),
  )
  @decoded = @decoded.then(@step)
  true
}
