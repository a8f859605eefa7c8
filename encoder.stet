// Turns gyroscope readings into packets. It follows two orientations: the original, which the
// readings add up to, and the one that the decoder will work out from what has been written.

import ./format { Checkpoint, Contact, Draft, Sample, checkpoint_error, checkpoint_slack }
import ./lookahead { Lookahead, Target }
import ./packet
import ./rotation { Orientation }
import ./settings { BadSetting, Settings, Tuning }
import ./steering
import ./stream { Stream, has_added, header_error, slack_after }

part proofs/encoder

// The gyroscope's raw counts about its own three axes.
pub data Reading { x: i16, y: i16, z: i16 }

type PushCount = Int where 0 <= it <= format.max_recording

// How far the newest packet has got. It's closed as soon as `send` is given it, and takes no more
// samples, since a send can fail after its bytes have gone out.
type Stage = filling | closed | sent

pub type Encoder {
  internal readonly tuning: Tuning,
  original: Orientation = rotation.unrotated,
  ahead: Lookahead = Lookahead.new(),
  sample_count: PushCount = 0,
  tight_samples_left: Int = 0,
  stream: Stream,
  stage: Stage = :filling,
  pub readonly is_finished: Bool = false,

  // For proofs, these are all the samples that were pushed, and all the packets that were sent.
  internal readonly pushed: ProofOnly<List<Pushed>> = proof_only([]),
  internal readonly sent: ProofOnly<List<List<u8>>> = proof_only([]),
}
  // Every sample that has left the queue is in a packet, which gives it back faithfully.
  claim are_good_packets(@sent, @tuning)
  claim are_faithful(@coded(), @tuning, @pushed) and @coded().size == @stream.draft.end.number
  claim @stream.draft.size_limit() == @tuning.packet_size
  claim @stream.draft.sample_count <= @tuning.packet_samples
  claim @stage == :filling or @stream.draft.sample_count > 0

  // Each packet starts where the one before it ended, and so will the one that's being filled.
  claim are_joined(@sent)
  claim if @stage == :sent {
    is_last_of(@stream.draft, @sent)
  } else {
    comes_next(@stream.draft.first_sample, @stream.draft.checkpoint, @sent)
  }

  // A sample that leaves while a marker could still tighten its limit is within the contact limit.
  claim @is_finished or are_ready_for_marker(@coded(), @tuning, @pushed)

  // A sample keeps its marker for as long as it's queued, and has the limit that it should.
  claim @pushed.size == @sample_count and is_queue_of(@ahead, @tuning, @pushed)
  claim covers_windows(@tight_samples_left, @tuning, @pushed)
  claim @stream.draft.end.number + @ahead.size == @sample_count
  claim @original.slack() <= slack_after(@stream.draft.sample_count + @ahead.size)

pub fn Encoder.new(settings: Settings) -> Encoder fails BadSetting {
  claim if Tuning.of_settings(settings) returns checked { succeeds and result.tuning == checked }
  claim if succeeds {
    result.pushed == [] and result.sent == [] and not result.is_finished
  }

  // The sum of the readings starts from no rotation, and `push` says how it goes on.
  claim if succeeds { result.original == rotation.unrotated }

  tuning = Tuning.of_settings(settings)
  Encoder { tuning, stream: Stream.new(tuning, 0, rotation.unrotated) }
}

// Records the next sample. It passes `send` a packet only if it needs room, when 256 samples are
// waiting beyond one that's full or that failed to send. The bytes last only for that call.
//
// If `send` fails, the sample hasn't been recorded and the packet isn't lost, so the same call can
// be tried again. That sends the same bytes.
pub fn Encoder.push<E>(edit self, reading: Reading, contact: Contact?, send: fn([u8]) fails E)
    fails E {
  require not @is_finished, @sample_count < format.max_recording

  claim if fails { @original == old @original and identical(@ahead, old @ahead) }

  // While there's room, it doesn't need the link.
  claim if (old self).waiting() < 256 { succeeds and @sent == old @sent }

  // A call that fails records nothing, and one that succeeds records just this sample.
  claim @pushed
    == if succeeds {
      old @pushed + [Pushed { reading, contact, original: @original }]
    } else {
      old @pushed
    }

  // The reading is added to the sum so far, whose length a new packet first brings back to 1.
  claim if succeeds {
    @original == reading.added_to(old @original, @tuning)
      or @original == reading.added_to((old @original).normalized(), @tuning)
  }

  claim @tuning == old @tuning and not @is_finished

  // The marker is queued with its own sample, which gets the contact limit, as do those before it.
  claim if succeeds {
    @ahead.size > 0 and @ahead.get(@ahead.size - 1).contact == contact
  }

  claim if succeeds and contact is not none {
    every index in max(@ahead.size - 1 - @tuning.samples_before_contact, 0)..@ahead.size {
      @ahead.get(index).chord == @tuning.contact_chord - settings.drift_per_sample * @sample_count
    }
  }

  if @ahead.size == lookahead.capacity { @code_oldest(send) }
  @queue(reading, contact)
}

// Passes `send` the packets for every sample that hasn't been sent, and lets the recording go on.
// If `send` fails, no sample is lost, and whichever call sends next starts with the same packet.
// After `finish`, this is the same as finishing again.
pub fn Encoder.flush<E>(edit self, send: fn([u8]) fails E) fails E {
  claim @is_finished == old @is_finished and @pushed == old @pushed and @tuning == old @tuning
  claim are_good_packets(@sent, @tuning) and are_joined(@sent)

  // Every sample has been sent.
  claim if succeeds {
    received(@sent).size == @pushed.size and are_faithful(received(@sent), @tuning, @pushed)
  }

  // The next sample may have a marker, and by then it would be too late to tighten these.
  if not @is_finished {
    tighten_before_marker(edit @ahead, @tuning, @sample_count)
    proof queue_is_tightened(old @ahead, @ahead, @tuning, @pushed)
  }

  while @ahead.size > 0 {
    invariant @is_finished
      or every index in 0..@ahead.size { has_final_limit(@ahead, index, @tuning, @sample_count) }
    decreases @ahead.size

    @code_oldest(send)
  }

  @send_packet(send)
}

// Ends the recording, and passes `send` the packets for the samples that were being held back. If
// `send` fails, calling this again carries on with the same packet.
pub fn Encoder.finish<E>(edit self, send: fn([u8]) fails E) fails E {
  claim @is_finished and @pushed == old @pushed and @tuning == old @tuning
  claim are_good_packets(@sent, @tuning) and are_joined(@sent)

  // Every sample has been sent.
  claim if succeeds {
    received(@sent).size == @pushed.size and are_faithful(received(@sent), @tuning, @pushed)
  }

  @is_finished = true
  @flush(send)
}

// ## Into the queue

// Adds the reading to the original orientation, and queues that with the limit that it has so far.
inline fn Encoder.queue(edit self, reading: Reading, contact: Contact?) {
  require @ahead.size < lookahead.capacity, @sample_count < format.max_recording
  proved require not @is_finished

  claim @pushed == old @pushed + [Pushed { reading, contact, original: @original }]
  claim @original == reading.added_to(old @original, @tuning)
  claim @tuning == old @tuning and @sent == old @sent and not @is_finished
  claim @ahead.size > 0 and @ahead.get(@ahead.size - 1).contact == contact
  claim if contact is not none {
    every index in max(@ahead.size - 1 - @tuning.samples_before_contact, 0)..@ahead.size {
      @ahead.get(index).chord == @tuning.contact_chord - settings.drift_per_sample * @sample_count
    }
  }

  @original = @original.then(reading.rotation(@tuning))
  @sample_count += 1

  is_near_contact = contact is not none or @tight_samples_left > 0
  if contact is not none {
    tighten_before_marker(edit @ahead, @tuning, @sample_count)
    @tight_samples_left = @tuning.samples_after_contact
  } else if is_near_contact {
    @tight_samples_left -= 1
  }

  limit = if is_near_contact { @tuning.contact_chord } else { @tuning.chord }
  @ahead.push(Target { original: @original, chord: less_drift(limit, @sample_count), contact })

  spec newest = Pushed { reading, contact, original: @original }
  proof {
    window_moves_on(old @tight_samples_left, @tight_samples_left, @tuning, @pushed, newest)
    coded_stay_faithful((old self).coded(), @tuning, @pushed, newest)
    queue_grows(old @ahead, @ahead, @tuning, @pushed, newest)
  }

  @pushed = proof_only(@pushed + [newest])
}

inline fn Reading.rotation(self, tuning: Tuning) -> Orientation {
  claim result.slack() <= rotation.step_slack
  claim never panics

  Orientation.of_turn(tuning.half_angle(@x), tuning.half_angle(@y), tuning.half_angle(@z))
}

// Gives the contact limit to the queued samples that a marker on the next one would reach.
inline fn tighten_before_marker(edit ahead: Lookahead, tuning: Tuning, sample_count: PushCount) {
  ahead.limit_newest(tuning.samples_before_contact, less_drift(tuning.contact_chord, sample_count))
}

// What's left of a limit, after allowing for the rounding in a sum of this many readings.
inline fn less_drift(limit: settings.Chord, sample_count: PushCount) -> rotation.Component {
  limit - settings.drift_per_sample * sample_count
}

// ## From the queue into packets

// Codes the oldest sample. If the newest packet can't take it, that's sent and another is started.
inline fn Encoder.code_oldest<E>(edit self, send: fn([u8]) fails E) fails E {
  require @ahead.size > 0
  proved require @is_finished or has_final_limit(@ahead, 0, @tuning, @sample_count)

  // A sample leaves the queue only once the turns that were written have come within its limit.
  spec oldest = old @ahead.get(0)
  claim if succeeds { @stream.decoded.is_within(oldest.chord, oldest.original) }
  claim if succeeds { has_lost_oldest(old @ahead, @ahead) } else { identical(@ahead, old @ahead) }
  claim @original == old @original or (succeeds and @original == (old @original).normalized())

  if @try_oldest() { return }
  @send_packet(send)
  @start_packet()
  if not @try_oldest() { never }  // A new packet is open, and has room for any one sample.
}

// Codes the oldest sample, or returns false if the packet is closed or has no room for it.
inline fn Encoder.try_oldest(edit self) -> Bool {
  require @ahead.size > 0
  proved require @is_finished or has_final_limit(@ahead, 0, @tuning, @sample_count)

  spec oldest = old @ahead.get(0)
  claim if result { @stream.decoded.is_within(oldest.chord, oldest.original) }
  claim if result { has_lost_oldest(old @ahead, @ahead) } else { identical(@ahead, old @ahead) }
  claim result or @stream.draft.sample_count == old @stream.draft.sample_count > 0

  is_full = @stream.draft.sample_count == @tuning.packet_samples
  if @stage != :filling or is_full or not @stream.add(@ahead) { return false }
  @ahead.drop_oldest()
  proof {
    one_more_is_faithful(
      received(@sent),
      old @stream.draft,
      @stream.draft,
      oldest,
      @tuning,
      @pushed,
    )
    if not @is_finished {
      one_more_is_ready(received(@sent), old @stream.draft, @stream.draft, oldest, @tuning, @pushed)
    }
  }

  true
}

// Sends the newest packet, unless it's empty or has been sent already.
inline fn Encoder.send_packet<E>(edit self, send: fn([u8]) fails E) fails E {
  if @stage == :sent or @stream.draft.sample_count == 0 { return }
  @stage = :closed
  bytes = @stream.draft.seal(send)
  proof packet_is_received(@sent, bytes, @stream.draft, @tuning)
  proof packet_is_joined(@sent, bytes, @stream.draft)
  @sent = proof_only(@sent + [bytes])
  @stage = :sent
}

// A packet isn't started until it has a sample to take, since there may never be another.
fn Encoder.start_packet(edit self) {
  require @ahead.size > 0
  proved require @stage == :sent

  claim @stream.draft.sample_count == 0 and @stage == :filling and @sent == old @sent
  claim @original == (old @original).normalized()

  // Left alone for years, the two lengths could drift far enough apart to use up a small limit.
  @original = @original.normalized()
  next = @stream.draft.first_sample + @stream.draft.sample_count
  @stream = Stream.new(@tuning, next, @stream.decoded.normalized())
  @stage = :filling
  proof header_is_near_end(old @stream, @stream.draft.checkpoint.orientation())
}
