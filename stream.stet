// Codes samples into one packet. It repeats the last turn while that meets a sample's limit, and
// otherwise asks steering.stet for a change.

import ./format { Checkpoint, Draft, SampleNumber, checkpoint_error, checkpoint_slack }
import ./lookahead { Lookahead, Target }
import ./rotation { Orientation }
import ./settings { Tuning }
import ./steering
import ./turn { Turn }

part proofs/stream

// The packet that's being filled, and what the turns that have been written add up to.
pub type Stream {
  pub readonly draft: Draft,
  pub readonly decoded: Orientation,
  turn: Turn = turn.still,
  step: Orientation = rotation.unrotated,
}
  claim @turn == @draft.end.turn and @step == @turn.rotation()
  claim @decoded.slack() <= slack_after(@draft.sample_count)
  claim @draft.checkpoint.orientation().slack() <= checkpoint_slack
  claim @draft.end.orientation.slack() <= checkpoint_slack + slack_after(@draft.sample_count)
  // A reader starts from the rounded header, and stays about that far from `decoded`.
  claim @draft.end.orientation.is_near(checkpoint_error + 3 * @draft.sample_count, @decoded)

// `decoded` carries on as the sum of every turn so far, and only the header is rounded. Starting
// again from the header would leave its rounding uncorrected for anyone who adds up the turns.
internal fn Stream.new(tuning: Tuning, first_sample: SampleNumber, decoded: Orientation) -> Stream {
  proved require decoded.slack() <= rotation.fresh_slack

  claim result.draft.first_sample == first_sample and result.draft.sample_count == 0
  claim result.draft.size_limit() == tuning.packet_size
  claim result.draft.checkpoint.orientation().is_near(checkpoint_error, decoded)

  Stream { draft: Draft.new(tuning.packet_size, first_sample, Checkpoint.near(decoded)), decoded }
}

// Codes the oldest sample, or returns false if the packet has no room for it.
internal inline fn Stream.add(edit self, ahead: Lookahead) -> Bool {
  require ahead.size > 0
  proved require @draft.end.number < format.max_recording
  proved require every index in 0..ahead.size { steering.is_sane(ahead.get(index)) }

  claim is_same_packet(old @draft, @draft)
  claim if result {
    has_added(old @draft, @draft, ahead.get(0))
  } else {
    was_full(old @draft, @draft)
  }

  claim if result {
    @decoded.is_within(ahead.get(0).chord, ahead.get(0).original)
  }

  target = ahead.get(0)
  repeated = @decoded.then(@step)
  if not repeated.is_within(target.chord, target.original) { return @add_with_change(ahead) }
  if not @draft.add(target.contact, none) { return false }
  proof reader_follows(old self, @turn, target)
  @decoded = repeated
  true
}

fn Stream.add_with_change(edit self, ahead: Lookahead) -> Bool {
  require ahead.size > 0
  proved require @draft.end.number < format.max_recording
  proved require every index in 0..ahead.size { steering.is_sane(ahead.get(index)) }

  claim is_same_packet(old @draft, @draft)
  claim if result {
    has_added(old @draft, @draft, ahead.get(0))
  } else {
    was_full(old @draft, @draft)
  }

  claim if result {
    @decoded.is_within(ahead.get(0).chord, ahead.get(0).original)
  }

  change = steering.choose_change(@decoded, @turn, ahead)
  if not @draft.add(ahead.get(0).contact, change) { return false }
  @turn = @turn.changed(change) else never  // Steering only chooses a change that's in range.
  @step = @turn.rotation()
  proof reader_follows(old self, @turn, ahead.get(0))
  @decoded = @decoded.then(@step)
  true
}
