// Shows that a reader's orientation stays close to the stream's copy of it.

part of stream

// A reader starts from a rounded header, which takes it at most this far from the encoder's copy of
// the decoded orientation. It's about 10^-7 degrees, and a ninth of what the settings hold back.
internal const header_error = checkpoint_error + 3 * format.max_samples

// Each packet starts with orientations whose length has been brought back to 1.
internal spec fn slack_after(steps: Int) -> Int {
  rotation.fresh_slack + steps * rotation.slack_per_step
}

spec fn is_same_packet(before: Draft, after: Draft) -> Bool {
  after.first_sample == before.first_sample
    and after.checkpoint == before.checkpoint
    and after.size_limit() == before.size_limit()
}

// Whether `after` has one more sample, which has the target's marker and is close enough to it.
internal spec fn has_added(before: Draft, after: Draft, target: Target) -> Bool {
  after.sample_count == before.sample_count + 1
    and after.samples().last() is some(sample)
    and after.samples() == before.samples() + [sample]
    and sample.number == before.end.number
    and sample.contact == target.contact
    and sample.orientation.is_near(target.chord + header_error, target.original)
}

spec fn was_full(before: Draft, after: Draft) -> Bool {
  after.sample_count == before.sample_count > 0 and after.samples() == before.samples()
}

// The reader's orientation and the encoder's copy make the same turn.
proof fn reader_follows(stream: Stream, next: Turn, target: Target) {
  require stream.draft.sample_count < format.max_samples
  require stream.decoded.then(next.rotation()).is_near(target.chord, target.original)

  was_seen = stream.draft.end.orientation
  seen = next.applied_to(was_seen)
  decoded = stream.decoded.then(next.rotation())
  apart = checkpoint_error + 3 * stream.draft.sample_count
  claim seen.slack() <= was_seen.slack() + rotation.slack_per_step
  claim seen.is_near(apart + 3, decoded)
  claim seen.is_near(target.chord + header_error, target.original)

  rotation.turn_keeps_chord(was_seen, apart, stream.decoded, next.rotation())
  rotation.chords_add(
    seen,
    apart + 3,
    decoded,
    target.chord,
    target.original,
    target.chord + header_error,
  )
}
