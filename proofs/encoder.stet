// Follows each sample from `push`, through the queue.

part of encoder

// Whether the queue has the newest samples, each with its own marker and a limit that's tight
// enough.
spec fn is_queue_of(ahead: Lookahead, tuning: Tuning, pushed: [Pushed]) -> Bool {
  opaque
  ahead.size <= pushed.size and every index in 0..ahead.size {
    is_target_for(ahead.get(index), tuning, pushed, pushed.size - ahead.size + index)
  }
}

spec fn is_target_for(target: Target, tuning: Tuning, pushed: [Pushed], number: Int) -> Bool {
  0 <= number < pushed.size
    and target.contact == pushed[number].contact
    and target.original == pushed[number].original
    and 0 <= target.chord <= limit_of(tuning, pushed, number)
}

// Whether the window after every marker so far ends within this many more samples.
spec fn covers_windows(samples_left: Int, tuning: Tuning, pushed: [Pushed]) -> Bool {
  opaque
  samples_left <= tuning.samples_after_contact and every marked in 0..pushed.size {
    pushed[marked].contact is none
      or marked + tuning.samples_after_contact < pushed.size + max(samples_left, 0)
  }
}

proof fn window_moves_on(
  before: Int,
  after: Int,
  tuning: Tuning,
  pushed: [Pushed],
  newest: Pushed,
) {
  require covers_windows(before, tuning, pushed)
  require after
    == if newest.contact is not none {
      tuning.samples_after_contact
    } else if before > 0 {
      before - 1
    } else {
      before
    }

  drift = settings.drift_per_sample * (pushed.size + 1)
  is_tight = newest.contact is not none or before > 0
  claim covers_windows(after, tuning, pushed + [newest])
  claim limit_of(tuning, pushed + [newest], pushed.size)
    >= (if is_tight { tuning.contact_chord } else { tuning.chord }) - drift

  unfold covers_windows
  unfold limit_of
}

// A new sample changes only the limits of those in the window before its marker.
proof fn limit_after_push(tuning: Tuning, pushed: [Pushed], newest: Pushed, number: Int) {
  longer = pushed + [newest]
  claim limit_of(tuning, longer, number)
    >= tuning.contact_chord - settings.drift_per_sample * (number + 1)
  claim if newest.contact is none or number < pushed.size - tuning.samples_before_contact {
    limit_of(tuning, longer, number) == limit_of(tuning, pushed, number)
  }

  unfold limit_of
  prove every marked in 0..pushed.size { longer[marked] == pushed[marked] }
}

proof fn queue_grows(
  before: Lookahead,
  after: Lookahead,
  tuning: Tuning,
  pushed: [Pushed],
  newest: Pushed,
) {
  tight = tuning.contact_chord - settings.drift_per_sample * (pushed.size + 1)

  require is_queue_of(before, tuning, pushed), after.size == before.size + 1, tight >= 0
  require is_target_for(after.get(before.size), tuning, pushed + [newest], pushed.size)
  require every index in 0..before.size {
    was = before.get(index)
    is_tightened =
      newest.contact is not none and index >= before.size - tuning.samples_before_contact
    now = after.get(index)
    now.contact == was.contact
      and now.original == was.original
      and now.chord == if is_tightened { tight } else { was.chord }
  }

  claim is_queue_of(after, tuning, pushed + [newest])

  unfold is_queue_of
  prove every index in 0..before.size {
    is_target_for(after.get(index), tuning, pushed + [newest], pushed.size - before.size + index)
  } by {
    prove is_target_for(before.get(index), tuning, pushed, pushed.size - before.size + index)
    limit_after_push(tuning, pushed, newest, pushed.size - before.size + index)
  }
}

proof fn queue_shrinks(before: Lookahead, after: Lookahead, tuning: Tuning, pushed: [Pushed]) {
  require is_queue_of(before, tuning, pushed), after.size == before.size - 1
  require every index in 0..after.size { after.get(index) == before.get(index + 1) }

  claim is_queue_of(after, tuning, pushed)

  unfold is_queue_of
}

proof fn oldest_is_next(ahead: Lookahead, tuning: Tuning, pushed: [Pushed]) {
  require is_queue_of(ahead, tuning, pushed), ahead.size > 0

  claim is_target_for(ahead.get(0), tuning, pushed, pushed.size - ahead.size)

  unfold is_queue_of
}

// The reader's orientation and the encoder's copy make the same turn.
proof fn reader_follows(
  seen: Orientation,
  steps: Int,
  decoded: Orientation,
  next: Turn,
  target: Target,
) {
  require 0 <= steps < format.max_samples, seen.is_near((1 << 30) + 3 * steps, decoded)
  require seen.slack() <= rotation.max_slack, decoded.slack() <= rotation.max_slack
  require decoded.then(next.rotation()).is_near(target.chord, target.original)

  (now_seen, now_decoded) = (next.applied_to(seen), decoded.then(next.rotation()))
  claim now_seen.slack() <= seen.slack() + rotation.slack_per_step
  claim now_seen.is_near((1 << 30) + 3 * (steps + 1), now_decoded)
  claim now_seen.is_near(target.chord + header_error, target.original)

  unfold Turn.applied_to
  rotation.turn_keeps_chord(seen, (1 << 30) + 3 * steps, decoded, next.rotation())
  rotation.chords_add(
    now_seen,
    (1 << 30) + 3 * (steps + 1),
    now_decoded,
    target.chord,
    target.original,
    target.chord + header_error,
  )
}
