// Says what a report has to hold, given all of the samples that have arrived.

part of steps

// Whether the last sample comes straight after the one before it.
spec fn is_joined(samples: [Sample]) -> Bool {
  samples.size >= 2 and samples[samples.size - 1].number == samples[samples.size - 2].number + 1
}

// Whether the samples after this one have no marker and no gap.
spec fn is_quiet_after(samples: [Sample], from: Int) -> Bool {
  0 <= from < samples.size and every at in from + 1..samples.size {
    samples[at].contact is none and samples[at].number == samples[from].number + at - from
  }
}

// The samples up to the latest marker. It's empty if there isn't one, or there's a gap after it.
spec fn up_to_marker(samples: [Sample]) -> [Sample] {
  decreases samples.size

  claim result.is_prefix_of(samples)
  claim if result.last() is some(marker) {
    marker.contact is not none and is_quiet_after(samples, result.size - 1)
  }

  claim every from in 0..samples.size {
    if samples[from].contact is not none and is_quiet_after(samples, from) {
      result.size == from + 1
    }
  }

  last = samples.last() else return []
  if last.contact is not none { return samples }
  if is_joined(samples) { up_to_marker(samples[..samples.size - 1]) } else { [] }
}

// The same, for the marker that's before the last sample.
spec fn up_to_previous(samples: [Sample]) -> [Sample] {
  if is_joined(samples) { up_to_marker(samples[..samples.size - 1]) } else { [] }
}

// If the last sample ends a step, this is the number of its landing.
spec fn landing_of(samples: [Sample]) -> SampleNumber? {
  previous = try up_to_previous(samples).last()
  if previous.contact == :landing and samples.last()?.contact == :takeoff {
    previous.number
  } else {
    none
  }
}

// Whether this is the step that the last sample ends.
spec fn is_measured(step: Step, samples: [Sample], gauge: Gauge) -> Bool {
  rate = gauge.samples_per_second
  stride_start = landing_of(up_to_previous(up_to_previous(samples)))
  landing_of(samples) == step.landing
    and samples.last()?.number == step.takeoff
    and identical(step.contact_seconds, F64(step.takeoff - step.landing) / rate)
    and identical(step.stride_seconds, stride_start.map(start => F64(step.landing - start) / rate))
    and are_angles_of(step.angles, samples[up_to_previous(samples).size - 1..], gauge)
}

// `down` has a step's samples, from its landing to its takeoff.
spec fn are_angles_of(found: FootAngles?, down: [Sample], gauge: Gauge) -> Bool {
  if down.size <= gauge.span or down.size > format.max_recording { return found is none }
  if F64(down.size - 1) > 2.0 * gauge.samples_per_second { return found is none }
  angles = found else return false
  flat = down.get(angles.flat_sample - down[0].number) else return false
  is_stillest(angles.flat_sample, angles.flat_degrees, down, gauge.span)
    and identical(angles.at_landing, gauge.mounting.tilt(down[0].orientation, flat.orientation))
    and identical(
      angles.at_takeoff,
      gauge.mounting.tilt(down[down.size - 1].orientation, flat.orientation),
    )
}

// The sum of the angles from each sample to the next.
spec fn turned_in(samples: [Sample]) -> F64 {
  decreases samples.size

  if samples.size < 2 { return 0.0 }
  last = samples.size - 1
  turned_in(samples[..last]) + samples[last].orientation.degrees_from(samples[last - 1].orientation)
}

// Whether this sample is halfway along a span in which the foot turned this many degrees in all,
// and there's no span in which it turned less.
spec fn is_stillest(number: Int, degrees: F64, down: [Sample], span: Span) -> Bool {
  if down.is_empty() { return false }
  first = number - span / 2 - down[0].number
  0 <= first < down.size - span
    and identical(degrees, turned_in(down[first..first + span + 1]))
    and every at in 0..down.size - span { not (turned_in(down[at..at + span + 1]) < degrees) }
}

spec fn is_flat_of(found: Flat?, down: [Sample], span: Span) -> Bool {
  flat = found else return down.size <= span
  is_stillest(flat.number, flat.degrees, down, span)
    and flat.orientation == down[flat.number - down[0].number].orientation
}

// Whether the ring has the latest of these samples, which have no gap.
spec fn is_ring_of(ring: [Orientation; ring_size], down: [Sample]) -> Bool {
  every at in max(down.size - ring_size, 0)..down.size {
    ring[down[at].number % ring_size] == down[at].orientation
  }
}

// Whether each total, up to a span's, is how far the foot turned in that many of the latest
// samples.
spec fn are_totals_of(turned: Totals, down: [Sample], span: Span) -> Bool {
  every count in 0..min(span + 1, down.size) {
    identical(turned[count], turned_in(down[down.size - 1 - count..]))
  }
}

// The samples from the latest marker on.
spec fn from_marker(samples: [Sample]) -> [Sample] {
  samples[max(up_to_marker(samples).size - 1, 0)..]
}

// Whether this is just what the last sample adds to a report.
spec fn is_finding_of(finding: Finding?, samples: [Sample], gauge: Gauge) -> Bool {
  match finding {
    none => (samples.size < 2 or is_joined(samples)) and landing_of(samples) is none
    some(:step(step)) => is_measured(step, samples, gauge)
    some(:gap(first, last)) => {
      samples.size >= 2
        and first == samples[samples.size - 2].number + 1
        and last == samples[samples.size - 1].number - 1
        and first <= last
    }
  }
}

// Whether these are just what each of the samples adds to a report, in order.
pub spec fn is_report_of(findings: [Finding], samples: [Sample], gauge: Gauge) -> Bool {
  decreases samples.size

  if samples.is_empty() { return findings.is_empty() }
  before = samples[..samples.size - 1]
  if is_finding_of(none, samples, gauge) { return is_report_of(findings, before, gauge) }
  findings.last() is some(last)
    and is_finding_of(last, samples, gauge)
    and is_report_of(findings[..findings.size - 1], before, gauge)
}

spec fn Phase.is_after(self, samples: [Sample]) -> Bool {
  marked = up_to_marker(samples)
  match self {
    :unknown => marked.last()?.contact != :landing and landing_of(marked) is none
    :swinging(landing) => landing_of(marked) == landing
    :down(stance) => {
      marked.last() == stance.landing
        and stance.landing.contact == :landing
        and stance.stride_start == landing_of(up_to_previous(marked))
    }
  }
}

proof fn totals_move_on(before: Totals, after: Totals, down: [Sample], next: Sample, span: Span) {
  require down.size > 0, are_totals_of(before, down, span), identical(after[0], 0.0)

  degrees = next.orientation.degrees_from(down[down.size - 1].orientation)

  require every count in 1..=span { identical(after[count], before[count - 1] + degrees) }

  claim are_totals_of(after, down + [next], span)
}

// The newest span takes the place of the stillest only if the foot turned less in it.
proof fn flat_moves_on(before: Flat?, after: Flat?, down: [Sample], next: Sample, span: Span) {
  (all, first) = (down + [next], down.size - span)

  require down.size > 0, is_flat_of(before, down, span)
  require if first >= 0 and (before is not some(best) or turned_in(all[first..]) < best.degrees) {
    after is some(flat)
      and flat.number == down[0].number + first + span / 2
      and flat.orientation == all[first + span / 2].orientation
      and identical(flat.degrees, turned_in(all[first..]))
  } else {
    identical(after, before)
  }

  claim is_flat_of(after, all, span)

  prove every at in 0..first { all[at..at + span + 1] == down[at..at + span + 1] }
}

// The rest shows that those definitions rule out the harms, which are stated without them.

// Nothing is measured across a gap: every sample from the start of the stride, or else from the
// landing, up to the takeoff has arrived.
pub proof fn no_sample_is_missing(step: Step, samples: [Sample], gauge: Gauge) {
  require is_finding_of(:step(step), samples, gauge)

  claim has_all(samples, step.landing, step.takeoff)
  claim if step.stride_seconds is some(seconds) {
    any start in 0..step.landing {
      identical(seconds, F64(step.landing - start) / gauge.samples_per_second)
        and has_all(samples, start, step.takeoff)
    }
  }
}

// Whether the samples end with all of these numbers.
spec fn has_all(samples: [Sample], first: Int, last: Int) -> Bool {
  from = samples.size - 1 - (last - first)
  0 <= from < samples.size - 1
    and every at in from..samples.size { samples[at].number == first + at - from }
}

// No step is left out, if all of its samples have arrived.
pub proof fn no_step_is_missed(finding: Finding?, samples: [Sample], from: Size, gauge: Gauge) {
  require is_finding_of(finding, samples, gauge), from < samples.size

  (landing, takeoff) = (samples[from], samples[samples.size - 1])
  claim if landing.contact == :landing
      and takeoff.contact == :takeoff
      and has_all(samples, landing.number, takeoff.number)
      and takeoff.number - landing.number == samples.size - 1 - from
      and every at in from + 1..samples.size - 1 { samples[at].contact is none } {
    finding is some(:step(step))
      and step.landing == landing.number
      and step.takeoff == takeoff.number
  }
}

pub spec fn has_no_gap(samples: [Sample]) -> Bool {
  every at in 1..samples.size { samples[at].number == samples[at - 1].number + 1 }
}

// No gap is reported if no sample is missing.
pub proof fn no_gap_is_made_up(findings: [Finding], samples: [Sample], gauge: Gauge) {
  require is_report_of(findings, samples, gauge), has_no_gap(samples)
  decreases samples.size

  claim every finding in findings { finding is :step(_) }

  if samples.is_empty() { return }
  earlier = if is_finding_of(none, samples, gauge) {
    findings
  } else {
    findings[..findings.size - 1]
  }

  no_gap_is_made_up(earlier, samples[..samples.size - 1], gauge)
}
