// Reports the steps in one shoe's packets, and the samples that are missing between them.

import ./decoder { BadRecording }
import ./format { Sample }
import ./mounting { Direction, Mounting }
import ./packet { Packet }
import ./rotation
import ./settings as settings_file
import ./steps { Finder, Finding, Gauge }

pub data ReportSettings {
  samples_per_second: F64,

  // The shoe's directions along the sensor's axes, of any length but zero. Up is taken as given,
  // and forward is squared to it.
  forward: [F64; 3] = [1.0, 0.0, 0.0],
  up: [F64; 3] = [0.0, 0.0, 1.0],

  // The foot's stillness is judged by how far it turns in this many samples. If it's none, they're
  // the samples in 40 ms, but at least 2 and at most 250.
  span: Int? = none,
}

pub table BadReportSetting | problem: Str {
  sample_rate              | "samples_per_second has to be a positive number"
  forward                  | "forward has to be three finite numbers that aren't all zero"
  up                       | "up has to be three finite numbers that aren't all zero"
  forward_along_up         | "forward and up have to be at least 10 degrees from parallel or opposite"
  span                     | "span has to be from 2 to 250"
}

BadReportSetting is Shown {
  fn text(self) -> Text { @problem }
}

internal fn gauge_for(settings: ReportSettings) -> Gauge fails BadReportSetting {
  claim if succeeds {
    identical(result.samples_per_second, settings.samples_per_second)
      and result.span == (settings.span else default_span(settings.samples_per_second))
  }

  if not settings_file.is_positive(settings.samples_per_second) { fail :sample_rate }
  forward = Direction.of_vector(settings.forward) else fail :forward
  up = Direction.of_vector(settings.up) else fail :up
  shoe = Mounting.of_directions(forward, up) else fail :forward_along_up
  span = steps.Span.of(settings.span else default_span(settings.samples_per_second)) else fail :span
  Gauge { samples_per_second: settings.samples_per_second, mounting: shoe, span }
}

// A 25th of a second is 40 ms.
fn default_span(samples_per_second: F64) -> steps.Span {
  (samples_per_second / 25.0).round().to_int_clamped(steps.min_span, steps.max_span)
}

// Whether each packet comes after a gap, or follows on from the one before.
internal spec fn is_in_order(packets: [Packet]) -> Bool {
  every at in 1..packets.size {
    packets[at].first_sample > packets[at - 1].first_sample + packets[at - 1].sample_count
      or packets[at].follows(packets[at - 1])
  }
}

internal spec fn samples_of(packets: [Packet]) -> List<Sample> {
  packets.flat_map(good => good.contents())
}

// For proofs, these are the packets that were accepted, and the findings that were visited.
internal data History {
  accepted: ProofOnly<List<Packet>> = proof_only([]),
  visited: ProofOnly<List<Finding>> = proof_only([]),
}

internal inline fn report<E>(
  bytes: [u8],
  gauge: Gauge,
  edit history: History,
  visit: fn(Finding) fails E,
) fails BadRecording | E {
  proved require history.accepted == [] and history.visited.is_empty()

  spec all = Packet.salvage(bytes).remaining()
  claim history.accepted.is_prefix_of(all) and is_in_order(history.accepted)
  claim if succeeds or fails BadRecording(_) {
    steps.is_report_of(history.visited, samples_of(history.accepted), gauge)
  }

  // Unless `visit` fails, it stops at just the first packet that's out of place.
  claim if succeeds { history.accepted == all }
  claim if fails BadRecording(_) {
    history.accepted.size < all.size and not is_in_order(all[..history.accepted.size + 1])
  }

  var finder = Finder.new(gauge), packets = Packet.salvage(bytes)
  var previous: Packet? = none, end = rotation.unrotated
  while packets.next() is some(good) {
    invariant history.accepted + packets.remaining() == all and is_in_order(history.accepted)
    invariant finder.seen == samples_of(history.accepted) and identical(finder.gauge, gauge)
    invariant steps.is_report_of(history.visited, finder.seen, gauge)
    invariant previous == history.accepted.last()
    invariant finder.seen.last()
      == if previous is some(before) { before.contents().last() } else { none }
    invariant if previous is some(before) { end == before.end() }
    decreases packets.bytes.size - packets.passed()

    if previous is some(before) {
      decoder.check_follows_on(good, packets.offset, before, end, :allowed)
    }

    for sample in good.samples() {
      spec left = _rest.remaining()

      invariant finder.seen + left == samples_of(history.accepted) + good.contents()
      invariant left.size <= good.sample_count
        and left == good.contents()[good.sample_count - left.size..]
      invariant (finder.seen.last()?.number else -1)
        < good.first_sample + good.sample_count - left.size
      invariant (left.last()?.orientation else end) == good.end()
      invariant identical(finder.gauge, gauge)
      invariant steps.is_report_of(history.visited, finder.seen, gauge)

      if finder.add(sample) is some(finding) {
        visit(finding)
        history.visited = proof_only(history.visited + [finding])
      }

      end = sample.orientation
    }

    history.accepted = proof_only(history.accepted + [good])
    previous = good
  }
}
