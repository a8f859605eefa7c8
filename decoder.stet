// Decodes a run of packets, and checks that each follows on from the one before.

import ./format { Sample, SampleNumber }
import ./packet { Damaged, Packet }
import ./rotation { Orientation }

// Each case has the offset of the packet that stopped the decoding, which counts any repeats.
pub type BadRecording =
  | damaged(at: Size, problem: Damaged)
  | out_of_sequence(at: Size, expected: Int, found: SampleNumber)
  | angle_jump(at: Size)

BadRecording is Shown {
  fn text(self) -> Text {
    match self {
      :damaged(at, problem) => "at byte {at}, {problem}"
      :out_of_sequence(at, expected, found) => {
        "the packet at byte {at} starts with sample {found}, where {expected} was expected"
      }
      :angle_jump(at) => "at byte {at}, the foot angle doesn't follow on"
    }
  }
}

// Whether samples may be missing between two packets. That's all that a report allows and `decode`
// doesn't.
internal type Gaps = refused | allowed

// Checks the packet at byte `at` against the one before it, whose last orientation was `end`. After
// a gap, there's no angle for it to follow on from.
internal fn check_follows_on(next: Packet, at: Size, before: Packet, end: Orientation, gaps: Gaps)
    fails BadRecording {
  match next.numbering_after(before) {
    :follows_on => if not next.starts_at(end) { fail :angle_jump(at) }
    :skips_ahead if gaps == :allowed => {}
    :skips_ahead | :goes_back => fail :out_of_sequence(at, before.next_sample(), next.first_sample)
  }
}

// The good packets at the start of `bytes`, up to any damage.
internal spec fn packets_in(bytes: [u8]) -> List<Packet> {
  decreases bytes.size

  if bytes.size > Size.max_items() { return [] }
  first = Packet.read(bytes) catch _ { return [] }
  [first] + packets_in(bytes[first.size..])
}

internal spec fn is_undamaged(bytes: [u8]) -> Bool {
  packets_in(bytes).sum(good => good.size) == bytes.size
}

// Whether each packet is a repeat of the one before, or follows on from it.
internal spec fn is_unbroken(packets: [Packet]) -> Bool {
  every at in 1..packets.size {
    packets[at] == packets[at - 1] or packets[at].follows(packets[at - 1])
  }
}

// The packets' samples, apart from those of a repeat.
internal spec fn once_each(packets: [Packet]) -> List<Sample> {
  packets.deduped().flat_map(good => good.contents())
}

// For proofs, these are the packets that were accepted, repeats included, and the samples that were
// visited.
internal data History {
  accepted: ProofOnly<List<Packet>> = proof_only([]),
  visited: ProofOnly<List<Sample>> = proof_only([]),
}

internal inline fn decode<E>(bytes: [u8], edit history: History, visit: fn(Sample) fails E)
    fails BadRecording | E {
  proved require history.accepted == [] and history.visited == []

  spec all = packets_in(bytes)
  claim history.accepted.is_prefix_of(all) and is_unbroken(history.accepted)
  claim if succeeds or fails BadRecording(_) { history.visited == once_each(history.accepted) }

  // Unless `visit` fails, it stops at just the first fault.
  claim if succeeds { history.accepted == all and is_undamaged(bytes) }
  claim if fails BadRecording(_) {
    if history.accepted == all {
      not is_undamaged(bytes)
    } else {
      not is_unbroken(all[..history.accepted.size + 1])
    }
  }

  var at: Size = 0, previous: Packet? = none, end = rotation.unrotated
  while at < bytes.size {
    invariant at <= bytes.size and history.accepted + packets_in(bytes[at..]) == all
    invariant is_undamaged(bytes[at..]) == is_undamaged(bytes)
    invariant is_unbroken(history.accepted) and history.visited == once_each(history.accepted)
    invariant previous == history.accepted.last()
    invariant if previous is some(before) { end == before.end() }
    decreases bytes.size - at

    checked = Packet.read(bytes[at..]) catch problem { fail BadRecording.damaged(at, problem) }
    if previous != checked {
      if previous is some(before) { check_follows_on(checked, at, before, end, :refused) }

      for sample in checked.samples() {
        spec left = _rest.remaining()

        invariant history.visited + left == once_each(history.accepted) + checked.contents()
        invariant (left.last()?.orientation else end) == checked.end()

        visit(sample)
        end = sample.orientation
        history.visited = proof_only(history.visited + [sample])
      }
    }

    history.accepted = proof_only(history.accepted + [checked])
    previous = checked
    at += checked.size
  }
}
