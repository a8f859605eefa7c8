// Decodes a run of packets, and checks that each follows on from the one before.

import ./format { Sample, SampleNumber }
import ./packet { Damaged, Packet }
import ./rotation

// Each case has the offset of the packet that stopped the decoding, which counts any repeats.
pub type BadRecording =
  | damaged(at: Size, problem: Damaged)
  | out_of_sequence(at: Size, expected: Int, found: SampleNumber)
  | angle_jump(at: Size)

BadRecording is Shown {
  fn text(self) -> Text {
    match self {
      :damaged(at, problem) => "at byte {at}, {problem}"
      :out_of_sequence(at, expected, found) => {
        "the packet at byte {at} starts with sample {found}, where {expected} was expected"
      }
      :angle_jump(at) => "at byte {at}, the foot angle doesn't follow on"
    }
  }
}

internal fn decode<E>(bytes: [u8], visit: fn(Sample) fails E) fails BadRecording | E {
  var at: Size = 0, previous: Packet? = none, end = rotation.unrotated
  while at < bytes.size {
    decreases bytes.size - at

    checked = Packet.read(bytes[at..]) catch problem { fail BadRecording.damaged(at, problem) }
    if previous != checked {
      if previous is some(before) {
        expected = before.first_sample + before.sample_count
        if checked.first_sample != expected {
          fail BadRecording.out_of_sequence(at, expected, checked.first_sample)
        }

        if not checked.starts_at(end) { fail BadRecording.angle_jump(at) }
      }

      for sample in checked.samples() {
        visit(sample)
        end = sample.orientation
      }
    }

    previous = checked
    at += checked.size
  }
}
