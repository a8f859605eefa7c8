// Codes a gyroscope's readings in a bit or two each, so that the orientation they add up to never
// strays from the original by more than a chosen angle.
//
// An Encoder takes readings and gives packets. Packet.read checks one, and its `samples` decodes
// it.

pub module

import ./encoder
import ./format
import ./packet
import ./rotation
import ./settings
import ./turn

pub type Settings = settings.Settings
pub type BadSetting = settings.BadSetting
pub type Reading = encoder.Reading
pub type Contact = format.Contact
pub type Encoder = encoder.Encoder

pub type Packet = packet.Packet
pub type Damaged = packet.Damaged
pub type Salvage = packet.Salvage
pub type Samples = packet.Samples
pub type Sample = format.Sample
pub type SampleNumber = format.SampleNumber
pub type SampleCount = format.SampleCount

pub type Turn = turn.Turn
pub type Axis = turn.Axis
pub type Orientation = rotation.Orientation
pub type Component = rotation.Component

// Each case has the offset of the packet that stopped the decoding, which counts any repeats.
pub type BadRecording =
  | damaged(at: Size, problem: Damaged)
  | out_of_sequence(at: Size, expected: Int, found: SampleNumber)
  | angle_jump(at: Size)

BadRecording is Shown {
  fn text(self) -> Text {
    match self {
      :damaged(at, problem) => "at byte {at}, {problem}"
      :out_of_sequence(at, expected, found) => {
        "the packet at byte {at} starts with sample {found}, where {expected} was expected"
      }
      :angle_jump(at) => "at byte {at}, the foot angle doesn't follow on"
    }
  }
}

// Calls `visit` with each sample of a run of packets, which may start anywhere in a recording. It
// passes over a packet that's the same as the one just before, since a send can fail after its
// bytes have gone out, and then be repeated. It stops at any other that's damaged, whose numbers
// don't follow on, or that starts more than 0.0001 degrees from the last sample, as another shoe's
// usually does. It can't tell that packets are missing before the first or after the last. To carry
// on past a loss, use Packet.salvage.
pub fn decode<E>(bytes: [u8], visit: fn(Sample) fails E) fails BadRecording | E {
  var at: Size = 0, previous: Packet? = none, end = rotation.unrotated
  while at < bytes.size {
    decreases bytes.size - at

    checked = Packet.read(bytes[at..]) catch problem { fail BadRecording.damaged(at, problem) }
    if previous != checked {
      if previous is some(before) {
        expected = before.first_sample + before.sample_count
        if checked.first_sample != expected {
          fail BadRecording.out_of_sequence(at, expected, checked.first_sample)
        }

        if not checked.starts_at(end) { fail BadRecording.angle_jump(at) }
      }

      for sample in checked.samples() {
        visit(sample)
        end = sample.orientation
      }
    }

    previous = checked
    at += checked.size
  }
}
