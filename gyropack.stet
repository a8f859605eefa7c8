// Codes a gyroscope's readings in a bit or two each, so that the orientation they add up to never
// strays from the original by more than a chosen angle.
//
// An Encoder takes readings and gives packets. Packet.read checks one, and its `samples` decodes
// it. `report_steps` measures the steps in a shoe's packets.

pub module

import ./decoder
import ./encoder
import ./format
import ./mounting
import ./packet
import ./report
import ./rotation
import ./settings
import ./steps
import ./turn

pub type Settings = settings.Settings
pub type BadSetting = settings.BadSetting
pub type Reading = encoder.Reading
pub type Contact = format.Contact
pub type Encoder = encoder.Encoder

pub type Packet = packet.Packet
pub type Damaged = packet.Damaged
pub type BadRecording = decoder.BadRecording
pub type Salvage = packet.Salvage
pub type Samples = packet.Samples
pub type Sample = format.Sample
pub type SampleNumber = format.SampleNumber
pub type SampleCount = format.SampleCount

pub type Turn = turn.Turn
pub type Axis = turn.Axis
pub type Orientation = rotation.Orientation
pub type Component = rotation.Component

pub type ReportSettings = report.ReportSettings
pub type BadReportSetting = report.BadReportSetting
pub type Finding = steps.Finding
pub type Step = steps.Step
pub type FootAngles = steps.FootAngles
pub type Tilt = mounting.Tilt

// Calls `visit` with each sample of a run of packets, which may start anywhere in a recording. It
// passes over a packet that's the same as the one just before, since a send can fail after its
// bytes have gone out, and then be repeated. It stops at any other that's damaged, whose numbers
// don't follow on, or that starts more than 0.0001 degrees from the last sample, as another shoe's
// usually does. It can't tell that packets are missing before the first or after the last. To carry
// on past a loss, use Packet.salvage.
pub fn decode<E>(bytes: [u8], visit: fn(Sample) fails E) fails BadRecording | E {
  var history = decoder.History {}
  decoder.decode(bytes, edit history, visit)
}

// Calls `visit` with each step in one shoe's packets, and with each gap in their samples, in order.
// It passes over damage and repeats as Packet.salvage does. It stops at a packet whose numbers go
// back, or follow on while its angle doesn't. It can't tell another shoe's packet just after a gap.
pub fn report_steps<E>(bytes: [u8], options: ReportSettings, visit: fn(Finding) fails E)
    fails BadReportSetting | BadRecording | E {
  var history = report.History {}
  report.report(bytes, report.gauge_for(options), edit history, visit)
}
