// Codes a gyroscope's readings in a bit or two each, so that the orientation they add up to never
// strays from the original by more than a chosen angle.
//
// An Encoder takes readings and gives packets. Packet.read checks one, and its `samples` decodes
// it.

pub module

import ./encoder
import ./format
import ./packet
import ./rotation
import ./settings
import ./turn

pub type Settings = settings.Settings
pub type BadSetting = settings.BadSetting
pub type Reading = encoder.Reading
pub type Contact = format.Contact
pub type Encoder = encoder.Encoder

pub type Packet = packet.Packet
pub type Damaged = packet.Damaged
pub type Samples = packet.Samples
pub type Sample = packet.Sample
pub type SampleNumber = format.SampleNumber
pub type SampleCount = format.SampleCount

pub type Turn = turn.Turn
pub type Axis = turn.Axis
pub type Orientation = rotation.Orientation
pub type Component = rotation.Component
