// What a caller chooses, and its conversion to fixed point.

import ./format
import ./lookahead
import ./rotation

pub data Settings {
  // The gyroscope's sensitivity, from its data sheet. At a range of 2000, it's 2000.0 / 32768.0.
  degrees_per_second_per_count: F64,
  samples_per_second: F64,

  // How far the decoded orientation may be from the original.
  limit_degrees: F64,

  // The tighter limit for a sample that has a contact marker, and for this many on each side of it.
  contact_limit_degrees: F64,
  samples_before_contact: Int = 20,
  samples_after_contact: Int = 40,

  // The most bytes, and the most samples, in one packet. The default size fits in one Bluetooth LE
  // notification. The count limits the wait for a packet, and the loss with one, at a standstill.
  packet_size: Int = 244,
  packet_samples: Int = 4096,
}

pub table BadSetting     | problem: Str {
  sensitivity            | "degrees_per_second_per_count has to be a positive number"
  sample_rate            | "samples_per_second has to be a positive number"
  turns_too_large        | "a full-scale reading may turn at most 45 degrees in one sample"
  limit                  | "limit_degrees has to be from 0.001 to 10"
  contact_limit          | "contact_limit_degrees has to be from 0.001 to limit_degrees"
  samples_before_contact | "samples_before_contact has to be from 0 to 255"
  samples_after_contact  | "samples_after_contact can't be negative"
  packet_size            | "packet_size has to be from 64 to 4096"
  packet_samples         | "packet_samples has to be from 1 to 65535"
}

BadSetting is Shown {
  fn text(self) -> Text { @problem }
}

// Up to these two, the way from the decoded orientation to the next original is always less than
// the 90 degrees that steering can measure: 45 on each of three axes make 78, and the error
// adds 10.
const max_turn_degrees = 45.0
const max_limit_degrees = 10.0

// This keeps a limit ten thousand times as large as the rounding in a turn or a checkpoint.
const min_limit_degrees = 0.001

// A little of each limit is held back. At the smallest limit that's 10^-6 degrees, of which the
// rounding in a packet's header takes up to a ninth. The rest is for someone who adds up the
// readings in floating point, and so rounds differently.
const usable_share = 0.999

// Rounding takes the encoder's sum of the readings away from their exact sum, by a chord of less
// than this for each sample. The most that has been measured is 6. The encoder holds that much more
// of the limit back as it goes, which comes to 0.00087 degrees in the longest recording.
pub const drift_per_sample = 8

// A limit, which has room for all of that drift.
pub type Chord = Int where drift_per_sample * format.max_recording < it <= rotation.one / 8

// A reading multiplies the rounding in a count's angle by up to 32,768, and a long turn repeats it
// at every sample. So that angle has this many more bits than an orientation does.
const extra_bits = 18

// Half the angle for one count, which leaves a full-scale reading within a HalfAngle's range.
pub type CountScale = Int where 0 <= it <= (rotation.max_half_angle / 32768) << extra_bits

// Half a degree in radians, which is π / 360, with 80 bits after the point.
const half_degree: i128 = 0x23b_e8d4_4a53_a722_b83b

// A marker can only tighten the limit of the samples that are still being held back.
pub type SamplesBefore = Int where 0 <= it < lookahead.capacity

// Settings that have been checked, in the units that the encoder works in.
pub data Tuning {
  half_angle_per_count: CountScale,
  chord: Chord,
  contact_chord: Chord,
  samples_before_contact: SamplesBefore,
  samples_after_contact: Int where it >= 0,
  packet_size: format.PacketSize,
  packet_samples: format.SampleCount,
} where contact_chord <= chord and packet_samples > 0

pub fn Tuning.of_settings(settings: Settings) -> Tuning fails BadSetting {
  claim if succeeds {
    result.packet_size == settings.packet_size
      and result.packet_samples == settings.packet_samples
      and result.samples_before_contact == settings.samples_before_contact
      and result.samples_after_contact == settings.samples_after_contact
  }

  if not is_positive(settings.degrees_per_second_per_count) { fail :sensitivity }
  if not is_positive(settings.samples_per_second) { fail :sample_rate }
  degrees_per_count = settings.degrees_per_second_per_count / settings.samples_per_second
  if degrees_per_count * 32768.0 > max_turn_degrees { fail :turns_too_large }
  if not (min_limit_degrees <= settings.limit_degrees <= max_limit_degrees) { fail :limit }
  if not (min_limit_degrees <= settings.contact_limit_degrees <= settings.limit_degrees) {
    fail :contact_limit
  }

  before = SamplesBefore.of(settings.samples_before_contact) else fail :samples_before_contact
  if settings.samples_after_contact < 0 { fail :samples_after_contact }
  if not (1 <= settings.packet_samples <= format.max_samples) { fail :packet_samples }

  // A float's sine isn't promised to rise with its angle, down to the last bit.
  chord = chord_for(settings.limit_degrees)
  contact_chord = min(chord_for(settings.contact_limit_degrees), chord)

  Tuning {
    half_angle_per_count: count_scale(settings),
    chord,
    contact_chord,
    samples_before_contact: before,
    samples_after_contact: settings.samples_after_contact,
    packet_size: format.PacketSize.of(settings.packet_size) else fail :packet_size,
    packet_samples: settings.packet_samples,
  }
}

// Returns half the angle that a reading on one axis stands for.
pub inline fn Tuning.half_angle(self, counts: i16) -> rotation.HalfAngle {
  Int((i128(@half_angle_per_count) * counts + (1 << (extra_bits - 1))) >> extra_bits)
}

// This divides whole numbers, since a float's 53 bits would drift too.
fn count_scale(settings: Settings) -> CountScale {
  (sensitivity, sensitivity_exponent) = digits_and_exponent(settings.degrees_per_second_per_count)
  (rate, rate_exponent) = digits_and_exponent(settings.samples_per_second)
  shift = 80 - rotation.fraction_bits - extra_bits + rate_exponent - sensitivity_exponent
  if shift > 127 { return 0 }
  Int((half_degree * sensitivity / rate) >> shift)
}

// Returns the whole number and the power of 2 whose product is exactly this positive number.
fn digits_and_exponent(number: F64) -> (Int, Int) {
  claim 1 << 52 <= result.0 <= 1 << 53, -1153 <= result.1 <= 1100

  (fraction, exponent) = number.frexp()
  digits = (fraction * F64(1 << 53)).to_int(1 << 52, 1 << 53) else panic("it isn't positive")
  (digits, exponent - 53)
}

internal fn is_positive(number: F64) -> Bool { number.is_finite() and number > 0.0 }

fn chord_for(limit_degrees: F64) -> Chord {
  chord = 2.0 * ((usable_share * limit_degrees).to_radians() / 4.0).sin()
  (chord * F64(rotation.one)).round().to_int() else panic("the limit's range wasn't checked")
}
